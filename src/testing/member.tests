// A client that acts at random, and tells the model in dispatcher.tests what it did.
import random
import tasks
import ./answers { without_figures }
import ./client { Client }
import ./dispatcher { Dispatcher }
import ./steps { Role }

pub type Member { pub role: Role, pub name: Text, pub client: Client? = none }

pub fn new_members(groups: [(Role, List<Text>)]) -> List<Member> {
  var members = List<Member>()
  for (role, names) in groups {
    for name in names { members.push(Member { role, name }) }
  }

  members
}

// Has one client do something, and tells the model. Any `drive` gets that number.
pub fn Member.act(edit self, edit model: Dispatcher, edit rng: random.Rng, number: Int) {
  client = @client else return @sign_in(@role.dial(), edit model)
  is_staying = match @role {
    :robot => act_as_robot(client, @name, edit model, edit rng)
    :driver => act_as_driver(client, @name, edit model, edit rng, number)
    :supervisor => act_as_supervisor(client, @name, edit model, edit rng)
  }

  if not is_staying { @client = none }
}

pub fn Member.sign_in(edit self, take client: Client, edit model: Dispatcher) {
  client.post(@role.hello(@name))
  @client = client
  match @role {
    :robot => model.add_robot(@name)
    :driver => model.add_driver(@name)
    :supervisor => model.add_supervisor(@name)
  }
}

// This and the next two return false if the client is to hang up.
fn act_as_robot(client: Client, name: Str, edit model: Dispatcher, edit rng: random.Rng) -> Bool {
  if rng.below(8) == 0 {
    model.remove_robot(name)
    return false
  }

  client.post("frame {client.tick()} 0 forward 0 9000 0 0 0 {name}")
  model.frame(name, client.tick())
  true
}

fn act_as_driver(
  client: Client,
  name: Str,
  edit model: Dispatcher,
  edit rng: random.Rng,
  number: Int,
) -> Bool {
  if rng.below(8) == 0 {
    model.remove_driver(name)
    return false
  }

  if rng.below(3) == 0 {
    frame = max(model.frame_count() - rng.below(3), 0)
    client.post("drive {number} {frame} forward 1 1")
    model.drive(name, number, frame)
  } else {
    words = ["ready", "ready", "ready", "release", "release", "done", "stop"]
    word = words[rng.below(words.size)]
    line = if word == "done" and rng.below(2) == 0 { "done r{1 + rng.below(4)}" } else { word }
    client.post(line)
    model.say(name, line)
  }

  true
}

fn act_as_supervisor(
  client: Client,
  name: Str,
  edit model: Dispatcher,
  edit rng: random.Rng,
) -> Bool {
  robot = "r{1 + rng.below(4)}"
  assignment = "assign {robot} {["ann", "bob", "cy"][rng.below(3)]}"
  line = match rng.below(16) {
    0 => return false
    1 => "hold"
    2..=3 => "resume"
    4..=5 => "hold {robot}"
    6..=10 => "resume {robot}"
    11..=13 => assignment
    else => "list"
  }

  client.post(line)
  model.supervise(name, line)
  true
}

pub fn expect_heard(edit members: [Member], expected: Map<Text, Text>) {
  tasks.each(edit members, (_, member) => {
    edit client = member.client else return
    expect without_figures(client.receive()) == (expected.get(member.name) else "")
    if client.is_closed { member.client = none }
  })
}

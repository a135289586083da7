// Clients act at random, and each has to hear just what the model in dispatcher.tests says.
import random
import tasks
import server/scenarios
import ../main { with_relay }
import ../testing/answers { without_figures, without_frames }
import ../testing/client { Client }
import ../testing/dispatcher { Dispatcher }
import ../testing/member { Member, expect_heard, new_members }
import ../testing/steps { driver_port, new_pair }

with scenarios

// Three robots, three drivers and these supervisors act at random.
fn play_against_model(seed: Int, supervisors: List<Text>) {
  with_relay(() => {
    var rng = random.new(u64(seed)), model = Dispatcher()
    var members = new_members([
      (:robot, ["r1", "r2", "r3"]),
      (:driver, ["ann", "bob", "cy"]),
      (:supervisor, supervisors),
    ])
    for step in 0..110 {
      members[rng.below(members.size)].act(edit model, edit rng, step)
      expect_heard(edit members, model.settle())
    }
  })
}

test "as robots and drivers come and go, each hears just what a plain model says, at once" {
  set_time_limit(120s)
  play_against_model(seed: each(0..40), supervisors: [])
}

test "as supervisors hold, resume, assign and list, each client hears just what the model says" {
  set_time_limit(120s)
  play_against_model(seed: each(0..100), supervisors: ["sam", "sue"])
}

test "while a driver reads nothing, everyone else hears what the model says, and no answer is lost" {
  set_time_limit(120s)
  seed = each(0..30)
  with_relay(() => {
    var (robot, client) = new_pair()
    var rng = random.new(u64(seed)), model = Dispatcher()
    model.add_robot("r1")
    model.add_driver("ann")
    model.say("ann", "ready")
    _ = model.settle()
    tick = robot.tick()
    robot.swamp_driver()
    for _ in 0..3 { model.frame("r1", tick) }

    var ann = Member { role: :driver, name: "ann", client }, owed = ""
    var others = [
      Member { role: :robot, name: "r1", client: robot },
      Member { role: :robot, name: "r2" },
      Member { role: :driver, name: "bob" },
    ]
    for step in 0..20 {
      edit member = if rng.below(2) == 0 { ann } else { others[rng.below(others.size)] }
      member.act(edit model, edit rng, step)
      expected = model.settle()

      // The step takes its time even if nobody else is connected.
      _ = tasks.all(() => expect_heard(edit others, expected), () => tasks.sleep(4ms))
      owed = if ann.client is none { "" } else { owed + (expected.get("ann") else "") }
    }

    edit caught_up = ann.client else return
    expect without_frames(without_figures(caught_up.receive(50ms))) == without_frames(owed)
  })
}

test "as drivers and supervisors dial back in, each client hears just what the model says" {
  set_time_limit(120s)
  seed = each(0..60)
  with_relay(() => {
    var rng = random.new(u64(seed)), model = Dispatcher(), signed_in_at = Map<Text, Int>()
    var members =
      new_members([(:robot, ["r1", "r2"]), (:driver, ["ann", "bob", "cy"]), (:supervisor, ["sam"])])
    var replaced = List<Client>()
    for step in 0..110 {
      edit member = members[rng.below(members.size)]
      if member.role is not :robot and rng.below(4) == 0 {
        if member.client.take() is some(client) { replaced.push(client) }
      }

      // Each connection counts its commands from its own start.
      if member.client is none { signed_in_at[member.name] = step }
      member.act(
        edit model,
        edit rng,
        step - (signed_in_at.get(member.name) else panic("no start")),
      )
      expect_heard(edit members, model.settle())
    }

    for edit client in replaced {
      expect client.receive() == "bye replaced\n" and client.is_closed
    }
  })
}

// Connections open in one order, and sign in in another. One that's too late tries to do harm.
test "however late connections sign in, none disturbs a later one, and the rest get in" {
  set_time_limit(120s)
  seed = each(0..60)
  with_relay(() => {
    var rng = random.new(u64(seed)), model = Dispatcher(), opened_at = Map<Text, Int>()
    var members =
      new_members([(:driver, ["ann", "bob"]), (:supervisor, ["sam"]), (:robot, ["r1", "r2"])])
    var silent = List<(Client, Int)>(), dropped = List<(Client, Text)>()
    for step in 0..110 {
      edit member = members[rng.below(members.size)]
      name = copy member.name
      if rng.below(5) == 0 {
        silent.push((Client(driver_port), step))
      } else if member.role is not :robot and not silent.is_empty() and rng.below(4) == 0 {
        (client, opened) = silent.remove(rng.below(silent.size))
        if member.client is not none and (opened_at.get(name) else panic("no start")) > opened {
          client.post(member.role.hello(name))
          client.post(if member.role is :supervisor { "hold" } else { "release" })
          client.stop_sending()
          dropped.push((client, "bye already_connected\n"))
        } else {
          if member.client.take() is some(former) { dropped.push((former, "bye replaced\n")) }
          member.sign_in(client, edit model)
          opened_at[name] = opened
        }
      } else {
        if member.client is none { opened_at[name] = step }
        member.act(edit model, edit rng, step)
      }

      expect_heard(edit members, model.settle())
    }

    for edit entry in dropped { expect entry.0.receive() == entry.1 and entry.0.is_closed }
  })
}

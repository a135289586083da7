// These tests run the real main on a simulated network and clock.
import random
import tasks
import server/scenarios { checkpoint }
import ./testing/answers { has_r1, paired_with, without_figures, without_frames }
import ./testing/client { Client }
import ./testing/dispatcher { Dispatcher }
import ./testing/member { Member, expect_heard, new_members }
import ./testing/steps {
  driver_port, new_driver, new_pair, new_supervisor, robot_hello, robot_port, show, start_move,
  token, tokens_for,
}

with scenarios

const addresses = "--robots 127.0.0.1:{robot_port} --drivers 127.0.0.1:{driver_port}"

// Runs `scenario` against a relay that has three robots, three drivers and two supervisors.
pub fn with_relay(scenario: fn(), approach_speed: Str? = none) {
  var arguments = addresses.words().map(word => copy word)
  if approach_speed is some(speed) { arguments += ["--approach-speed", copy speed] }
  scenarios.run(
    main,
    settings: arguments + [
      "ROBOT_TOKENS=" + tokens_for(["r1", "r2", "r3"]),
      "DRIVER_TOKENS=" + tokens_for(["ann", "bob", "cy"]),
      "SUPERVISOR_TOKENS=" + tokens_for(["sam", "sue"]),
    ],
    scenario,
  )
}

// Starts a relay, and gives `scene` its process once that has had time to listen or to exit. Unless
// `given` says otherwise, it has r1, ann and no supervisor.
pub fn with_settings(given: List<Text>, scene: fn(scenarios.HostProcess)) {
  defaults = [("ROBOT_TOKENS=", "r1"), ("DRIVER_TOKENS=", "ann")]
    .filter(((start, _)) => not given.any(setting => setting.starts_with(start)))
    .map(((start, name)) => "{start}{name}:{token(name)}")
  scenarios.run(main, autostart: false, settings: given + defaults, scene: () => {
    relay = scenarios.start_command(addresses)
    _ = relay.wait_for_exit(100ms)
    scene(relay)
  })
}

// Three robots, three drivers and these supervisors act at random.
fn play_against_model(seed: Int, supervisors: List<Text>) {
  with_relay(() => {
    var rng = random.new(u64(seed)), model = Dispatcher()
    var members = new_members([
      (:robot, ["r1", "r2", "r3"]),
      (:driver, ["ann", "bob", "cy"]),
      (:supervisor, supervisors),
    ])
    for step in 0..110 {
      members[rng.below(members.size)].act(edit model, edit rng, step)
      expect_heard(edit members, model.settle())
    }
  })
}

test "as robots and drivers come and go, each hears just what a plain model says, at once" {
  set_time_limit(120s)
  play_against_model(seed: each(0..40), supervisors: [])
}

test "as supervisors hold, resume, assign and list, each client hears just what the model says" {
  set_time_limit(120s)
  play_against_model(seed: each(0..100), supervisors: ["sam", "sue"])
}

test "while a driver reads nothing, everyone else hears what the model says, and no answer is lost" {
  set_time_limit(120s)
  seed = each(0..30)
  with_relay(() => {
    var (robot, client) = new_pair()
    var rng = random.new(u64(seed)), model = Dispatcher()
    model.add_robot("r1")
    model.add_driver("ann")
    model.say("ann", "ready")
    _ = model.settle()
    tick = robot.tick()
    robot.swamp_driver()
    for _ in 0..3 { model.frame("r1", tick) }

    var ann = Member { role: :driver, name: "ann", client }, owed = ""
    var others = [
      Member { role: :robot, name: "r1", client: robot },
      Member { role: :robot, name: "r2" },
      Member { role: :driver, name: "bob" },
    ]
    for step in 0..20 {
      edit member = if rng.below(2) == 0 { ann } else { others[rng.below(others.size)] }
      member.act(edit model, edit rng, step)
      expected = model.settle()

      // The step takes its time even if nobody else is connected.
      _ = tasks.all(() => expect_heard(edit others, expected), () => tasks.sleep(4ms))
      owed = if ann.client is none { "" } else { owed + (expected.get("ann") else "") }
    }

    edit caught_up = ann.client else return
    expect without_frames(without_figures(caught_up.receive(50ms))) == without_frames(owed)
  })
}

// The JSON form of the setting can hold any character, if it's escaped.
fn escaped(text: Str) -> Text {
  text.char_list().map(char => "\\u{Int(char).hex(4)}").join("")
}

fn token_json(secret: Str, name: Str) -> Text { "\{\"{secret}\":\"{escaped(name)}\"}" }

// Starts a relay with one robot and one driver, and returns what the driver hears as they're
// paired, or none if the relay won't start.
fn pairing_with_names(robot_name: Str, driver_name: Str) -> Text? {
  var heard: Text? = none
  robots = "ROBOT_TOKENS=" + token_json(token("r1"), robot_name)
  drivers = "DRIVER_TOKENS=" + token_json(token("ann"), driver_name)
  with_settings([robots, drivers], relay => {
    if relay.exit_code() is some(code) {
      expect code == 2
      return
    }

    var robot = Client(robot_port), driver = Client(driver_port)
    robot.post(robot_hello("r1"))
    _ = robot.receive()
    heard = driver.send("driver {token("ann")}\nready")
  })

  heard
}

test "a robot's name can't pass for its top speed" {
  expect pairing_with_names("lift 12", "ann") is none
}

test "the relay starts just when each name is one word of printable ASCII" {
  set_time_limit(120s)
  code = each(1..=128)
  name = if code == 128 { "aéb" } else { "a{Char(u8(code))}b" }
  (robot, driver) = if each(true, false) { (copy name, "ann") } else { ("r1", copy name) }
  heard = pairing_with_names(robot, driver)
  if 33 <= code <= 126 {
    expect heard == "welcome {driver}\nwaiting\n" + paired_with(robot)
  } else {
    expect heard is none
  }
}

test "the relay won't start if a robot's token is also a driver's, and doesn't print it" {
  secret = token("x")
  robots =
    "ROBOT_TOKENS=" + each("r1:{secret}", "r1:{token("r1")},r2:{secret}", token_json(secret, "r1"))
  drivers = "DRIVER_TOKENS="
    + each("ann:{secret}", "ann:{token("ann")},bob:{secret}", token_json(secret, "r1"))
  with_settings([robots, drivers], relay => {
    expect relay.exit_code() == 2
    printed = relay.stdout() + relay.stderr()
    expect printed.contains("ROBOT_TOKENS") and printed.contains("DRIVER_TOKENS")
    expect not printed.contains(secret)
  })
}

test "a robot and a driver may share a name" {
  expect pairing_with_names("ann", "ann") == "welcome ann\nwaiting\n" + paired_with("ann")
}

test "without SUPERVISOR_TOKENS the relay starts, and nobody is a supervisor" {
  with_settings([], relay => {
    expect relay.exit_code() is none
    var stranger = Client(driver_port)
    expect stranger.send("supervisor {each(token("sam"), token("ann"), "x")}") == "bye bad_token\n"
  })
}

test "the relay won't start if a supervisor's token is anyone else's, and doesn't print it" {
  (secret, setting) = each((token("r1"), "ROBOT_TOKENS"), (token("ann"), "DRIVER_TOKENS"))
  with_settings(["SUPERVISOR_TOKENS=sam:{token("sam")},sue:{secret}"], relay => {
    expect relay.exit_code() == 2
    printed = relay.stdout() + relay.stderr()
    expect printed.contains("SUPERVISOR_TOKENS") and printed.contains(setting)
    expect not printed.contains(secret)
  })
}

test "a supervisor's name has to be one word of printable ASCII" {
  with_settings(
    ["SUPERVISOR_TOKENS=" + token_json(token("sam"), each("a b", "a\nb", "aéb"))],
    relay => { expect relay.exit_code() == 2 },
  )
}

test "a supervisor may share a name with a robot or a driver who is connected" {
  name = each("r1", "ann")
  with_settings(["SUPERVISOR_TOKENS={name}:{token("sam")}"], relay => {
    expect relay.exit_code() is none
    var (robot, ann) = new_pair()
    var supervisor = Client(driver_port)
    expect supervisor.send("supervisor {token("sam")}\nping") == "welcome {name}\npong\n"
    supervisor.hang_up()
    expect robot.receive() + ann.send("ping") == "pong\n"
  })
}

test "a driver who signs in again keeps their robot, and nobody else hears of it" {
  with_relay(() => {
    var (robot, first) = new_pair()
    var bob = new_driver("bob"), sam = new_supervisor("sam")
    expect bob.send("ready") == "waiting\n"
    expect show(edit robot, edit first, 5000) == 1

    since = checkpoint()
    var ann = new_driver("ann", standing: has_r1)
    expect first.receive() == "bye replaced\n" and first.is_closed
    first.hang_up()
    expect show(edit robot, edit ann, 5000) == 2
    expect robot.receive() + bob.receive() == ""
    expect sam.send("list")
      == "robot r1 0 driven ann\ndriver ann driving r1\ndriver bob waiting 1\nend\n"
    expect since.log_lines() == [`"ann" replaced their connection`]
  })
}

test "a driver who signs in again keeps their place in line, unless they had left it" {
  with_relay(() => {
    var first = new_driver("ann"), bob = new_driver("bob")
    expect first.send("ready") + bob.send("ready") == "waiting\nwaiting\n"
    var ann = new_driver("ann", standing: "waiting\n")
    var robot = Client(robot_port)
    expect robot.send(robot_hello("r1")) == "welcome r1\nstop new_driver\n"
    expect ann.receive() == paired_with("r1")
    expect first.receive() == "bye replaced\n"

    expect bob.send("release") == "idle released\n"
    var again = new_driver("bob")
    expect bob.receive() == "bye replaced\n"
    expect ann.send("release") + again.receive() == "idle released\n"
  })
}

test "a driver who signs in again is told that their robot is held" {
  with_relay(() => {
    var (robot, _first) = new_pair()
    var sam = new_supervisor("sam")
    expect sam.send("hold r1") + robot.receive() == "ok\nstop held\n"
    var ann = new_driver("ann", standing: has_r1 + "held\n")
    expect ann.send("done r1") == "error held\n"
    expect sam.send("resume r1") + ann.receive() == "ok\nresumed\n"
    expect robot.receive() == ""
  })
}

// Sends twenty frames of 250 KB each second, and returns what the robot and the driver hear.
fn stream_frames(edit robot: Client, edit driver: Client, seconds: Int) -> Text {
  sensor_data = "x".repeat(250_000)
  var heard = ""
  for _ in 0..20 * seconds {
    heard.add(
      robot.send("frame {robot.tick()} 0 forward 0 5000 5000 5000 5000 {sensor_data}", 25ms)
    )
    heard.add(without_frames(driver.send("ping", 25ms)).filter(line => line != "pong").join(""))
  }

  heard
}

test "a connection that isn't reading is replaced at once, and its end doesn't cost the robot" {
  set_time_limit(120s)
  with_relay(() => {
    var (robot, first) = new_pair()
    var bob = new_driver("bob")
    expect bob.send("ready") == "waiting\n"
    expect stream_frames(edit robot, edit bob, 1) == "stop driver_silent\n"

    var ann = new_driver("ann", standing: has_r1)
    expect stream_frames(edit robot, edit ann, 6) + bob.receive() == ""
    expect not first.receive().contains("bye") and first.is_closed

    ann.hang_up()
    expect bob.receive() == paired_with("r1")
    _ = new_driver("ann")
  })
}

test "however a replaced connection that was behind ends, its driver keeps the robot" {
  with_relay(() => {
    var (robot, first) = new_pair()
    robot.swamp_driver()

    // With 300 answers waiting, the relay has stopped reading from her.
    first.post_part("ping\n".repeat(each(1, 300)))
    expect robot.receive() == ""
    var ann = new_driver("ann", standing: has_r1)
    match each("catch up", "hang up", "close", "release", "done", "fly") {
      "catch up" =>
        expect without_frames(first.receive(50ms)) == ["bye replaced"] and first.is_closed
      "hang up" => first.hang_up()
      "close" => first.stop_sending()
      line => first.post(line)
    }

    expect robot.receive(6s) == "stop robot_silent\n"
    expect ann.send("ready") == "stopped robot_silent\nerror already_driving\n"
  })
}

test "a driver whose connection is ending gets back in at once, without their robot" {
  with_relay(() => {
    var (robot, first) = new_pair()
    robot.swamp_driver()
    first.post("fly")
    expect robot.receive() == "stop driver_left\n"

    since = checkpoint()
    var ann = new_driver("ann")
    expect since.log_lines() == []
    expect ann.send("ready") == "waiting\n" + paired_with("r1")
    expect without_frames(first.receive(50ms)) == ["bye bad_line"]
    first.hang_up()
    expect robot.receive() == "stop new_driver\n"
    expect new_supervisor("sam").send("list")
      == "robot r1 0 driven ann\ndriver ann driving r1\nend\n"
  })
}

test "a move that outlasts its connection is still stopped for an obstacle, or for silence" {
  with_relay(() => {
    var (robot, first) = new_pair()
    (tick, _) = start_move(edit robot, edit first, "forward 1000 500")
    expect robot.receive(300ms) == ""
    var ann = new_driver("ann", standing: has_r1)
    if each(true, false) {
      expect robot.send("frame {tick} 0 forward 1000 999 0 0 0 -") == "stop obstacle\n"
      expect without_frames(ann.receive()) == ["stopped obstacle frame=2 clearance=999 needed=1000"]
    } else {
      _ = show(edit robot, edit ann, 5000)
      expect robot.receive(240ms) == "stop driver_silent\n"
      expect ann.receive() == "stopped driver_silent\n"
    }
  })
}

test "commands that wait for a robot that isn't reading aren't answered on a new connection" {
  set_time_limit(120s)
  with_relay(() => {
    var (robot, first) = new_pair()
    var stop_count = 0, heard = ""
    while heard.count("stopped requested") == stop_count {
      heard.add(first.send("stop\n".repeat(99) + "stop"))
      stop_count += 100
    }

    var ann = new_driver("ann", standing: has_r1)
    expect ann.send("drive 1 77 forward 100 100") == ""
    expect robot.receive(50ms) == "stop requested\n".repeat(stop_count) + "stop refused\n"
    expect ann.receive() == "refused 1 unknown_frame\n"
  })
}

test "as drivers and supervisors dial back in, each client hears just what the model says" {
  set_time_limit(120s)
  seed = each(0..60)
  with_relay(() => {
    var rng = random.new(u64(seed)), model = Dispatcher(), signed_in_at = Map<Text, Int>()
    var members =
      new_members([(:robot, ["r1", "r2"]), (:driver, ["ann", "bob", "cy"]), (:supervisor, ["sam"])])
    var replaced = List<Client>()
    for step in 0..110 {
      edit member = members[rng.below(members.size)]
      if member.role is not :robot and rng.below(4) == 0 {
        if member.client.take() is some(client) { replaced.push(client) }
      }

      // Each connection counts its commands from its own start.
      if member.client is none { signed_in_at[member.name] = step }
      member.act(
        edit model,
        edit rng,
        step - (signed_in_at.get(member.name) else panic("no start")),
      )
      expect_heard(edit members, model.settle())
    }

    for edit client in replaced {
      expect client.receive() == "bye replaced\n" and client.is_closed
    }
  })
}

// Each connection has numbers of its own, so an answer shows whose command it's for.
test "however a driver's connections race, the last keeps the robot, and none hears another's answers" {
  set_time_limit(120s)
  with_relay(() => {
    var (robot, first) = new_pair()
    var bob = new_driver("bob")
    expect bob.send("ready") == "waiting\n"
    var consoles = List.filled_by(3, _ => Client(driver_port))
    simulate(only: [], () => tasks.each(edit consoles, (at, console) => {
      console.post("driver {token("ann")}")
      for round in 0..4 {
        console.post("drive {at}{round} 77 forward 100 100")
        _ = tasks.sleep(1ms)
      }
    }))

    orders = robot.receive(200ms)
    expect orders.lines().all(line => line == "stop refused" or line == "stop driver_silent")
    expect first.receive().ends_with("bye replaced\n") and bob.receive() == ""
    for at, edit console in consoles {
      heard = console.receive().replace("stopped driver_silent\n", "")
      answers = List.filled_by(4, round => "refused {10 * at + round} unknown_frame\n")
      whole = "welcome ann\n" + has_r1 + answers.join("")
      if console.is_closed {
        expect heard == "bye already_connected\n"
          or (heard.strip_suffix("bye replaced\n") is some(start) and whole.starts_with(start))
      } else {
        expect heard == whole
      }
    }

    expect consoles.map(console => console.is_closed) == [true, true, false]
  })
}

test "a supervisor who signs in again takes over at once, and their holds are still theirs" {
  with_relay(() => {
    var first = new_supervisor("sam")
    expect first.send("hold r1") == "ok\n"

    since = checkpoint()
    var sam = new_supervisor("sam")
    expect first.send("resume r1") == "bye replaced\n" and first.is_closed
    first.hang_up()
    expect since.log_lines() == ["supervisor sam replaced their connection"]
    expect sam.send("list") == "hold sam r1\nend\n"
    expect sam.send("resume r1") == "ok\n"
  })
}

test "a supervisor who isn't reading is replaced at once, and what's left of their input is ignored" {
  with_relay(() => {
    var first = new_supervisor("sam")
    first.post("hold r2\n" + "list\n".repeat(10_000) + "resume r2\nhold r3")
    _ = tasks.sleep(100ms)

    var sam = new_supervisor("sam")
    expect sam.send("hold") == "ok\n"
    match each("catch up", "hang up", "close", "stall") {
      "catch up" =>
        expect first.receive(50ms).ends_with("\nend\nbye replaced\n") and first.is_closed
      "hang up" => first.hang_up()
      "close" => first.stop_sending()
      else => {}
    }

    expect sam.receive(6s) == ""
    expect sam.send("list") == "hold sam\nhold sam r2\nend\n"
  })
}

// Each connection holds and resumes a robot of its own, so the holds show what it got done.
test "however a supervisor's connections race, the last is left, and just what's answered counts" {
  set_time_limit(120s)
  with_relay(() => {
    var sue = new_supervisor("sue"), consoles = List.filled_by(3, _ => Client(driver_port))
    simulate(only: [], () => tasks.each(edit consoles, (at, console) => {
      console.post("supervisor {token("sam")}")
      for verb in ["hold", "resume", "hold", "resume", "hold"] {
        console.post("{verb} r{at + 1}")
        _ = tasks.sleep(1ms)
      }
    }))

    _ = tasks.sleep(200ms)
    holds = sue.send("list")
    for at, edit console in consoles {
      heard = console.receive()
      answer_count = heard.count("ok\n")
      start = "welcome sam\n" + "ok\n".repeat(answer_count)
      if console.is_closed {
        expect heard == start + "bye replaced\n" or heard == "bye already_connected\n"
      } else {
        expect heard == start and answer_count == 5
      }

      expect holds.contains("hold sam r{at + 1}\n") == (answer_count % 2 == 1)
    }

    expect consoles.map(console => console.is_closed) == [true, true, false]
  })
}

// Opens a connection that says nothing for now.
fn dial_early() -> Client {
  var client = Client(driver_port)
  expect client.receive(100ms) == ""
  client
}

test "a dial that a driver has given up doesn't cost them their robot when it gets through" {
  with_relay(() => {
    var early = dial_early()
    var (robot, ann) = new_pair()
    var bob = new_driver("bob")
    expect bob.send("ready") == "waiting\n"
    frame = show(edit robot, edit ann, 5000)

    since = checkpoint()
    expect early.send("driver {token("ann")}") == "bye already_connected\n" and early.is_closed
    early.hang_up()
    expect ann.receive() + robot.receive() + bob.receive() == "" and since.log_lines() == []

    // Not even the frames so far are lost to her.
    expect ann.send("drive 1 {frame} forward 100 100").starts_with("sent 1 ")
    expect robot.receive().starts_with("move 1 ")
    expect ann.send("drive 2 {show(edit robot, edit ann, 5000)} forward 100 100")
      .starts_with("sent 2 ")
  })
}

test "a dial that a supervisor has given up doesn't lift their hold when it gets through" {
  with_relay(() => {
    var early = dial_early(), sam = new_supervisor("sam")
    expect sam.send("hold") == "ok\n"
    expect early.send("supervisor {token("sam")}\nresume") == "bye already_connected\n"
    early.hang_up()
    expect sam.send("list") == "hold sam\nend\n"
  })
}

test "an earlier connection signs in as usual while the name isn't connected" {
  with_relay(() => {
    (role, name) = each(("driver", "ann"), ("supervisor", "sam"))
    hello = "{role} {token(name)}"
    var earlier = dial_early(), later = Client(driver_port)
    if each(true, false) {
      expect earlier.send(hello) + later.send(hello) == "welcome {name}\n".repeat(2)
      expect earlier.receive() == "bye replaced\n"
    } else {
      expect later.send(hello) == "welcome {name}\n"
      later.hang_up()
      expect earlier.send("{hello}\nping") == "welcome {name}\npong\n"
    }
  })
}

// Connections open in one order, and sign in in another. One that's too late tries to do harm.
test "however late connections sign in, none disturbs a later one, and the rest get in" {
  set_time_limit(120s)
  seed = each(0..60)
  with_relay(() => {
    var rng = random.new(u64(seed)), model = Dispatcher(), opened_at = Map<Text, Int>()
    var members =
      new_members([(:driver, ["ann", "bob"]), (:supervisor, ["sam"]), (:robot, ["r1", "r2"])])
    var silent = List<(Client, Int)>(), dropped = List<(Client, Text)>()
    for step in 0..110 {
      edit member = members[rng.below(members.size)]
      name = copy member.name
      if rng.below(5) == 0 {
        silent.push((Client(driver_port), step))
      } else if member.role is not :robot and not silent.is_empty() and rng.below(4) == 0 {
        (client, opened) = silent.remove(rng.below(silent.size))
        if member.client is not none and (opened_at.get(name) else panic("no start")) > opened {
          client.post(member.role.hello(name))
          client.post(if member.role is :supervisor { "hold" } else { "release" })
          client.stop_sending()
          dropped.push((client, "bye already_connected\n"))
        } else {
          if member.client.take() is some(former) { dropped.push((former, "bye replaced\n")) }
          member.sign_in(client, edit model)
          opened_at[name] = opened
        }
      } else {
        if member.client is none { opened_at[name] = step }
        member.act(edit model, edit rng, step)
      }

      expect_heard(edit members, model.settle())
    }

    for edit entry in dropped { expect entry.0.receive() == entry.1 and entry.0.is_closed }
  })
}

// Starts a relay with that value for one of the three settings. Returns whether it started, and
// then the token's owner, who is called x, has to be able to sign in.
fn starts_with_token(setting: Str, value: Str, secret: Str) -> Bool {
  var has_started = false, given: List<Text> = ["{setting}={value}"]
  if setting != "SUPERVISOR_TOKENS" { given.push("SUPERVISOR_TOKENS=" + tokens_for(["sam"])) }
  with_settings(given, relay => {
    if relay.exit_code() is some(code) {
      printed = relay.stdout() + relay.stderr()
      expect code == 2 and printed.contains(setting)
      expect not printed.contains(secret) and not printed.contains("listening")
      return
    }

    has_started = true
    var owner = Client(if setting == "ROBOT_TOKENS" { robot_port } else { driver_port })
    hello = match setting {
      "ROBOT_TOKENS" => "robot {secret} 10000 100000"
      "DRIVER_TOKENS" => "driver {secret}"
      else => "supervisor {secret}"
    }

    expect owner.send(hello).starts_with("welcome x\n")
  })

  has_started
}

test "the relay won't start with a token that could never sign in" {
  setting = each("ROBOT_TOKENS", "DRIVER_TOKENS", "SUPERVISOR_TOKENS")
  for secret in ["correct horse battery staple", "café-0123456789abcdef", "a".repeat(1001)] {
    expect not starts_with_token(setting, "x:{secret}", secret)
  }

  longest = "a".repeat(1000)
  expect starts_with_token(setting, "x:{longest}", longest)
}

// The token is the second of two, in either form of the setting.
fn starts_with_second_token(setting: Str, secret: Str, is_json: Bool) -> Bool {
  value = if is_json {
    " \{\"{token("y")}\": \"y\", \"{escaped(secret)}\": \"x\"} "
  } else {
    "y:{token("y")},x:{secret}"
  }

  starts_with_token(setting, value, secret)
}

test "the relay starts just when each token is one word of printable ASCII, and then it signs in" {
  set_time_limit(120s)
  code = each(1..=128)
  setting = ["ROBOT_TOKENS", "DRIVER_TOKENS", "SUPERVISOR_TOKENS"][code % 3]
  secret = if code == 128 { "0123456789é-abcdef" } else { "0123456789{Char(u8(code))}-abcdef" }
  is_json = each(true, false)

  // Only JSON can hold a quote or a comma.
  is_valid = 33 <= code <= 126 and (is_json or not (secret.contains("\"") or secret.contains(",")))
  expect starts_with_second_token(setting, secret, is_json) == is_valid
}

test "the relay starts just when no token is over 1,000 bytes, however it's written" {
  setting = each("ROBOT_TOKENS", "DRIVER_TOKENS", "SUPERVISOR_TOKENS")
  size = each(1, 15, 999, 1000, 1001, 1025, 16_384)
  expect starts_with_second_token(setting, "Z".repeat(size), each(true, false)) == (size <= 1000)
}

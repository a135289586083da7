// Starts the real main on a simulated network and clock, and tests its settings. The tests of what
// clients then see are in scenes/, with a file for each subject.
import server/scenarios
import ./testing/answers { paired_with }
import ./testing/client { Client }
import ./testing/steps { driver_port, new_pair, robot_hello, robot_port, token, tokens_for }

with scenarios

const addresses = "--robots 127.0.0.1:{robot_port} --drivers 127.0.0.1:{driver_port}"

// Runs `scenario` against a relay that has three robots, three drivers and two supervisors.
pub fn with_relay(scenario: fn(), approach_speed: Str? = none) {
  var arguments = addresses.words().map(word => copy word)
  if approach_speed is some(speed) { arguments += ["--approach-speed", copy speed] }
  scenarios.run(
    main,
    settings: arguments + [
      "ROBOT_TOKENS=" + tokens_for(["r1", "r2", "r3"]),
      "DRIVER_TOKENS=" + tokens_for(["ann", "bob", "cy"]),
      "SUPERVISOR_TOKENS=" + tokens_for(["sam", "sue"]),
    ],
    scenario,
  )
}

// Starts a relay, and gives `scene` its process once that has had time to listen or to exit. Unless
// `given` says otherwise, it has r1, ann and no supervisor.
pub fn with_settings(given: List<Text>, scene: fn(scenarios.HostProcess)) {
  defaults = [("ROBOT_TOKENS=", "r1"), ("DRIVER_TOKENS=", "ann")]
    .filter(((start, _)) => not given.any(setting => setting.starts_with(start)))
    .map(((start, name)) => "{start}{name}:{token(name)}")
  scenarios.run(main, autostart: false, settings: given + defaults, scene: () => {
    relay = scenarios.start_command(addresses)
    _ = relay.wait_for_exit(100ms)
    scene(relay)
  })
}

// The JSON form of the setting can hold any character, if it's escaped.
fn escaped(text: Str) -> Text {
  text.char_list().map(char => "\\u{Int(char).hex(4)}").join("")
}

fn token_json(secret: Str, name: Str) -> Text { "\{\"{secret}\":\"{escaped(name)}\"}" }

// Starts a relay with one robot and one driver, and returns what the driver hears as they're
// paired, or none if the relay won't start.
fn pairing_with_names(robot_name: Str, driver_name: Str) -> Text? {
  var heard: Text? = none
  robots = "ROBOT_TOKENS=" + token_json(token("r1"), robot_name)
  drivers = "DRIVER_TOKENS=" + token_json(token("ann"), driver_name)
  with_settings([robots, drivers], relay => {
    if relay.exit_code() is some(code) {
      expect code == 2
      return
    }

    var robot = Client(robot_port), driver = Client(driver_port)
    robot.post(robot_hello("r1"))
    _ = robot.receive()
    heard = driver.send("driver {token("ann")}\nready")
  })

  heard
}

// Starts a relay with that value for one of the three settings. Returns whether it started, and
// then the token's owner, who is called x, has to be able to sign in.
fn starts_with_token(setting: Str, value: Str, secret: Str) -> Bool {
  var has_started = false, given: List<Text> = ["{setting}={value}"]
  if setting != "SUPERVISOR_TOKENS" { given.push("SUPERVISOR_TOKENS=" + tokens_for(["sam"])) }
  with_settings(given, relay => {
    if relay.exit_code() is some(code) {
      printed = relay.stdout() + relay.stderr()
      expect code == 2 and printed.contains(setting)
      expect not printed.contains(secret) and not printed.contains("listening")
      return
    }

    has_started = true
    var owner = Client(if setting == "ROBOT_TOKENS" { robot_port } else { driver_port })
    hello = match setting {
      "ROBOT_TOKENS" => "robot {secret} 10000 100000"
      "DRIVER_TOKENS" => "driver {secret}"
      else => "supervisor {secret}"
    }

    expect owner.send(hello).starts_with("welcome x\n")
  })

  has_started
}

// The token is the second of two, in either form of the setting.
fn starts_with_second_token(setting: Str, secret: Str, is_json: Bool) -> Bool {
  value = if is_json {
    " \{\"{token("y")}\": \"y\", \"{escaped(secret)}\": \"x\"} "
  } else {
    "y:{token("y")},x:{secret}"
  }

  starts_with_token(setting, value, secret)
}

test "without SUPERVISOR_TOKENS the relay starts, and nobody is a supervisor" {
  with_settings([], relay => {
    expect relay.exit_code() is none
    var stranger = Client(driver_port)
    expect stranger.send("supervisor {each(token("sam"), token("ann"), "x")}") == "bye bad_token\n"
  })
}

test "a robot's name can't pass for its top speed" {
  expect pairing_with_names("lift 12", "ann") is none
}

test "the relay starts just when each name is one word of printable ASCII" {
  set_time_limit(120s)
  code = each(1..=128)
  name = if code == 128 { "aéb" } else { "a{Char(u8(code))}b" }
  (robot, driver) = if each(true, false) { (copy name, "ann") } else { ("r1", copy name) }
  heard = pairing_with_names(robot, driver)
  if 33 <= code <= 126 {
    expect heard == "welcome {driver}\nwaiting\n" + paired_with(robot)
  } else {
    expect heard is none
  }
}

test "a supervisor's name has to be one word of printable ASCII" {
  with_settings(
    ["SUPERVISOR_TOKENS=" + token_json(token("sam"), each("a b", "a\nb", "aéb"))],
    relay => { expect relay.exit_code() == 2 },
  )
}

test "a robot and a driver may share a name" {
  expect pairing_with_names("ann", "ann") == "welcome ann\nwaiting\n" + paired_with("ann")
}

test "a supervisor may share a name with a robot or a driver who is connected" {
  name = each("r1", "ann")
  with_settings(["SUPERVISOR_TOKENS={name}:{token("sam")}"], relay => {
    expect relay.exit_code() is none
    var (robot, ann) = new_pair()
    var supervisor = Client(driver_port)
    expect supervisor.send("supervisor {token("sam")}\nping") == "welcome {name}\npong\n"
    supervisor.hang_up()
    expect robot.receive() + ann.send("ping") == "pong\n"
  })
}

test "the relay won't start with a token that could never sign in" {
  setting = each("ROBOT_TOKENS", "DRIVER_TOKENS", "SUPERVISOR_TOKENS")
  for secret in ["correct horse battery staple", "café-0123456789abcdef", "a".repeat(1001)] {
    expect not starts_with_token(setting, "x:{secret}", secret)
  }

  longest = "a".repeat(1000)
  expect starts_with_token(setting, "x:{longest}", longest)
}

test "the relay starts just when each token is one word of printable ASCII, and then it signs in" {
  set_time_limit(120s)
  code = each(1..=128)
  setting = ["ROBOT_TOKENS", "DRIVER_TOKENS", "SUPERVISOR_TOKENS"][code % 3]
  secret = if code == 128 { "0123456789é-abcdef" } else { "0123456789{Char(u8(code))}-abcdef" }
  is_json = each(true, false)

  // Only JSON can hold a quote or a comma.
  is_valid = 33 <= code <= 126 and (is_json or not (secret.contains("\"") or secret.contains(",")))
  expect starts_with_second_token(setting, secret, is_json) == is_valid
}

test "the relay starts just when no token is over 1,000 bytes, however it's written" {
  setting = each("ROBOT_TOKENS", "DRIVER_TOKENS", "SUPERVISOR_TOKENS")
  size = each(1, 15, 999, 1000, 1001, 1025, 16_384)
  expect starts_with_second_token(setting, "Z".repeat(size), each(true, false)) == (size <= 1000)
}

test "a short token signs in, and brings a warning that doesn't show it" {
  with_settings(["DRIVER_TOKENS=ann:zq7"], relay => {
    expect relay.exit_code() is none
    printed = relay.stdout() + relay.stderr()
    expect printed.contains("DRIVER_TOKENS has a token under 16 bytes")
    expect not printed.contains("zq7")
    expect Client(driver_port).send("driver zq7") == "welcome ann\n"
  })
}

test "the relay won't start if a robot's token is also a driver's, and doesn't print it" {
  secret = token("x")
  robots =
    "ROBOT_TOKENS=" + each("r1:{secret}", "r1:{token("r1")},r2:{secret}", token_json(secret, "r1"))
  drivers = "DRIVER_TOKENS="
    + each("ann:{secret}", "ann:{token("ann")},bob:{secret}", token_json(secret, "r1"))
  with_settings([robots, drivers], relay => {
    expect relay.exit_code() == 2
    printed = relay.stdout() + relay.stderr()
    expect printed.contains("ROBOT_TOKENS") and printed.contains("DRIVER_TOKENS")
    expect not printed.contains(secret)
  })
}

test "the relay won't start if a supervisor's token is anyone else's, and doesn't print it" {
  (secret, setting) = each((token("r1"), "ROBOT_TOKENS"), (token("ann"), "DRIVER_TOKENS"))
  with_settings(["SUPERVISOR_TOKENS=sam:{token("sam")},sue:{secret}"], relay => {
    expect relay.exit_code() == 2
    printed = relay.stdout() + relay.stderr()
    expect printed.contains("SUPERVISOR_TOKENS") and printed.contains(setting)
    expect not printed.contains(secret)
  })
}

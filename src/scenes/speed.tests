// A move gets the highest speed that's safe, and its driver is told the figures.
import random
import server/scenarios
import ../main { with_relay }
import ../testing/answers { checked_age }
import ../testing/client { Client }
import ../testing/corridor { Corridor, Delay }
import ../testing/steps { new_driver, new_pair, robot_port, show, token }

with scenarios

// The figures in the answer to a command that names frame 1, which had 400 mm of clearance.
fn figures(answer: Str, spent: Int, ordered: Int) -> (Text, Int) {
  age = checked_age(answer, "age=", spent)
  drift = (age + 1) / 2
  remaining = 400 - drift - ordered
  (
    "frame=1 age={age} clearance=400 drift={drift} ordered={ordered} remaining={remaining}\n",
    remaining,
  )
}

test "a command is forwarded, trimmed or refused, and the driver is told why" {
  with_relay(() => {
    var (robot, ann) = new_pair()
    expect robot.await_tick() == ""
    tick = robot.tick()
    expect show(edit robot, edit ann, 400) == 1
    sent = ann.send("drive 1 1 forward 300 500")
    expect sent == "sent 1 speed=300 " + figures(sent, 12, ordered: 0).0

    // A move of 500 ms at v mm/s travels v / 2 + v² / 2000 mm, which is 195 for the first.
    trimmed = ann.send("drive 2 1 forward 600 500")
    (budget, remaining) = figures(trimmed, 16, ordered: 195)
    speed = (250_000 + 2000 * remaining).isqrt() - 500
    expect trimmed == "trimmed 2 clearance speed={speed} {budget}"

    refused = ann.send("drive 3 1 forward 600 500")
    expect refused == "refused 3 no_clearance " + figures(refused, 20, ordered: 195 + remaining).0
    expect ann.send("drive 4 1 back 600 500") == "refused 4 other_direction\n"
    expect robot.receive()
      == "move 1 forward 300 500 {tick}\nmove 2 forward {speed} 500 {tick}\n"
        + "stop refused\nstop refused\n"

    expect show(edit robot, edit ann, 20, ended: 2) == 2
    expect ann.send("drive 5 2 back 2000 100").starts_with("trimmed 5 top_speed speed=1000 ")
    expect ann.send("stop") == "stopped requested\n"
    expect robot.receive() == "move 3 back 1000 100 {tick}\nstop requested\n"
  })
}

// Each speed is the highest at which 500 ms and then braking fit in 400 mm, or else the top speed.
test "a robot is held to the top speed and the brakes that it signed in with" {
  (top_speed, braking, trim, speed) = each(
    (1000, 1, "clearance", 27),
    (1000, 100, "clearance", 237),
    (10_000, 100_000, "clearance", 793),
    (1, 1000, "top_speed", 1),
  )
  with_relay(approach_speed: "0", scenario: () => {
    var robot = Client(robot_port), ann = new_driver("ann")
    robot.post("robot {token("r1")} {top_speed} {braking}")
    expect robot.receive() == "welcome r1\nstop connected\n"
    expect ann.send("ready") == "waiting\npaired r1 {top_speed} {braking}\nstopped new_driver\n"
    expect robot.await_tick() == "stop new_driver\n"

    tick = robot.tick()
    expect show(edit robot, edit ann, 400) == 1
    expect ann.send("drive 1 1 forward 10000 500").starts_with("trimmed 1 {trim} speed={speed} ")
    expect robot.receive() == "move 1 forward {speed} 500 {tick}\n"
  })
}

// A move of 500 ms at v mm/s travels v / 2 + v² / 2000 mm, so each speed uses all of its clearance.
test "a robot goes the way that was asked for, as fast as that side's clearance allows" {
  (direction, speed) = each(("forward", 100), ("back", 200), ("left", 300), ("right", 400))
  with_relay(approach_speed: "0", scenario: () => {
    var (robot, ann) = new_pair()
    tick = robot.tick()
    expect robot.send("frame {tick} 0 {direction} 0 55 120 195 280 -") == ""
    expect ann.receive().ends_with(" {direction} 0 55 120 195 280 -\n")
    expect ann.send("drive 1 1 {direction} 1000 500")
      .starts_with("trimmed 1 clearance speed={speed} ")
    expect robot.receive() == "move 1 {direction} {speed} 500 {tick}\n"
  })
}

test "a frame's age is charged at the site's approach speed" {
  approach_speed = each(0, 1, 501, 2000, 10_000)
  with_relay(approach_speed: "{approach_speed}", scenario: () => {
    var (robot, ann) = new_pair()
    expect robot.await_tick() == ""
    tick = robot.tick()
    expect show(edit robot, edit ann, 3000) == 1
    expect robot.receive(200ms) == ""

    answer = ann.send("drive 1 1 forward 1000 500")
    age = checked_age(answer, "age=", 212)
    drift = (age * approach_speed + 999) / 1000
    expect answer.ends_with(" clearance=3000 drift={drift} ordered=0 remaining={3000 - drift}\n")
    speed = min((250_000 + 2000 * (3000 - drift)).isqrt() - 500, 1000)
    expect robot.receive() == "move 1 forward {speed} 500 {tick}\n"
  })
}

// Nothing is charged for age here, so there's no margin to hide a mistake in the rest.
test "a reckless driver on a bad network reaches both walls, and hits neither" {
  set_time_limit(120s)
  seed = each(0..4)
  max_delay = each(1, 60, 150)
  with_relay(approach_speed: "0", scenario: () => {
    var (robot, ann) = new_pair()
    var rng = random.new(u64(seed)), world = Corridor(1500, robot.tick())
    var to_robot = Delay(), from_robot = Delay(), from_driver = Delay()
    var frame = "0", closest_ahead = 750, closest_behind = 750
    for step in 0..1200 {
      now = step * 10
      direction = if now < 5000 { "forward" } else { "back" }
      if rng.below(8) == 0 {
        command = "drive {step} {frame} {direction} {1 + rng.below(3000)} {1 + rng.below(500)}"
        from_driver.add(command, now + rng.below(max_delay))
      }

      // Now and then the robot is handed over, at whatever speed it has.
      if rng.below(300) == 0 { from_driver.add("release\nready", now) }
      if rng.below(3) == 0 { from_robot.add(world.frame(), now + rng.below(max_delay)) }
      while from_robot.next(now) is some(line) { robot.post(line) }
      while from_driver.next(now) is some(line) { ann.post(line) }

      for line in ann.receive(5ms).lines() {
        if line.words().list() is ["frame", number, ..] { frame = copy number }
      }

      for line in robot.receive_lines(5ms) { to_robot.add(line, now + rng.below(max_delay)) }
      while to_robot.next(now) is some(line) { world.obey(line) }
      for _ in 0..10 { world.run_one_ms() }
      closest_ahead = min(closest_ahead, world.ahead())
      closest_behind = min(closest_behind, world.behind())
    }

    expect not robot.is_closed and not ann.is_closed
    expect closest_ahead < 20 and closest_behind < 20
  })
}

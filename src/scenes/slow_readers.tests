// A client that's behind in reading holds up nobody else, and nothing piles up for it.
import tasks
import server/scenarios { checkpoint }
import ../main { with_relay }
import ../testing/answers { without_frames }
import ../testing/steps { new_pair, new_robot, new_supervisor, show }

with scenarios

test "a driver who falls behind skips frames, and doesn't hold up the robot" {
  with_relay(() => {
    var (robot, ann) = new_pair()
    sensor_data = "x".repeat(100_000)
    for _ in 0..20 {
      expect robot.send("frame {robot.tick()} 0 forward 0 900 0 0 0 {sensor_data}", 20ms) == ""
    }

    expect robot.ticks.size >= 8
    seen = ann.receive(50ms)
    expect seen.count("\n") < 5
    expect (seen.lines().last() else "").starts_with("frame 20 ")
  })
}

test "a driver who falls behind isn't shown a robot that they no longer have" {
  with_relay(() => {
    var (robot, ann) = new_pair()
    sensor_data = "x".repeat(100_000)
    for _ in 0..10 {
      expect robot.send("frame {robot.tick()} 0 forward 0 900 0 0 0 {sensor_data}", 20ms) == ""
    }

    robot.hang_up()
    seen = ann.receive(50ms)
    expect seen.ends_with("x\nidle robot_left\n") and not seen.contains("frame 10 ")
  })
}

test "a driver can stop the robot while a frame is still on its way to them" {
  with_relay(() => {
    var (robot, ann) = new_pair()
    expect robot.await_tick() == ""
    tick = robot.tick()
    ann.post("drive 1 {show(edit robot, edit ann, 5000)} forward 1000 500")
    expect robot.receive() == "move 1 forward 1000 500 {tick}\n"

    robot.swamp_driver()
    ann.post("stop")
    expect robot.receive() == "stop requested\n"
  })
}

test "answers can't pile up for a driver who isn't reading, and none is lost" {
  with_relay(() => {
    var (robot, ann) = new_pair()
    robot.swamp_driver()
    ann.post("ping\n".repeat(255) + "stop\n" + "ping\n".repeat(500) + "release")
    expect robot.receive(50ms) == "stop requested\n"

    answers = without_frames(ann.receive(50ms))
    expect answers.size == 757 and answers.count(line => line == "pong") == 755
    expect robot.receive() == "stop driver_left\n"
  })
}

test "however a driver who is behind goes, the robot is freed at once, and they're told why" {
  with_relay(() => {
    var (robot, ann) = new_pair()
    robot.swamp_driver()
    ann.post("ping")
    why = match each("nonsense", "too long", "close") {
      "nonsense" => {
        ann.post("fly")
        "bad_line"
      }
      "too long" => {
        ann.post("x".repeat(2000))
        "bad_line"
      }
      else => {
        ann.stop_sending()
        "silent"
      }
    }

    expect robot.receive() == "stop driver_left\n"
    expect without_frames(ann.receive(50ms)) == ["pong", "bye {why}"]
  })
}

test "a driver who reads nothing for five seconds loses the robot" {
  with_relay(() => {
    var (robot, _ann) = new_pair()
    sensor_data = "x".repeat(100_000)
    for _ in 0..5 {
      robot.post("frame {robot.tick()} 0 forward 0 900 0 0 0 {sensor_data}")
    }

    expect not robot.receive(4900ms).contains("driver_left")
    expect robot.receive(200ms) == "stop driver_left\n"
  })
}

test "commands for a robot that isn't reading can't pile up, and end in a stop" {
  set_time_limit(120s)
  with_relay(() => {
    var (robot, ann) = new_pair()
    var heard = ""
    while not heard.contains("idle") { heard = ann.send("stop\n".repeat(99) + "stop") }
    expect heard.contains("idle backlog\n")
    expect robot.receive(50ms).ends_with("stop requested\nstop driver_left\n")
  })
}

test "a supervisor who reads nothing holds up nobody, and is dropped after five seconds" {
  with_relay(() => {
    var sam = new_supervisor("sam"), sue = new_supervisor("sue"), robot = new_robot("r1")
    sam.post("hold r2\n" + "list\n".repeat(10_000) + "resume r2")
    expect sue.send("hold r1") == "ok\n"
    expect robot.receive(4800ms) == "stop held\n"

    // The log shows whether the first connection was still there to be replaced.
    is_early = each(true, false)
    if not is_early { _ = tasks.sleep(400ms) }
    since = checkpoint()
    var again = new_supervisor("sam")
    expect since.log_lines().has("supervisor sam replaced their connection") == is_early
    expect again.send("list").ends_with("\nhold sam r2\nhold sue r1\nend\n")
  })
}

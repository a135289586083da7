// How a connection ends: when its client hangs up or breaks a limit, or with the relay.
import tasks
import server/scenarios { checkpoint, send_sigterm }
import ../main { with_relay, with_settings }
import ../testing/rig { Rig }
import ../testing/steps { new_driver, new_pair, new_robot, new_supervisor }

with scenarios

test "a robot that closes its own side is still sent a stop" {
  with_relay(() => {
    var robot = new_robot("r1")
    robot.stop_sending()
    expect robot.receive() == "stop closing\nbye silent\n"
  })
}

test "a robot that says nothing for ten seconds is dropped" {
  with_relay(() => {
    var robot = new_robot("r1")
    expect robot.receive(9900ms) == ""
    expect robot.receive(200ms) == "stop closing\nbye silent\n"
  })
}

test "a supervisor's connection has a driver's limits" {
  with_relay(() => {
    var sam = new_supervisor("sam")
    expect sam.send("ping".pad_end(1024), 9900ms) == "pong\n"
    match each("silent", "too long", "shutdown") {
      "silent" => expect sam.receive(200ms) == "bye silent\n"
      "too long" => expect sam.send("ping".pad_end(1025)) == "bye bad_line\n"
      else => expect tasks.all(() => sam.receive(50ms), send_sigterm).0 == "bye shutdown\n"
    }

    expect sam.is_closed
  })
}

test "part of a line keeps a supervisor's connection no longer than a driver's" {
  with_relay(() => {
    var client = if each(true, false) { new_driver("ann") } else { new_supervisor("sam") }
    expect client.receive(6s) == ""
    client.post_part("pi")
    expect client.receive(3900ms) == ""
    expect client.receive(200ms) == "bye silent\n"
  })
}

test "a shutdown stops every robot" {
  with_relay(() => {
    var first = new_robot("r1"), second = new_robot("r2")
    since = checkpoint()
    send_sigterm()
    expect since.exit_codes() == [0]
    expect first.receive() == "stop closing\nbye shutdown\n"
    expect second.receive() == "stop closing\nbye shutdown\n"
  })
}

test "a shutdown stops a robot that's partway through a frame" {
  with_relay(() => {
    var robot = new_robot("r1")
    robot.post_part("frame 0 0 forw")
    expect robot.receive() == ""
    (heard, _) = tasks.all(() => robot.receive(100ms), send_sigterm)
    expect heard == "stop closing\nbye shutdown\n"
  })
}

test "a shutdown lets a driver who is behind catch up, and doesn't wait long for one who won't" {
  with_relay(() => {
    var (robot, ann) = new_pair()
    robot.swamp_driver()
    is_reading = each(true, false)
    since = checkpoint()
    started = Clock.monotonic()
    _ = tasks.all(() => {
      expect robot.receive(100ms).ends_with("stop closing\nbye shutdown\n")
      if is_reading {
        seen = ann.receive(100ms)
        expect seen.ends_with("\nbye shutdown\n")
        expect seen.lines().all(line => not line.starts_with("frame ") or line.size > 100_000)
      }
    }, send_sigterm)

    expect since.exit_codes() == [0]
    expect Clock.monotonic() - started < 6s
  })
}

test "SIGHUP ends a robot's connection, so the robot brakes without a stop" {
  with_settings([], relay => {
    expect relay.exit_code() is none
    var (robot, ann) = new_pair()
    var rig = Rig(robot, 10_000)
    rig.send_frame()
    expect rig.run(4) == ""
    ann.post("drive 1 1 forward 500 500")
    expect rig.run(4).starts_with("move 1 ") and rig.world.is_driven()

    relay.signal(:hup)
    expect rig.run(4) == "" and not rig.world.is_driven()
  })
}

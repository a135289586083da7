// A driver or supervisor who signs in again replaces their connection. What that means for the
// order of commands is in order.tests.
import tasks
import server/scenarios { checkpoint }
import ../main { with_relay }
import ../testing/answers { has_r1, paired_with, without_frames }
import ../testing/client { Client }
import ../testing/steps {
  driver_port, new_driver, new_pair, new_supervisor, robot_hello, robot_port, show, start_move,
  token,
}

with scenarios

test "a driver who signs in again keeps their robot, and nobody else hears of it" {
  with_relay(() => {
    var (robot, first) = new_pair()
    var bob = new_driver("bob"), sam = new_supervisor("sam")
    expect bob.send("ready") == "waiting\n"
    expect show(edit robot, edit first, 5000) == 1

    since = checkpoint()
    var ann = new_driver("ann", standing: has_r1)
    expect first.receive() == "bye replaced\n" and first.is_closed
    first.hang_up()
    expect show(edit robot, edit ann, 5000) == 2
    expect robot.receive() + bob.receive() == ""
    expect sam.send("list")
      == "robot r1 0 driven ann\ndriver ann driving r1\ndriver bob waiting 1\nend\n"
    expect since.log_lines() == [`"ann" replaced their connection`]
  })
}

test "a driver who signs in again keeps their place in line, unless they had left it" {
  with_relay(() => {
    var first = new_driver("ann"), bob = new_driver("bob")
    expect first.send("ready") + bob.send("ready") == "waiting\nwaiting\n"
    var ann = new_driver("ann", standing: "waiting\n")
    var robot = Client(robot_port)
    expect robot.send(robot_hello("r1")) == "welcome r1\nstop new_driver\n"
    expect ann.receive() == paired_with("r1")
    expect first.receive() == "bye replaced\n"

    expect bob.send("release") == "idle released\n"
    var again = new_driver("bob")
    expect bob.receive() == "bye replaced\n"
    expect ann.send("release") + again.receive() == "idle released\n"
  })
}

test "a driver who signs in again is told that their robot is held" {
  with_relay(() => {
    var (robot, _first) = new_pair()
    var sam = new_supervisor("sam")
    expect sam.send("hold r1") + robot.receive() == "ok\nstop held\n"
    var ann = new_driver("ann", standing: has_r1 + "held\n")
    expect ann.send("done r1") == "error held\n"
    expect sam.send("resume r1") + ann.receive() == "ok\nresumed\n"
    expect robot.receive() == ""
  })
}

// Sends twenty frames of 250 KB each second, and returns what the robot and the driver hear.
fn stream_frames(edit robot: Client, edit driver: Client, seconds: Int) -> Text {
  sensor_data = "x".repeat(250_000)
  var heard = ""
  for _ in 0..20 * seconds {
    heard.add(
      robot.send("frame {robot.tick()} 0 forward 0 5000 5000 5000 5000 {sensor_data}", 25ms)
    )
    heard.add(without_frames(driver.send("ping", 25ms)).filter(line => line != "pong").join(""))
  }

  heard
}

test "a connection that isn't reading is replaced at once, and its end doesn't cost the robot" {
  set_time_limit(120s)
  with_relay(() => {
    var (robot, first) = new_pair()
    var bob = new_driver("bob")
    expect bob.send("ready") == "waiting\n"
    expect stream_frames(edit robot, edit bob, 1) == "stop driver_silent\n"

    var ann = new_driver("ann", standing: has_r1)
    expect stream_frames(edit robot, edit ann, 6) + bob.receive() == ""
    expect not first.receive().contains("bye") and first.is_closed

    ann.hang_up()
    expect bob.receive() == paired_with("r1")
    _ = new_driver("ann")
  })
}

test "however a replaced connection that was behind ends, its driver keeps the robot" {
  with_relay(() => {
    var (robot, first) = new_pair()
    robot.swamp_driver()

    // With 300 answers waiting, the relay has stopped reading from her.
    first.post_part("ping\n".repeat(each(1, 300)))
    expect robot.receive() == ""
    var ann = new_driver("ann", standing: has_r1)
    match each("catch up", "hang up", "close", "release", "done", "fly") {
      "catch up" =>
        expect without_frames(first.receive(50ms)) == ["bye replaced"] and first.is_closed
      "hang up" => first.hang_up()
      "close" => first.stop_sending()
      line => first.post(line)
    }

    expect robot.receive(6s) == "stop robot_silent\n"
    expect ann.send("ready") == "stopped robot_silent\nerror already_driving\n"
  })
}

test "a driver whose connection is ending gets back in at once, without their robot" {
  with_relay(() => {
    var (robot, first) = new_pair()
    robot.swamp_driver()
    first.post("fly")
    expect robot.receive() == "stop driver_left\n"

    since = checkpoint()
    var ann = new_driver("ann")
    expect since.log_lines() == []
    expect ann.send("ready") == "waiting\n" + paired_with("r1")
    expect without_frames(first.receive(50ms)) == ["bye bad_line"]
    first.hang_up()
    expect robot.receive() == "stop new_driver\n"
    expect new_supervisor("sam").send("list")
      == "robot r1 0 driven ann\ndriver ann driving r1\nend\n"
  })
}

test "a move that outlasts its connection is still stopped for an obstacle, or for silence" {
  with_relay(() => {
    var (robot, first) = new_pair()
    (tick, _) = start_move(edit robot, edit first, "forward 1000 500")
    expect robot.receive(300ms) == ""
    var ann = new_driver("ann", standing: has_r1)
    if each(true, false) {
      expect robot.send("frame {tick} 0 forward 1000 999 0 0 0 -") == "stop obstacle\n"
      expect without_frames(ann.receive()) == ["stopped obstacle frame=2 clearance=999 needed=1000"]
    } else {
      _ = show(edit robot, edit ann, 5000)
      expect robot.receive(240ms) == "stop driver_silent\n"
      expect ann.receive() == "stopped driver_silent\n"
    }
  })
}

test "commands that wait for a robot that isn't reading aren't answered on a new connection" {
  set_time_limit(120s)
  with_relay(() => {
    var (robot, first) = new_pair()
    var stop_count = 0, heard = ""
    while heard.count("stopped requested") == stop_count {
      heard.add(first.send("stop\n".repeat(99) + "stop"))
      stop_count += 100
    }

    var ann = new_driver("ann", standing: has_r1)
    expect ann.send("drive 1 77 forward 100 100") == ""
    expect robot.receive(50ms) == "stop requested\n".repeat(stop_count) + "stop refused\n"
    expect ann.receive() == "refused 1 unknown_frame\n"
  })
}

// Each connection has numbers of its own, so an answer shows whose command it's for.
test "however a driver's connections race, the last keeps the robot, and none hears another's answers" {
  set_time_limit(120s)
  with_relay(() => {
    var (robot, first) = new_pair()
    var bob = new_driver("bob")
    expect bob.send("ready") == "waiting\n"
    var consoles = List.filled_by(3, _ => Client(driver_port))
    simulate(only: [], () => tasks.each(edit consoles, (at, console) => {
      console.post("driver {token("ann")}")
      for round in 0..4 {
        console.post("drive {at}{round} 77 forward 100 100")
        _ = tasks.sleep(1ms)
      }
    }))

    orders = robot.receive(200ms)
    expect orders.lines().all(line => line == "stop refused" or line == "stop driver_silent")
    expect first.receive().ends_with("bye replaced\n") and bob.receive() == ""
    for at, edit console in consoles {
      heard = console.receive().replace("stopped driver_silent\n", "")
      answers = List.filled_by(4, round => "refused {10 * at + round} unknown_frame\n")
      whole = "welcome ann\n" + has_r1 + answers.join("")
      if console.is_closed {
        expect heard == "bye already_connected\n"
          or (heard.strip_suffix("bye replaced\n") is some(start) and whole.starts_with(start))
      } else {
        expect heard == whole
      }
    }

    expect consoles.map(console => console.is_closed) == [true, true, false]
  })
}

test "a supervisor who signs in again takes over at once, and their holds are still theirs" {
  with_relay(() => {
    var first = new_supervisor("sam")
    expect first.send("hold r1") == "ok\n"

    since = checkpoint()
    var sam = new_supervisor("sam")
    expect first.send("resume r1") == "bye replaced\n" and first.is_closed
    first.hang_up()
    expect since.log_lines() == ["supervisor sam replaced their connection"]
    expect sam.send("list") == "hold sam r1\nend\n"
    expect sam.send("resume r1") == "ok\n"
  })
}

test "a supervisor who isn't reading is replaced at once, and what's left of their input is ignored" {
  with_relay(() => {
    var first = new_supervisor("sam")
    first.post("hold r2\n" + "list\n".repeat(10_000) + "resume r2\nhold r3")
    _ = tasks.sleep(100ms)

    var sam = new_supervisor("sam")
    expect sam.send("hold") == "ok\n"
    match each("catch up", "hang up", "close", "stall") {
      "catch up" =>
        expect first.receive(50ms).ends_with("\nend\nbye replaced\n") and first.is_closed
      "hang up" => first.hang_up()
      "close" => first.stop_sending()
      else => {}
    }

    expect sam.receive(6s) == ""
    expect sam.send("list") == "hold sam\nhold sam r2\nend\n"
  })
}

// Each connection holds and resumes a robot of its own, so the holds show what it got done.
test "however a supervisor's connections race, the last is left, and just what's answered counts" {
  set_time_limit(120s)
  with_relay(() => {
    var sue = new_supervisor("sue"), consoles = List.filled_by(3, _ => Client(driver_port))
    simulate(only: [], () => tasks.each(edit consoles, (at, console) => {
      console.post("supervisor {token("sam")}")
      for verb in ["hold", "resume", "hold", "resume", "hold"] {
        console.post("{verb} r{at + 1}")
        _ = tasks.sleep(1ms)
      }
    }))

    _ = tasks.sleep(200ms)
    holds = sue.send("list")
    for at, edit console in consoles {
      heard = console.receive()
      answer_count = heard.count("ok\n")
      start = "welcome sam\n" + "ok\n".repeat(answer_count)
      if console.is_closed {
        expect heard == start + "bye replaced\n" or heard == "bye already_connected\n"
      } else {
        expect heard == start and answer_count == 5
      }

      expect holds.contains("hold sam r{at + 1}\n") == (answer_count % 2 == 1)
    }

    expect consoles.map(console => console.is_closed) == [true, true, false]
  })
}

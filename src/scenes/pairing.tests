// Who is paired with whom, that a robot has one driver at most, and how a pairing ends.
import tasks
import server/scenarios
import ../main { with_relay }
import ../testing/answers { expect_stop_between_drivers, paired_with }
import ../testing/client { Client }
import ../testing/steps {
  driver_port, new_driver, new_pair, new_robot, new_supervisor, robot_hello, robot_port, show,
  token,
}

with scenarios

test "the robot that has waited longest is paired first" {
  with_relay(() => {
    _second = new_robot("r2")
    _first = new_robot("r1")
    var ann = new_driver("ann")
    expect ann.send("ready") == "waiting\n" + paired_with("r2")
    expect ann.send("ready") == "error already_driving\n"
    expect ann.send("release\nready") == "idle released\nwaiting\n" + paired_with("r1")
  })
}

test "the driver who has waited longest is paired first" {
  with_relay(() => {
    var ann = new_driver("ann"), bob = new_driver("bob"), cy = new_driver("cy")
    expect cy.send("ready") + bob.send("ready") + ann.send("ready") == "waiting\n".repeat(3)
    expect bob.send("ready\ndone") == "waiting\nerror not_driving\n"
    expect cy.send("release") == "idle released\n"

    var robot = Client(robot_port)
    expect robot.send(robot_hello("r1")) == "welcome r1\nstop new_driver\n"
    expect bob.receive() == paired_with("r1")
    expect ann.receive() + cy.receive() == ""
  })
}

test "of drivers who ask at once, only one gets the robot" {
  with_relay(() => {
    _robot = new_robot("r1")
    var drivers = ["ann", "bob", "cy"].map(name => new_driver(name)), replies = List<Text>()
    simulate(only: [], () => tasks.each(edit drivers, (_, driver) => driver.post("ready")))
    for edit driver in drivers { replies.push(driver.receive(300ms)) }
    expect replies.count(reply => reply.contains("paired")) == 1
    expect replies.count(reply => reply == "waiting\n") == 2
  })
}

test "nobody but its driver can move or stop a robot" {
  with_relay(() => {
    var (robot, ann) = new_pair()
    var bob = new_driver("bob")
    frame = show(edit robot, edit ann, 5000)
    expect bob.send("ready\ndrive 1 {frame} forward 100 100\nstop")
      == "waiting\nrefused 1 not_driving\nerror not_driving\n"
    expect robot.receive() == ""

    expect ann.send("release\ndrive 1 {frame} forward 100 100")
      == "idle released\nrefused 1 not_driving\n"
    expect robot.receive() == "stop new_driver\n"
    expect bob.receive() == paired_with("r1")
  })
}

fn take_turns(name: Str, speed: Int) {
  var driver = Client(driver_port)
  driver.post("driver {token(name)}\nready")
  for round in 0..40 {
    for line in driver.receive(20ms).lines() {
      if line.words().list() is ["frame", frame, ..] {
        driver.post("drive {round} {frame} forward {speed} 500")
        if round % 3 == 0 { driver.post("release\nready") }
      }
    }
  }
}

// Each driver asks for a speed of their own, so the robot's orders show whose they are.
test "however drivers race to take and drive a robot, there's a stop between their moves" {
  with_relay(() => {
    var robot = new_robot("r1"), orders = ""
    simulate(only: [], () => {
      _ = tasks.all(
        () => {
          for _ in 0..60 { orders.add(robot.send_frame(90_000) + robot.receive(10ms)) }
        },
        () => tasks.map(
          [("ann", 100), ("bob", 101), ("cy", 102)],
          ((name, speed)) => take_turns(name, speed),
        ),
      )
    })

    expect_stop_between_drivers(orders)
    for speed in 100..103 { expect orders.contains(" forward {speed} ") }
  })
}

test "however a driver goes, the robot is stopped and can be paired again" {
  with_relay(() => {
    var (robot, ann) = new_pair()
    match each("release", "nonsense", "hang up") {
      "release" => expect ann.send("release") == "idle released\n"
      "nonsense" => expect ann.send("fly") == "bye bad_line\n"
      else => ann.hang_up()
    }

    expect robot.receive() == "stop driver_left\n"
    var bob = new_driver("bob")
    expect bob.send("ready") == "waiting\n" + paired_with("r1")
    expect robot.receive() == "stop new_driver\n"
  })
}

test "a driver is told when the robot goes" {
  with_relay(() => {
    var (robot, ann) = new_pair()
    robot.hang_up()
    expect ann.receive() == "idle robot_left\n"
    _again = new_robot("r1")
    expect ann.receive() == ""
  })
}

test "a robot that's been driven clear is let go" {
  with_relay(() => {
    var (robot, ann) = new_pair()
    expect ann.send("done\nready") == "idle done\nwaiting\n"
    expect robot.receive() == "stop driver_left\nstop closing\nbye cleared\n"
    expect robot.is_closed
  })
}

test "a `done` that names a robot clears it only if it's the driver's own" {
  with_relay(() => {
    var (first, ann) = new_pair()
    var second = new_robot("r2"), bob = new_driver("bob"), sam = new_supervisor("sam")
    expect sam.send("assign r1 bob\nassign r2 ann") == "ok\nok\n"
    expect ann.receive() == "idle reassigned\n" + paired_with("r2")
    expect bob.receive() == paired_with("r1")
    expect first.receive() + second.receive() == "stop new_driver\n".repeat(2)

    expect ann.send("done r1\ndone r9") == "error not_driving\n".repeat(2)
    expect first.receive() + second.receive() + bob.receive() == ""
    expect sam.send("list")
      == "robot r1 0 driven bob\nrobot r2 0 driven ann\n"
        + "driver ann driving r2\ndriver bob driving r1\nend\n"

    expect ann.send("done r2") == "idle done\n"
    expect second.receive() == "stop driver_left\nstop closing\nbye cleared\n"
    expect ann.send("done r2") == "error not_driving\n"
    expect first.receive() + bob.receive() == ""
  })
}

test "a `done` names one robot at most, and is only refused as held for the driver's own" {
  with_relay(() => {
    var (robot, ann) = new_pair()
    var sam = new_supervisor("sam")
    expect sam.send("hold") + ann.receive() == "ok\nheld\nstopped held\n"
    expect ann.send("done r1\ndone r2\ndone R1") == "error held\n" + "error not_driving\n".repeat(2)
    expect robot.receive() == "stop held\n"
    expect ann.send("done r1 r1") == "bye bad_line\n"
  })
}

// Who gets in, and who is turned away.
import net
import tasks
import server/scenarios
import ../main { with_relay }
import ../testing/client { Client }
import ../testing/steps {
  driver_port, new_driver, new_pair, new_robot, new_supervisor, robot_hello, robot_port, token,
}

with scenarios

test "a robot with the wrong token is turned away" {
  with_relay(() => {
    var stranger = Client(robot_port)
    expect stranger.send(robot_hello("r9")) == "stop closing\nbye bad_token\n"
    expect stranger.is_closed
  })
}

test "a robot that can't say how it moves is turned away" {
  with_relay(() => {
    drivetrain =
      each("", "1000", "1000 0", "0 1000", "-1 1000", "10001 1000", "1000 100001", "fast 1000")
    var robot = Client(robot_port)
    expect robot.send("robot {token("r1")} {drivetrain}") == "stop closing\nbye bad_line\n"
  })
}

test "a robot has one connection at a time" {
  with_relay(() => {
    replies = simulate(only: [], () => tasks.map_index(3, _ => {
      var robot = Client(robot_port)
      reply = robot.send(robot_hello("r1"), 2s)
      robot.hang_up()
      reply
    }))

    expect replies.count(reply => reply.starts_with("welcome r1\n")) == 1
    expect replies.count(reply => reply == "stop closing\nbye already_connected\n") == 2

    _ = tasks.sleep(1s)
    _ = new_robot("r1")
  })
}

test "a driver needs a driver's token, and a failed try leaves their connection alone" {
  with_relay(() => {
    (hello, why) = each(
      ("driver {token("r1")}", "bad_token"),
      ("driver {token("ann")}x", "bad_token"),
      ("ready", "bad_line"),
    )
    var ann = new_driver("ann"), other = Client(driver_port), robot = Client(robot_port)
    expect other.send(hello) == "bye {why}\n"
    expect robot.send(robot_hello("ann")) == "stop closing\nbye bad_token\n"
    expect ann.send("ping") == "pong\n"
  })
}

test "a driver who doesn't wait for the welcome still hears it first" {
  with_relay(() => {
    var ann = Client(driver_port)
    expect ann.send("driver {token("ann")}\nping\nping\nready")
      == "welcome ann\npong\npong\nwaiting\n"
  })
}

test "a supervisor needs a supervisor's token, and a failed try leaves their connection alone" {
  with_relay(() => {
    (hello, why) = each(
      ("supervisor {token("ann")}", "bad_token"),
      ("supervisor {token("r1")}", "bad_token"),
      ("driver {token("sam")}", "bad_token"),
      ("supervisor", "bad_line"),
    )
    var sam = new_supervisor("sam"), other = Client(driver_port), robot = Client(robot_port)
    expect other.send(hello) == "bye {why}\n"
    expect robot.send("supervisor {token("sue")}") == "stop closing\nbye bad_line\n"
    expect sam.send("ping") == "pong\n"

    sam.hang_up()
    _ = new_supervisor("sam")
  })
}

test "a wrong token and a second robot replace nobody" {
  with_relay(() => {
    var (robot, ann) = new_pair()
    var sam = new_supervisor("sam")
    for (port, hello, answer) in [
      (driver_port, "driver {token("eve")}", "bye bad_token\n"),
      (robot_port, robot_hello("r1"), "stop closing\nbye already_connected\n"),
      (driver_port, "supervisor {token("sam")}x", "bye bad_token\n"),
    ] {
      var other = Client(net.Port(port))
      expect other.send(hello) == answer
    }

    expect ann.send("stop") + sam.send("ping") == "stopped requested\npong\n"
    expect robot.receive() == "stop requested\n"
  })
}

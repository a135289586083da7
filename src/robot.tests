import ./motion { Drivetrain }
import ./track { Clearances, Frame }

fn view(number: Size, taken_at: Time) -> View {
  clearances = Clearances { forward: 9000, back: 0, left: 0, right: 0 }
  View {
    number,
    frame: Frame { taken_at, moves_ended: 0, direction: :forward, speed: 0, clearances },
  }
}

fn drive(number: Size, frame: Size) -> Request {
  :drive(Command { number, frame, direction: :forward, speed: 100, time: 100 })
}

// Takes every order that's ready, and describes each in a few words.
fn Robot.orders(edit self, now: Time) -> List<Text> {
  var orders = List<Text>()
  while @next_order(now) is some(order) {
    orders.push(match order {
      :move(command, _) => "move {command.number}"
      :refuse(command, why) => "refuse {command.number} {why}"
      :stop(:obstacle(obstacle)) => "stop obstacle {obstacle.frame} needs {obstacle.needed}"
      :stop(reason) => "stop {reason}"
    })
  }

  orders
}

// At time 0, ann has the robot and has been shown frames 1 and 2.
fn driven_by_ann() -> Robot {
  var robot = Robot(Track(Drivetrain { top_speed: 1000, braking: 1000 }, 500))
  expect robot.orders(0) == ["stop connected"]
  robot.pair("ann", 0)
  expect robot.orders(0) == ["stop new_driver"]
  expect robot.report(view(1, 0), 0) and robot.report(view(2, 0), 0)
  robot
}

test "a command's number has to rise, and its frame can't go back" {
  var robot = driven_by_ann()
  for request in [
    drive(5, 2),
    drive(5, 2),
    drive(3, 2),
    drive(4, 2),
    drive(7, 1),
    drive(6, 2),
    :stop,
    drive(8, 2),
  ] {
    robot.submit("ann", request, 10)
  }

  expect robot.orders(10) == [
    "move 5",
    "refuse 5 out_of_order",
    "refuse 3 out_of_order",
    "refuse 4 out_of_order",
    "refuse 7 out_of_order",
    "refuse 6 out_of_order",
    "stop requested",
    "move 8",
  ]
}

test "a command that goes stale while it waits isn't sent" {
  var robot = driven_by_ann()
  expect robot.report(view(3, 400), 400)
  robot.submit("ann", drive(1, 2), 400)
  expect robot.orders(501) == ["refuse 1 stale"]
}

test "a command that waits longer than its driver may be silent isn't sent" {
  var robot = driven_by_ann()
  robot.submit("ann", drive(1, 3), 0)
  expect robot.report(view(3, 400), 400)
  expect robot.orders(501) == ["stop driver_silent", "refuse 1 stale"]
}

test "each silence sends one stop" {
  var robot = driven_by_ann()
  expect robot.report(view(3, 200), 200)
  expect robot.orders(500) == []
  expect robot.orders(501) == ["stop driver_silent"]
  expect robot.orders(700) == []
  expect robot.orders(701) == ["stop robot_silent"]
  expect robot.orders(9000) == []
}

test "a command that ends a silence doesn't get ahead of its stop" {
  var robot = driven_by_ann()
  expect robot.report(view(3, 400), 400)
  robot.submit("ann", drive(1, 3), 501)
  expect robot.orders(501) == ["stop driver_silent", "move 1"]
}

test "a new driver starts from a stop, with nothing of the last one's" {
  var robot = driven_by_ann()
  robot.submit("ann", drive(9, 2), 10)
  robot.unpair()
  robot.pair("bob", 10)
  expect robot.report(view(3, 10), 10)
  robot.submit("bob", drive(1, 2), 10)
  robot.submit("bob", drive(2, 3), 10)
  expect robot.orders(10) == ["stop new_driver", "refuse 1 out_of_order", "move 2"]
}

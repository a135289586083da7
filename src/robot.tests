import ./motion { Drivetrain }
import ./track { Clearance, Clearances, Frame }

fn view(number: Size, taken_at: Time, forward: Clearance = 9000) -> View {
  clearances = Clearances { forward, back: 0, left: 0, right: 0 }
  View {
    number,
    frame: Frame { taken_at, moves_ended: 0, direction: :forward, speed: 0, clearances },
  }
}

fn drive(number: Size, frame: Size, connection_id: ConnectionId = 1) -> Request {
  :drive(Command { connection_id, number, frame, direction: :forward, speed: 100, time: 100 })
}

// Takes every order that's ready, and describes each in a few words.
fn Robot.orders(edit self, now: Time) -> List<Text> {
  var orders = List<Text>()
  while @next_order(now) is some(order) {
    orders.push(match order {
      :move(command, _) => "move {command.number}"
      :refuse(command, why) => "refuse {command.number} {why}"
      :stop(:obstacle(obstacle)) => "stop obstacle {obstacle.frame} needs {obstacle.needed}"
      :stop(:requested(_)) => "stop requested"
      :stop(reason) => "stop {reason}"
    })
  }

  orders
}

// At time 0, ann has the robot and has been shown frames 1 and 2.
fn driven_by_ann() -> Robot {
  var robot = Robot(Track(Drivetrain { top_speed: 1000, braking: 1000 }, 500))
  expect robot.orders(0) == ["stop connected"]
  robot.pair("ann", 1, 0)
  expect robot.orders(0) == ["stop new_driver"]
  expect robot.report(view(1, 0), 0) and robot.report(view(2, 0), 0)
  robot
}

test "a command's number has to rise, and its frame can't go back" {
  var robot = driven_by_ann()
  for request in [
    drive(5, 2),
    drive(5, 2),
    drive(3, 2),
    drive(4, 2),
    drive(7, 1),
    drive(6, 2),
    :stop(1),
    drive(8, 2),
  ] {
    robot.submit("ann", request, 10)
  }

  expect robot.orders(10) == [
    "move 5",
    "refuse 5 out_of_order",
    "refuse 3 out_of_order",
    "refuse 4 out_of_order",
    "refuse 7 out_of_order",
    "refuse 6 out_of_order",
    "stop requested",
    "move 8",
  ]
}

test "each connection has numbers of its own and needs a new frame, even behind an older one" {
  var robot = driven_by_ann()
  for request in [drive(40, 1), drive(39, 1)] { robot.submit("ann", request, 10) }

  robot.reconnect(2)
  expect robot.report(view(3, 10), 10)
  for (number, frame) in [(4, 2), (4, 3), (5, 3), (5, 3)] {
    robot.submit("ann", drive(number, frame, connection_id: 2), 10)
  }

  robot.reconnect(7)
  expect robot.report(view(4, 10), 10) and robot.report(view(5, 10), 10)
  for (number, frame) in [(0, 3), (1, 5), (2, 4)] {
    robot.submit("ann", drive(number, frame, connection_id: 7), 10)
  }

  robot.reconnect(8)
  expect robot.report(view(6, 10), 10)
  robot.submit("ann", drive(0, 6, connection_id: 8), 10)

  expect robot.orders(10) == [
    "move 40",
    "refuse 39 out_of_order",
    "refuse 4 out_of_order",
    "refuse 4 out_of_order",
    "move 5",
    "refuse 5 out_of_order",
    "refuse 0 out_of_order",
    "move 1",
    "refuse 2 out_of_order",
    "move 0",
  ]
}

test "a command that goes stale while it waits isn't sent" {
  var robot = driven_by_ann()
  expect robot.report(view(3, 400), 400)
  robot.submit("ann", drive(1, 2), 400)
  expect robot.orders(501) == ["refuse 1 stale"]
}

test "a command that waits longer than its driver may be silent isn't sent" {
  var robot = driven_by_ann()
  robot.submit("ann", drive(1, 3), 0)
  expect robot.report(view(3, 400), 400)
  expect robot.orders(501) == ["stop driver_silent", "refuse 1 stale"]
}

test "each silence sends one stop" {
  var robot = driven_by_ann()
  expect robot.report(view(3, 200), 200)
  expect robot.orders(500) == []
  expect robot.orders(501) == ["stop driver_silent"]
  expect robot.orders(700) == []
  expect robot.orders(701) == ["stop robot_silent"]
  expect robot.orders(9000) == []
}

test "a command that ends a silence doesn't get ahead of its stop" {
  var robot = driven_by_ann()
  expect robot.report(view(3, 400), 400)
  robot.submit("ann", drive(1, 3), 501)
  expect robot.orders(501) == ["stop driver_silent", "move 1"]
}

test "a new driver starts from a stop, with nothing of the last one's" {
  var robot = driven_by_ann()
  robot.submit("ann", drive(9, 2), 10)
  robot.unpair()
  robot.pair("bob", 1, 10)
  expect robot.report(view(3, 10), 10)
  robot.submit("bob", drive(1, 2), 10)
  robot.submit("bob", drive(2, 3), 10)
  expect robot.orders(10) == ["stop new_driver", "refuse 1 out_of_order", "move 2"]
}

// At time 0, the robot was sent a move that needs 10 mm, and then 5 mm to brake.
fn moving() -> Robot {
  var robot = driven_by_ann()
  robot.submit("ann", drive(1, 2), 0)
  expect robot.orders(0) == ["move 1"]
  robot
}

test "what a move needs is rounded up, and is never less than its braking" {
  (tick, needed) = each((0, 15), (9, 15), (10, 14), (99, 6), (100, 5), (500, 5))
  var robot = moving()
  expect robot.report(view(3, tick, needed), tick) and robot.orders(tick) == []
  expect robot.report(view(4, tick, needed - 1), tick)
  expect robot.orders(tick) == ["stop obstacle 4 needs {needed}"]
}

test "an obstacle's stop goes ahead of a waiting command, even if a later frame is clear" {
  var robot = moving()
  robot.submit("ann", drive(2, 2), 0)
  expect robot.report(view(3, 0, 14), 0) and robot.report(view(4, 0), 0)
  expect robot.orders(0) == ["stop obstacle 3 needs 15", "move 2"]

  // The new move can have a stop of its own.
  expect robot.report(view(5, 0, 14), 0)
  expect robot.orders(0) == ["stop obstacle 5 needs 15"]
}

test "no move is under way after any kind of stop" {
  var robot = moving()
  match each("requested", "refused", "left") {
    "requested" => robot.submit("ann", :stop(1), 0)
    "refused" => robot.submit("ann", drive(1, 2), 0)
    else => robot.unpair()
  }

  expect robot.orders(0).size == 1
  expect robot.report(view(3, 0, 0), 0) and robot.orders(0) == []
}

test "of an obstacle and another stop, the later gives its reason, even from a stale frame" {
  var stale = moving()
  expect stale.report(view(3, 0, 0), 501)
  expect stale.orders(501) == ["stop obstacle 3 needs 15"]

  var silent = moving()
  expect silent.report(view(3, 400, 0), 400)
  expect silent.orders(501) == ["stop driver_silent"]

  var left = moving()
  expect left.report(view(3, 0, 0), 0)
  left.unpair()
  expect left.orders(0) == ["stop driver_left"]

  var handed_over = moving()
  handed_over.unpair()
  handed_over.pair("bob", 1, 0)
  expect handed_over.report(view(3, 0, 0), 0)
  expect handed_over.orders(0) == ["stop obstacle 3 needs 15"]
}

test "a hold's stop goes ahead of waiting commands, which are refused as held unless out of order" {
  var robot = moving()
  for request in [drive(2, 2), drive(2, 2), drive(3, 1), drive(4, 99), :stop(1)] {
    robot.submit("ann", request, 10)
  }

  robot.hold(10)
  expect robot.orders(10) == [
    "stop held",
    "refuse 2 held",
    "refuse 2 out_of_order",
    "refuse 3 out_of_order",
    "refuse 4 held",
    "stop requested",
  ]

  // That's so even for one that has gone stale.
  robot.submit("ann", drive(5, 2), 10)
  expect robot.orders(900) == ["stop robot_silent", "refuse 5 held"]
}

test "after a hold, only a later frame can be driven by, even for a command that was waiting" {
  var robot = driven_by_ann()
  robot.hold(10)
  expect robot.report(view(3, 10), 10)
  robot.submit("ann", drive(1, 3), 10)
  robot.resume()
  expect robot.report(view(4, 10), 10)
  robot.submit("ann", drive(2, 4), 10)
  expect robot.orders(10) == ["stop held", "refuse 1 out_of_order", "move 2"]
}

test "a hold outlasts a change of driver" {
  var robot = driven_by_ann()
  robot.hold(0)
  robot.unpair()
  robot.pair("bob", 1, 0)
  expect robot.report(view(3, 0), 0)
  robot.submit("bob", drive(1, 3), 0)
  expect robot.orders(0) == ["stop new_driver", "refuse 1 held"]
}

test "of a hold and another stop, the later gives its reason" {
  var blocked_before = moving()
  expect blocked_before.report(view(3, 0, 0), 0)
  blocked_before.hold(0)
  expect blocked_before.orders(0) == ["stop held"]

  var blocked_after = moving()
  blocked_after.hold(0)
  expect blocked_after.report(view(3, 0, 0), 0)
  expect blocked_after.orders(0) == ["stop obstacle 3 needs 15"]

  var silent_before = moving()
  silent_before.hold(501)
  expect silent_before.orders(501) == ["stop held"]

  var silent_after = moving()
  silent_after.hold(500)
  expect silent_after.orders(501) == ["stop robot_silent"]
}

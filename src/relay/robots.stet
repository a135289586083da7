// The robots' side of the relay: their coming and going, their frames, and what they're sent.
part of relay

// What to send to a robot, at once.
pub data RobotOutput {
  orders: List<Order> = [],
  tick: Time? = none,
  is_cleared: Bool,  // It's to hear `bye cleared`, and may then drive off by itself.
}

// Makes a tick due for every robot. Sending it also checks that robot for silence.
pub fn Relay.start_beat(edit self, edit tx: Tx) {
  @beat += 1
  for name in @robots.keys() { tx.wake_all(robot_key(name)) }
}

// Returns false if that robot is already connected.
pub fn Relay.add_robot(edit self, edit tx: Tx, name: Str, drivetrain: Drivetrain) -> Bool {
  claim result == not (old @robots).has(name)
  claim if result { @is_stuck(name) } else { identical(self, old self) }
  claim if result { @drivetrain_of(name) == drivetrain }
  claim @leaves_driven_robots_alone(old self, none)

  if @robots.has(name) { return false }
  robot = Robot(Track(drivetrain, @approach_speed), is_held: @holds.cover(name))
  @robots.put(name, RobotRow { robot, signed_in_at: Clock.monotonic() })
  @waiting_robots.push_back(name)
  @pair_waiting(edit tx)
  true
}

pub fn Relay.remove_robot(edit self, edit tx: Tx, name: Str) {
  claim not @robots.has(name) and @leaves_driven_robots_alone(old self, (old self).driver_of(name))

  if @robots.at(name).robot.driver() is some(driver) { @make_idle(edit tx, driver, :robot_left) }
  spec before = self
  @waiting_robots.remove(name)
  @robots.remove(name)
  prove every other: Text {
    other == name or @waiting_robots.has(other) == before.waiting_robots.has(other)
  }

  prove not @waiting_robots.has(name)
}

// Returns false if the frame can't be true.
pub fn Relay.report(
  edit self,
  edit tx: Tx,
  name: Str,
  frame: Frame,
  sensor_data: Frozen<Text>,
) -> Bool {
  // A frame is taken unless it's ahead of what the robot was sent, or behind its last frame.
  claim (old @robots).get(name) is some(row)
    and result == (frame.taken_at <= row.last_tick and row.robot.track.can_follow(frame))
  claim if result { @latest_view(name)?.frame == frame }
  claim if result and @driver_of(name) is some(driver) {
    @sighting_for(driver) is some(sighting) and sighting.sensor_data == sensor_data
  }

  now = @now()
  @frame_count += 1
  view = View { number: @frame_count, frame }
  edit row = @robots.at_to_edit(name)
  if frame.taken_at > row.last_tick or not row.robot.report(view, now) { return false }

  if row.robot.driver() is some(driver) {
    @drivers.at_to_edit(driver).sighting = Sighting { view, sensor_data }
    tx.wake_all(driver_key(driver))
  }

  true
}

pub fn Relay.has_robot_output(self, name: Str) -> Bool {
  row = @robots.at(name)
  row.beat != @beat or row.robot.has_order()
}

pub fn Relay.take_robot_output(edit self, edit tx: Tx, name: Str) -> RobotOutput {
  claim (old @robots).get(name) is some(before)
    and @robots.get(name) is some(after)
    and are_all_orders(result.orders, before.robot, after.robot)

  // While a hold covers a robot, it's sent no move, and isn't told that it's clear.
  claim if @holds.cover(name) {
    not result.is_cleared and every order in result.orders { order is not :move(_, _) }
  }

  // A tick is the time that the orders were judged at. A later one would make frames seem fresher.
  claim (old @robots).get(name) is some(before)
    and @robots.get(name) is some(after)
    and after.last_tick == (result.tick else before.last_tick)
    and (result.tick is none or result.tick == after.robot.now)

  // No tick is sent twice, since a robot times a view from when it heard that view's tick.
  claim if result.tick is some(tick) {
    (old @robots).get(name) is some(before) and tick > before.last_tick
  }

  // The robot's driver is told of each order, apart from the answers to a replaced connection.
  claim if @driver_of(name) is some(driver) {
    @driver_connection(driver) is some(connection_id)
      and @notices_for(driver)
        == (old self).notices_for(driver) + notices_of(result.orders, connection_id)
  }

  now = @now()
  edit row = @robots.at_to_edit(name)

  // A hold may have come just after its driver's `done`.
  is_cleared = not row.needs_driver and not row.robot.is_held
  var output = RobotOutput { orders: take_orders(edit row.robot, now), is_cleared }
  if row.beat != @beat and now > row.last_tick {
    row.last_tick = now
    output.tick = now
  }

  row.beat = @beat
  if row.robot.driver() is some(driver) { @tell_orders(edit tx, driver, output.orders) }
  output
}

fn Relay.tell_orders(edit self, edit tx: Tx, driver: Str, orders: [Order]) {
  proved require @drivers.has(driver)
  claim @driver_connection(driver) is some(connection_id)
    and @notices_for(driver) == (old self).notices_for(driver) + notices_of(orders, connection_id)
  claim identical(@robots, old @robots)

  connection_id = @drivers.at(driver).connection_id
  for at, order in orders {
    invariant @driver_connection(driver) == connection_id
    invariant @notices_for(driver)
      == (old self).notices_for(driver) + notices_of(orders[..at], connection_id)

    if order.is_told_on(connection_id) { @tell(edit tx, driver, :ordered(order)) }
  }
}

spec fn notices_of(orders: [Order], connection_id: ConnectionId) -> [Notice] {
  orders.flat_map(order => match order {
    :move(command, _) | :refuse(command, _) if command.connection_id != connection_id => []
    :stop(:requested(asked_on)) if asked_on != connection_id => []
    else => [Notice.ordered(order)]
  })
}

// Whether these orders took a robot's controls from `before` to `after`. A stop that was due comes
// first, each request is answered in turn, the moves are just those that were granted and counted,
// and nothing is left waiting.
spec fn are_all_orders(orders: [Order], before: Robot, after: Robot) -> Bool {
  (if before.must_stop(after.now) { orders.first() is some(:stop(_)) })
    and requests_answered_by(orders) == before.requests()
    and after.track.history == before.track.history + moves_in(orders)
    and not after.has_order()
}

spec fn requests_answered_by(orders: [Order]) -> [Request] {
  orders.flat_map(order => match order {
    :move(command, _) | :refuse(command, _) => [Request.drive(command)]
    :stop(:requested(connection_id)) => [Request.stop(connection_id)]
    :stop(_) => []
  })
}

spec fn moves_in(orders: [Order]) -> [Move] {
  orders.flat_map(order => if order is :move(_, grant) { [grant.move] } else { [] })
}

fn take_orders(edit robot: Robot, now: Time) -> List<Order> {
  claim robot.now == now and are_all_orders(result, old robot, robot)
  claim robot.driver() == (old robot).driver() and robot.track.views == (old robot).track.views
  claim robot.track.approach_speed == (old robot).track.approach_speed
  claim robot.track.drivetrain == (old robot).track.drivetrain
  claim robot.is_held == (old robot).is_held
    and robot.connection_id() == (old robot).connection_id()
  claim if robot.is_held {
    every order in result { order is not :move(_, _) }
  }

  var orders = List<Order>()
  while robot.next_order(now) is some(order) {
    invariant if (old robot).must_stop(now) and not orders.is_empty() { orders[0] is :stop(_) }

    orders.push(order)
  }

  orders
}

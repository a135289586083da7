// The state that all connections share: who is here, who is paired with whom, and what each of them
// has yet to be told.
part relay/connections, relay/pairing, relay/specs, relay/supervisors

import shared_state { KeyQueue, SharedState, Table, Tx, Visitor }
import tasks
import ./holds { Hold, Holds, Scope }
import ./motion { Drivetrain, Speed }
import ./robot { Order, Request, Robot }
import ./track { ConnectionId, Frame, Move, Time, Track, View }

const max_backlog = 256  // requests that a robot's connection has yet to take
const max_notices = 256  // No more is read from a driver while this many are waiting for them.
const robot_news = tasks.Notify.new()
const driver_news = tasks.Notify.new()
const supervisor_news = tasks.Notify.new()

pub shared port Shared = SharedState<Relay>

pub type DriverMessage = ready | release | done(robot: Text?) | ping | request(Request)

pub type Notice =
  | waiting
  | paired(robot: Text, drivetrain: Drivetrain)
  | idle(IdleReason)
  | ordered(Order)
  | held
  | resumed
  | cant_clear
  | not_driving
  | already_driving
  | pong

pub data Sighting { view: View, sensor_data: Frozen<Text> }

data DriverRow {
  connection_id: ConnectionId,  // the one that they're heard on
  robot: Text? = none,
  notices: List<Notice> = [],
  sighting: Sighting? = none,  // Only the newest is kept, so a slow driver skips frames.
}

pub data DriverOutput { notices: List<Notice>, sighting: Sighting?, now: Time }

data RobotRow {
  robot: Robot,
  signed_in_at: MonotonicTime,
  beat: Int = -1,  // the last beat at which its output was taken
  last_tick: Int = -1,
  is_cleared: Bool = false,  // Its driver has finished or it's leaving, so it needs no driver.
}

// What to send to a robot, at once.
pub data RobotOutput { orders: List<Order> = [], tick: Time? = none, is_cleared: Bool }

data SupervisorRow { connection_id: ConnectionId }  // as for a driver

// Each name comes from a token and has one row at most, which bounds the tables.
pub type Relay {
  approach_speed: Speed,
  robot_names: Frozen<Set<Text>>,  // all that have a token
  started: MonotonicTime,
  beat: Int = 0,
  frame_count: Size = 0,  // All robots share it, so one's frame can't be taken for another's.
  // Drivers' and supervisors' connections are numbered as they open, whenever they sign in.
  connection_count: Size = 0,
  robots: Table<Text, RobotRow> = Table(),
  drivers: Table<Text, DriverRow> = Table(),
  supervisors: Table<Text, SupervisorRow> = Table(),
  waiting_robots: KeyQueue<Text> = KeyQueue(),
  waiting_drivers: KeyQueue<Text> = KeyQueue(),
  holds: Holds = Holds(),
}
  // Robots and drivers agree about who has whom. So no robot has two drivers, no driver has two
  // robots, and neither has a partner who has left.
  claim every name: Text {
    if @driver_of(name) is some(driver) { @robot_of(driver) == name }
  }
  claim every driver: Text {
    if @robot_of(driver) is some(name) { @driver_of(name) == driver }
  }

  // The robots in line are exactly those that are here, still stuck, and without a driver.
  claim every name: Text {
    @waiting_robots.has(name) == (@is_stuck(name) and @driver_of(name) is none)
  }
  claim every name: Text {
    if @driver_of(name) is not none { @is_stuck(name) }
  }

  // A driver in line is here, and has no robot.
  claim every driver: Text {
    if @waiting_drivers.has(driver) { @drivers.has(driver) and @robot_of(driver) is none }
  }

  // The frame that's waiting for a driver is the latest from the robot that they have now.
  claim every driver: Text {
    if @sighting_for(driver) is some(sighting) {
      @robot_of(driver) is some(name) and @latest_view(name) == sighting.view
    }
  }

  // A driver's next connection gets a higher number, and only signing in changes which is heard.
  claim every driver: Text {
    if @drivers.get(driver) is some(row) { row.connection_id <= @connection_count }
  }
  claim every method except [add_driver] {
    every driver: Text {
      if @drivers.has(driver) {
        @driver_connection(driver) == (old self).driver_connection(driver)
      }
    }
  }

  // The same goes for a supervisor's.
  claim every name: Text {
    if @supervisors.get(name) is some(row) { row.connection_id <= @connection_count }
  }
  claim every method except [add_supervisor, remove_supervisor] {
    @keeps_supervisors(old self, none)
  }
  claim every method except [accept] { @connection_count == old @connection_count }

  // A robot's controls know which connection is their driver's newest.
  claim every name: Text {
    if @robots.get(name) is some(row) and row.robot.pairing is some(pairing) {
      @driver_connection(pairing.driver) == row.robot.connection_id()
    }
  }

  // A robot's next frame gets a higher number than any that it has sent.
  claim every name: Text {
    if @robots.get(name) is some(row) { row.robot.track.last_number() <= @frame_count }
  }

  // Every robot is held to the site's approach speed.
  claim every name: Text {
    if @robots.get(name) is some(row) { row.robot.track.approach_speed == @approach_speed }
  }
  claim every method { @approach_speed == old @approach_speed }

  // A robot's controls are held just while a hold covers it, and only a supervisor changes a hold.
  claim every name: Text {
    if @robots.get(name) is some(row) { row.robot.is_held == @holds.cover(name) }
  }
  claim every method except [hear_supervisor, set_hold, visit_tables] {
    identical(@holds, old @holds)
  }

  // While a robot is here, it keeps its drivetrain, and no change of driver wipes out its moves.
  claim every method except [remove_robot] { @keeps_tracks(old self) }

fn Relay.visit_tables(edit self, edit visitor: Visitor) {
  claim every supervisor: Text {
    every scope: Scope {
      @holds.has(supervisor, scope) == (old @holds).has(supervisor, scope)
    }
  }

  @robots.visit(edit visitor)
  @drivers.visit(edit visitor)
  @supervisors.visit(edit visitor)
  @waiting_robots.visit(edit visitor)
  @waiting_drivers.visit(edit visitor)
  @holds.visit(edit visitor)
}

pub fn new(approach_speed: Speed, robot_names: [Text]) -> SharedState<Relay> {
  relay = Relay {
    approach_speed,
    robot_names: Frozen.of(Set.of(robot_names)),
    started: Clock.monotonic(),
  }

  shared_state.new(relay, Relay.visit_tables)
}

fn Relay.now(self) -> Time { (Clock.monotonic() - @started).ms() }

// What each connection waits on.
pub fn robot_key(name: Str) -> tasks.Notify { robot_news.derive_from_text(name) }

pub fn driver_key(name: Str) -> tasks.Notify { driver_news.derive_from_text(name) }

pub fn supervisor_key(name: Str) -> tasks.Notify { supervisor_news.derive_from_text(name) }

// Makes a tick due for every robot. Sending it also checks that robot for silence.
pub fn Relay.start_beat(edit self, edit tx: Tx) {
  @beat += 1
  for name in @robots.keys() { tx.wake_all(robot_key(name)) }
}

// Returns false if that robot is already connected.
pub fn Relay.add_robot(edit self, edit tx: Tx, name: Str, drivetrain: Drivetrain) -> Bool {
  claim result == not (old @robots).has(name)
  claim if result { @is_stuck(name) } else { identical(self, old self) }
  claim if result { @drivetrain_of(name) == drivetrain }
  claim @keeps_robots(old self, none)

  if @robots.has(name) { return false }
  robot = Robot(Track(drivetrain, @approach_speed), is_held: @holds.cover(name))
  @robots.put(name, RobotRow { robot, signed_in_at: Clock.monotonic() })
  @waiting_robots.push_back(name)
  @pair_waiting(edit tx)
  true
}

pub fn Relay.remove_robot(edit self, edit tx: Tx, name: Str) {
  claim not @robots.has(name) and @keeps_robots(old self, (old self).driver_of(name))

  if @robots.at(name).robot.driver() is some(driver) { @make_idle(edit tx, driver, :robot_left) }
  spec before = self
  @waiting_robots.remove(name)
  @robots.remove(name)
  prove every other: Text {
    other == name or @waiting_robots.has(other) == before.waiting_robots.has(other)
  }

  prove not @waiting_robots.has(name)
}

// Returns false if the frame can't be true.
pub fn Relay.report(
  edit self,
  edit tx: Tx,
  name: Str,
  frame: Frame,
  sensor_data: Frozen<Text>,
) -> Bool {
  // A frame is taken unless it's ahead of what the robot was sent, or behind its last frame.
  claim (old @robots).get(name) is some(row)
    and result == (frame.taken_at <= row.last_tick and row.robot.track.can_follow(frame))
  claim if result { @latest_view(name)?.frame == frame }
  claim if result and @driver_of(name) is some(driver) {
    @sighting_for(driver) is some(sighting) and sighting.sensor_data == sensor_data
  }

  now = @now()
  @frame_count += 1
  view = View { number: @frame_count, frame }
  edit row = @robots.at_to_edit(name)
  if frame.taken_at > row.last_tick or not row.robot.report(view, now) { return false }

  if row.robot.driver() is some(driver) {
    @drivers.at_to_edit(driver).sighting = Sighting { view, sensor_data }
    tx.wake_all(driver_key(driver))
  }

  true
}

pub fn Relay.has_robot_output(self, name: Str) -> Bool {
  row = @robots.at(name)
  row.beat != @beat or row.robot.has_order()
}

pub fn Relay.take_robot_output(edit self, edit tx: Tx, name: Str) -> RobotOutput {
  claim (old @robots).get(name) is some(before)
    and @robots.get(name) is some(after)
    and are_all_orders(result.orders, before.robot, after.robot)

  // While a hold covers a robot, it's sent no move, and isn't told that it's clear.
  claim if @holds.cover(name) {
    not result.is_cleared and every order in result.orders { order is not :move(_, _) }
  }

  // A tick is the time that the orders were judged at. A later one would make frames seem fresher.
  claim (old @robots).get(name) is some(before)
    and @robots.get(name) is some(after)
    and after.last_tick == (result.tick else before.last_tick)
    and (result.tick is none or result.tick == after.robot.now)

  // No tick is sent twice, since a robot times a view from when it heard that view's tick.
  claim if result.tick is some(tick) {
    (old @robots).get(name) is some(before) and tick > before.last_tick
  }

  // The robot's driver is told of each order, apart from the answers to a replaced connection.
  claim if @driver_of(name) is some(driver) {
    @driver_connection(driver) is some(connection_id)
      and @notices_for(driver)
        == (old self).notices_for(driver) + notices_of(result.orders, connection_id)
  }

  now = @now()
  edit row = @robots.at_to_edit(name)

  // A cleared robot drives off by itself, and a hold may have come just after its driver's `done`.
  is_cleared = row.is_cleared and not row.robot.is_held
  var output = RobotOutput { orders: take_orders(edit row.robot, now), is_cleared }
  if row.beat != @beat and now > row.last_tick {
    row.last_tick = now
    output.tick = now
  }

  row.beat = @beat
  if row.robot.driver() is some(driver) { @tell_orders(edit tx, driver, output.orders) }
  output
}

fn Relay.tell_orders(edit self, edit tx: Tx, driver: Str, orders: [Order]) {
  proved require @drivers.has(driver)
  claim @driver_connection(driver) is some(connection_id)
    and @notices_for(driver) == (old self).notices_for(driver) + notices_of(orders, connection_id)
  claim identical(@robots, old @robots)

  connection_id = @drivers.at(driver).connection_id
  for at, order in orders {
    invariant @driver_connection(driver) == connection_id
    invariant @notices_for(driver)
      == (old self).notices_for(driver) + notices_of(orders[..at], connection_id)

    if order.is_told_on(connection_id) { @tell(edit tx, driver, :ordered(order)) }
  }
}

spec fn notices_of(orders: [Order], connection_id: ConnectionId) -> [Notice] {
  orders.flat_map(order => match order {
    :move(command, _) | :refuse(command, _) if command.connection_id != connection_id => []
    :stop(:requested(asked_on)) if asked_on != connection_id => []
    else => [Notice.ordered(order)]
  })
}

// Whether these orders took a robot's controls from `before` to `after`. A stop that was due comes
// first, each request is answered in turn, the moves are just those that were granted and counted,
// and nothing is left waiting.
spec fn are_all_orders(orders: [Order], before: Robot, after: Robot) -> Bool {
  (if before.must_stop(after.now) { orders.first() is some(:stop(_)) })
    and requests_answered_by(orders) == before.requests()
    and after.track.history == before.track.history + moves_in(orders)
    and not after.has_order()
}

spec fn requests_answered_by(orders: [Order]) -> [Request] {
  orders.flat_map(order => match order {
    :move(command, _) | :refuse(command, _) => [Request.drive(command)]
    :stop(:requested(connection_id)) => [Request.stop(connection_id)]
    :stop(_) => []
  })
}

spec fn moves_in(orders: [Order]) -> [Move] {
  orders.flat_map(order => if order is :move(_, grant) { [grant.move] } else { [] })
}

fn take_orders(edit robot: Robot, now: Time) -> List<Order> {
  claim robot.now == now and are_all_orders(result, old robot, robot)
  claim robot.driver() == (old robot).driver() and robot.track.views == (old robot).track.views
  claim robot.track.approach_speed == (old robot).track.approach_speed
  claim robot.track.drivetrain == (old robot).track.drivetrain
  claim robot.is_held == (old robot).is_held
    and robot.connection_id() == (old robot).connection_id()
  claim if robot.is_held {
    every order in result { order is not :move(_, _) }
  }

  var orders = List<Order>()
  while robot.next_order(now) is some(order) {
    invariant if (old robot).must_stop(now) and not orders.is_empty() { orders[0] is :stop(_) }

    orders.push(order)
  }

  orders
}

// The connection takes the place of any that the driver had. Returns false if they're connected on
// a later one.
pub fn Relay.add_driver(edit self, edit tx: Tx, name: Str, connection_id: ConnectionId) -> Bool {
  require connection_id <= @connection_count
  claim result
    == not ((old self).driver_connection(name) is some(former) and former >= connection_id)
  claim if result { @driver_connection(name) == connection_id } else { identical(self, old self) }

  // They keep their robot or their place. Their robot only notes the new connection, and no other
  // robot or driver is touched.
  claim @robot_of(name) == (old self).robot_of(name)
  claim identical(self, Relay { ..old self, robots: @robots, drivers: @drivers })
  claim every robot: Text {
    if result and @robot_of(name) == robot and (old @robots).get(robot) is some(was) {
      @robots.get(robot) is some(row)
        and identical(row, RobotRow { ..was, robot: row.robot })
        and row.robot.is_reconnected(was.robot, connection_id)
    } else {
      identical(@robots.get(robot), (old @robots).get(robot))
    }
  }

  claim every other: Text {
    other == name or identical(@drivers.get(other), (old @drivers).get(other))
  }

  // They're told where they stand, and nothing that was waiting for the old connection.
  claim if result { @sighting_for(name) is none }
  claim not result
    or if @robot_of(name) is some(robot) {
      @drivetrain_of(robot) is some(drivetrain)
        and if @holds.cover(robot) {
          @notices_for(name) == [Notice.paired(robot, drivetrain), Notice.held]
        } else {
          @notices_for(name) == [Notice.paired(robot, drivetrain)]
        }
    } else if @waiting_drivers.has(name) {
      @notices_for(name) == [Notice.waiting]
    } else {
      @notices_for(name).is_empty()
    }

  if not @admit(edit tx, :driver, name, connection_id) { return false }

  robot = @drivers.get(name)?.robot
  notices: List<Notice> = if robot is some(kept) {
    paired = Notice.paired(kept, @robots.at(kept).robot.track.drivetrain)
    if @holds.cover(kept) { [paired, :held] } else { [paired] }
  } else if @waiting_drivers.has(name) {
    [:waiting]
  } else {
    []
  }

  if robot is some(kept) { @robots.at_to_edit(kept).robot.reconnect(connection_id) }
  @drivers.put(name, DriverRow { connection_id, robot, notices })
  tx.wake_all(driver_key(name))
  true
}

pub fn Relay.remove_driver(edit self, edit tx: Tx, name: Str, connection_id: ConnectionId) {
  claim if (old self).is_replaced(:driver, name, connection_id) {
    identical(self, old self)
  } else {
    not @drivers.has(name) and @keeps_robots(old self, name)
  }

  if @is_replaced(:driver, name, connection_id) { return }
  @make_idle(edit tx, name, :released)
  @drivers.remove(name)
}

pub fn Relay.hear_driver(
  edit self,
  edit tx: Tx,
  name: Str,
  connection_id: ConnectionId,
  message: DriverMessage,
) {
  proved require if message is :request(request) { request.connection_id() == connection_id }

  // Nothing that a driver says touches a robot that another driver has.
  claim @keeps_robots(old self, name)

  // Nor does it clear a robot that's held.
  claim every robot: Text {
    if @holds.cover(robot) { @is_stuck(robot) == (old self).is_stuck(robot) }
  }

  // Only `done` clears a robot, and never any but the one that it names.
  claim @keeps_stuck(
    old self,
    if message is :done(named) { named else (old self).robot_of(name) } else { none },
  )

  // What they say on their newest connection is acted on, and an older one changes nothing.
  claim match message {
    _ if (old self).is_replaced(:driver, name, connection_id) => identical(self, old self)
    :ready => @waiting_drivers.has(name) or @robot_of(name) is not none
    :release => @robot_of(name) is none
    :done(named) => if (old self).robot_of(name) is some(robot) and (named else robot) == robot {
      if @holds.cover(robot) {
        identical(@robots, old @robots) and @notices_for(name).last() == Notice.cant_clear
      } else {
        @robot_of(name) is none and not @is_stuck(robot)
      }
    } else {
      identical(self, Relay { ..old self, drivers: @drivers })
        and @notices_for(name).last() == Notice.not_driving
    }
    :request(request) => if (old self).robot_of(name) is some(robot) {
      @requests_for(robot) == (old self).requests_for(robot) + [request]
        or ((old self).requests_for(robot).size >= 256 and @robot_of(name) is none)
    }
    :ping => identical(@robots, old @robots)
  }

  if @is_replaced(:driver, name, connection_id) { return }
  is_driving = @drivers.at(name).robot is not none
  match message {
    :ready if is_driving => @tell(edit tx, name, :already_driving)
    :ready => {
      if not @waiting_drivers.has(name) { @waiting_drivers.push_back(name) }
      @tell(edit tx, name, :waiting)
      @pair_waiting(edit tx)
    }
    :release => @make_idle(edit tx, name, :released)
    :done(some(robot)) if @drivers.at(name).robot != robot => @tell(edit tx, name, :not_driving)
    :done(_) if @drivers.at(name).robot is some(robot) and @holds.cover(robot) =>
      @tell(edit tx, name, :cant_clear)
    :done(_) if is_driving => @make_idle(edit tx, name, :done)
    :done(_) => @tell(edit tx, name, :not_driving)
    :ping => @tell(edit tx, name, :pong)
    :request(request) => @submit(edit tx, name, request)
  }
}

fn Relay.submit(edit self, edit tx: Tx, driver: Str, request: Request) {
  proved require @driver_connection(driver) == request.connection_id()
  claim @keeps_robots(old self, driver) and @keeps_stuck(old self, none)

  // A request is refused as `not_driving` just when that's so. Or else it goes to the driver's own
  // robot, unless too many are waiting there.
  claim if (old self).robot_of(driver) is none {
    identical(@robots, old @robots)
      and @notices_for(driver).last() == match request {
        :drive(command) => Notice.ordered(:refuse(command, :not_driving))
        :stop(_) => Notice.not_driving
      }
  }

  claim if (old self).robot_of(driver) is some(name) and (old self).requests_for(name).size < 256 {
    @requests_for(name) == (old self).requests_for(name) + [request]
      and identical(@drivers, old @drivers)
  }

  claim if (old self).robot_of(driver) is some(name) and (old self).requests_for(name).size >= 256 {
    @robot_of(driver) is none
  }

  name = @drivers.at(driver).robot else return @tell(edit tx, driver, match request {
    :drive(command) => :ordered(:refuse(command, :not_driving))
    :stop(_) => :not_driving
  })

  now = @now()
  edit controls = @robots.at_to_edit(name).robot
  if controls.backlog() >= max_backlog { return @make_idle(edit tx, driver, :backlog) }
  controls.submit(driver, request, now)
  tx.wake_all(robot_key(name))
}

pub fn Relay.has_driver_output(self, name: Str, connection_id: ConnectionId) -> Bool {
  if @is_replaced(:driver, name, connection_id) { return false }
  row = @drivers.at(name)
  not row.notices.is_empty() or row.sighting is not none
}

pub fn Relay.is_driver_behind(self, name: Str, connection_id: ConnectionId) -> Bool {
  not @is_replaced(:driver, name, connection_id) and @drivers.at(name).notices.size >= max_notices
}

pub fn Relay.take_driver_output(
  edit self,
  edit tx: Tx,
  name: Str,
  connection_id: ConnectionId,
) -> DriverOutput {
  claim if (old self).is_replaced(:driver, name, connection_id) {
    result.sighting is none and result.notices.is_empty() and identical(self, old self)
  } else {
    result.sighting == (old self).sighting_for(name)
      and @sighting_for(name) is none
      and result.notices == (old self).notices_for(name)
      and @notices_for(name).is_empty()
  }

  now = @now()
  if @is_replaced(:driver, name, connection_id) {
    return DriverOutput { notices: [], sighting: none, now }
  }

  if @is_driver_behind(name, connection_id) { tx.wake_all(driver_key(name)) }
  edit row = @drivers.at_to_edit(name)
  DriverOutput { notices: replace(edit row.notices, []), sighting: row.sighting.take(), now }
}

fn Relay.tell(edit self, edit tx: Tx, driver: Str, take notice: Notice) {
  claim every other: Text {
    other == driver or identical(@drivers.get(other), (old @drivers).get(other))
  }

  @drivers.at_to_edit(driver).notices.push(notice)
  tx.wake_all(driver_key(driver))
}

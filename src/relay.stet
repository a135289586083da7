// The state that all connections share: who is here, who is paired with whom, and what each of them
// has yet to be told.
import shared_state { KeyQueue, SharedState, Table, Tx, Visitor }
import tasks
import ./motion { Drivetrain, Speed }
import ./robot { Order, Request, Robot }
import ./track { Frame, Time, Track, View }

const max_backlog = 256  // requests that a robot's connection has yet to take
const robot_news = tasks.Notify.new()
const driver_news = tasks.Notify.new()

pub shared port Shared = SharedState<Relay>

pub type DriverMessage = ready | release | done | ping | request(Request)

// Why a driver no longer has a robot.
pub type IdleReason = released | done | robot_left | backlog

pub type Notice =
  | waiting
  | paired(robot: Text, drivetrain: Drivetrain)
  | idle(IdleReason)
  | ordered(Order)
  | not_driving
  | already_driving
  | pong

pub data Sighting { view: View, sensor_data: Frozen<Text> }

data DriverRow {
  robot: Text? = none,
  notices: List<Notice> = [],
  sighting: Sighting? = none,  // Only the newest is kept, so a slow driver skips frames.
}

pub data DriverOutput { notices: List<Notice>, sighting: Sighting?, now: Time }

data RobotRow {
  robot: Robot,
  beat: Int = -1,  // the beat at which it was last sent a tick
  last_tick: Time = 0,
  is_cleared: Bool = false,  // Its driver has finished, so it's no longer stuck.
}

// What to send to a robot, at once.
pub data RobotOutput { orders: List<Order> = [], tick: Time? = none, is_cleared: Bool }

// Each name comes from a token and has one connection at most, which bounds the tables.
pub type Relay {
  approach_speed: Speed,
  started: MonotonicTime,
  beat: Int = 0,
  frame_count: Size = 0,  // All robots share it, so one's frame can't be taken for another's.
  robots: Table<Text, RobotRow> = Table(),
  drivers: Table<Text, DriverRow> = Table(),
  waiting_robots: KeyQueue<Text> = KeyQueue(),
  waiting_drivers: KeyQueue<Text> = KeyQueue(),
}

fn Relay.visit_tables(edit self, edit visitor: Visitor) {
  @robots.visit(edit visitor)
  @drivers.visit(edit visitor)
  @waiting_robots.visit(edit visitor)
  @waiting_drivers.visit(edit visitor)
}

pub fn new(approach_speed: Speed) -> SharedState<Relay> {
  shared_state.new(Relay { approach_speed, started: Clock.monotonic() }, Relay.visit_tables)
}

fn Relay.now(self) -> Time { (Clock.monotonic() - @started).ms() }

// What each connection waits on.
pub fn robot_key(name: Str) -> tasks.Notify { robot_news.derive_from_text(name) }

pub fn driver_key(name: Str) -> tasks.Notify { driver_news.derive_from_text(name) }

// Makes a tick due for every robot. Sending it also checks that robot for silence.
pub fn Relay.start_beat(edit self, edit tx: Tx) {
  @beat += 1
  for name in @robots.keys() { tx.wake_all(robot_key(name)) }
}

// Returns false if that robot is already connected.
pub fn Relay.add_robot(edit self, edit tx: Tx, name: Str, drivetrain: Drivetrain) -> Bool {
  if @robots.has(name) { return false }
  @robots.put(name, RobotRow { robot: Robot(Track(drivetrain, @approach_speed)) })
  @waiting_robots.push_back(name)
  @pair_waiting(edit tx)
  true
}

pub fn Relay.remove_robot(edit self, edit tx: Tx, name: Str) {
  if @robots.at(name).robot.driver() is some(driver) { @make_idle(edit tx, driver, :robot_left) }
  @waiting_robots.remove(name)
  @robots.remove(name)
}

// Returns false if the frame can't be true.
pub fn Relay.report(
  edit self,
  edit tx: Tx,
  name: Str,
  frame: Frame,
  sensor_data: Frozen<Text>,
) -> Bool {
  now = @now()
  @frame_count += 1
  view = View { number: @frame_count, frame }
  edit row = @robots.at_to_edit(name)
  if frame.taken_at > row.last_tick or not row.robot.report(view, now) { return false }

  if row.robot.driver() is some(driver) {
    @drivers.at_to_edit(driver).sighting = Sighting { view, sensor_data }
    tx.wake_all(driver_key(driver))
  }

  true
}

pub fn Relay.has_robot_output(self, name: Str) -> Bool {
  row = @robots.at(name)
  row.beat != @beat or row.robot.has_order()
}

pub fn Relay.take_robot_output(edit self, edit tx: Tx, name: Str) -> RobotOutput {
  now = @now()
  edit row = @robots.at_to_edit(name)
  var output = RobotOutput { is_cleared: row.is_cleared }
  while row.robot.next_order(now) is some(order) { output.orders.push(order) }
  if row.beat != @beat {
    row.beat = @beat
    row.last_tick = now
    output.tick = now
  }

  if row.robot.driver() is some(driver) {
    for order in output.orders { @tell(edit tx, driver, :ordered(order)) }
  }

  output
}

// Returns false if that driver is already connected.
pub fn Relay.add_driver(edit self, name: Str) -> Bool {
  if @drivers.has(name) { return false }
  @drivers.put(name, DriverRow {})
  true
}

pub fn Relay.remove_driver(edit self, edit tx: Tx, name: Str) {
  @make_idle(edit tx, name, :released)
  @drivers.remove(name)
}

pub fn Relay.hear_driver(edit self, edit tx: Tx, name: Str, message: DriverMessage) {
  is_driving = @drivers.at(name).robot is not none
  match message {
    :ready if is_driving => @tell(edit tx, name, :already_driving)
    :ready => {
      if not @waiting_drivers.has(name) { @waiting_drivers.push_back(name) }
      @tell(edit tx, name, :waiting)
      @pair_waiting(edit tx)
    }
    :release => @make_idle(edit tx, name, :released)
    :done if is_driving => @make_idle(edit tx, name, :done)
    :done => @tell(edit tx, name, :not_driving)
    :ping => @tell(edit tx, name, :pong)
    :request(request) => @submit(edit tx, name, request)
  }
}

fn Relay.submit(edit self, edit tx: Tx, driver: Str, request: Request) {
  name = @drivers.at(driver).robot else return @tell(edit tx, driver, match request {
    :drive(command) => :ordered(:refuse(command, :not_driving))
    :stop => :not_driving
  })

  now = @now()
  edit controls = @robots.at_to_edit(name).robot
  if controls.backlog() >= max_backlog { return @make_idle(edit tx, driver, :backlog) }
  controls.submit(driver, request, now)
  tx.wake_all(robot_key(name))
}

pub fn Relay.has_driver_output(self, name: Str) -> Bool {
  row = @drivers.at(name)
  not row.notices.is_empty() or row.sighting is not none
}

pub fn Relay.take_driver_output(edit self, name: Str) -> DriverOutput {
  now = @now()
  edit row = @drivers.at_to_edit(name)
  DriverOutput { notices: replace(edit row.notices, []), sighting: row.sighting.take(), now }
}

fn Relay.tell(edit self, edit tx: Tx, driver: Str, take notice: Notice) {
  @drivers.at_to_edit(driver).notices.push(notice)
  tx.wake_all(driver_key(driver))
}

// Gives the robot that has waited longest to the driver who has.
fn Relay.pair_waiting(edit self, edit tx: Tx) {
  while @waiting_robots.first() is some(name) and @waiting_drivers.pop_front() is some(driver) {
    now = @now()
    @waiting_robots.remove(name)
    @robots.at_to_edit(name).robot.pair(driver, now)
    @drivers.at_to_edit(driver).robot = name
    @tell(edit tx, driver, :paired(name, @robots.at(name).robot.track.drivetrain))
    tx.wake_all(robot_key(name))
    tx.log_after_commit("{driver} is driving {name}")
  }
}

// Takes a driver out of line, or away from their robot. If that's still stuck, it waits again.
fn Relay.make_idle(edit self, edit tx: Tx, driver: Str, why: IdleReason) {
  @waiting_drivers.remove(driver)
  @tell(edit tx, driver, :idle(why))
  @drivers.at_to_edit(driver).sighting = none
  name = @drivers.at_to_edit(driver).robot.take() else return
  @robots.at_to_edit(name).robot.unpair()
  tx.wake_all(robot_key(name))
  tx.log_after_commit("{driver} is no longer driving {name}: {why}")
  match why {
    :released | :backlog => {
      @waiting_robots.push_back(name)
      @pair_waiting(edit tx)
    }
    :done => @robots.at_to_edit(name).is_cleared = true
    :robot_left => {}
  }
}

// The state that all connections share.
import shared_state { SharedState, Table, Tx, Visitor }
import tasks
import ./motion { Drivetrain, Speed }
import ./robot { Order, Robot }
import ./track { Frame, Time, Track, View }

const robot_news = tasks.Notify.new()

pub shared port Shared = SharedState<Relay>

data RobotRow {
  robot: Robot,
  beat: Int = -1,  // the beat at which it was last sent a tick
  last_tick: Time = 0,
}

// What to send to a robot, at once.
pub data RobotOutput { orders: List<Order> = [], tick: Time? = none }

// Each name comes from a token and has one connection at most, which bounds the tables.
pub type Relay {
  approach_speed: Speed,
  started: MonotonicTime,
  beat: Int = 0,
  frame_count: Size = 0,  // All robots share it, so one's frame can't be taken for another's.
  robots: Table<Text, RobotRow> = Table(),
}

fn Relay.visit_tables(edit self, edit visitor: Visitor) { @robots.visit(edit visitor) }

pub fn new(approach_speed: Speed) -> SharedState<Relay> {
  shared_state.new(Relay { approach_speed, started: Clock.monotonic() }, Relay.visit_tables)
}

fn Relay.now(self) -> Time { (Clock.monotonic() - @started).ms() }

// What a robot's connection waits on.
pub fn robot_key(name: Str) -> tasks.Notify { robot_news.derive_from_text(name) }

// Makes a tick due for every robot. Sending it also checks that robot for silence.
pub fn Relay.start_beat(edit self, edit tx: Tx) {
  @beat += 1
  for name in @robots.keys() { tx.wake_all(robot_key(name)) }
}

// Returns false if that robot is already connected.
pub fn Relay.add_robot(edit self, name: Str, drivetrain: Drivetrain) -> Bool {
  if @robots.has(name) { return false }
  @robots.put(name, RobotRow { robot: Robot(Track(drivetrain, @approach_speed)) })
  true
}

pub fn Relay.remove_robot(edit self, name: Str) { @robots.remove(name) }

// Returns false if the frame can't be true.
pub fn Relay.report(edit self, name: Str, frame: Frame) -> Bool {
  now = @now()
  @frame_count += 1
  view = View { number: @frame_count, frame }
  edit row = @robots.at_to_edit(name)
  frame.taken_at <= row.last_tick and row.robot.report(view, now)
}

pub fn Relay.has_robot_output(self, name: Str) -> Bool {
  row = @robots.at(name)
  row.beat != @beat or row.robot.has_order()
}

pub fn Relay.take_robot_output(edit self, name: Str) -> RobotOutput {
  now = @now()
  var output = RobotOutput {}
  edit row = @robots.at_to_edit(name)
  while row.robot.next_order(now) is some(order) { output.orders.push(order) }
  if row.beat != @beat {
    row.beat = @beat
    row.last_tick = now
    output.tick = now
  }

  output
}

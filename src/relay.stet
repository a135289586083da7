// The state that all connections share: who is here, who is paired with whom, and what each of them
// has yet to be told. This file has the state and what must always hold of it. The parts in relay/
// change it.
part relay/connections, relay/drivers, relay/pairing, relay/robots, relay/specs, relay/supervisors

import shared_state { KeyQueue, SharedState, Table, Tx, Visitor }
import tasks
import ./holds { Hold, Holds, Scope }
import ./motion { Drivetrain, Speed }
import ./robot { Order, Request, Robot }
import ./track { ConnectionId, Frame, Move, Time, Track, View }

const robot_news = tasks.Notify.new()
const driver_news = tasks.Notify.new()
const supervisor_news = tasks.Notify.new()

pub shared port Shared = SharedState<Relay>

data DriverRow {
  connection_id: ConnectionId,  // the one that they're heard on
  robot: Text? = none,
  notices: List<Notice> = [],
  sighting: Sighting? = none,  // Only the newest is kept, so a slow driver skips frames.
}

data RobotRow {
  robot: Robot,
  signed_in_at: MonotonicTime,
  beat: Int = -1,  // the last beat at which its output was taken
  last_tick: Int = -1,
  needs_driver: Bool = true,  // until its driver says `done`, or it starts to leave
}

data SupervisorRow { connection_id: ConnectionId }  // as for a driver

// Each name comes from a token and has one row at most, which bounds the tables.
pub type Relay {
  approach_speed: Speed,
  robot_names: Frozen<Set<Text>>,  // all that have a token
  started: MonotonicTime,
  beat: Int = 0,
  frame_count: Size = 0,  // All robots share it, so one's frame can't be taken for another's.
  // Drivers' and supervisors' connections are numbered as they open, whenever they sign in.
  connection_count: Size = 0,
  robots: Table<Text, RobotRow> = Table(),
  drivers: Table<Text, DriverRow> = Table(),
  supervisors: Table<Text, SupervisorRow> = Table(),
  waiting_robots: KeyQueue<Text> = KeyQueue(),
  waiting_drivers: KeyQueue<Text> = KeyQueue(),
  holds: Holds = Holds(),
}
  // Robots and drivers agree about who has whom. So no robot has two drivers, no driver has two
  // robots, and neither has a partner who has left.
  claim every name: Text {
    if @driver_of(name) is some(driver) { @robot_of(driver) == name }
  }
  claim every driver: Text {
    if @robot_of(driver) is some(name) { @driver_of(name) == driver }
  }

  // The robots in line are exactly those that are here, still stuck, and without a driver.
  claim every name: Text {
    @waiting_robots.has(name) == (@is_stuck(name) and @driver_of(name) is none)
  }
  claim every name: Text {
    if @driver_of(name) is not none { @is_stuck(name) }
  }

  // A driver in line is here, and has no robot.
  claim every driver: Text {
    if @waiting_drivers.has(driver) { @drivers.has(driver) and @robot_of(driver) is none }
  }

  // The frame that's waiting for a driver is the latest from the robot that they have now.
  claim every driver: Text {
    if @sighting_for(driver) is some(sighting) {
      @robot_of(driver) is some(name) and @latest_view(name) == sighting.view
    }
  }

  // A driver's next connection gets a higher number, and only signing in changes which is heard.
  claim every driver: Text {
    if @drivers.get(driver) is some(row) { row.connection_id <= @connection_count }
  }
  claim every method except [add_driver] {
    every driver: Text {
      if @drivers.has(driver) {
        @driver_connection(driver) == (old self).driver_connection(driver)
      }
    }
  }

  // The same goes for a supervisor's.
  claim every name: Text {
    if @supervisors.get(name) is some(row) { row.connection_id <= @connection_count }
  }
  claim every method except [add_supervisor, remove_supervisor] {
    @keeps_supervisors(old self, none)
  }
  claim every method except [accept] { @connection_count == old @connection_count }

  // A robot's controls know which connection is their driver's newest.
  claim every name: Text {
    if @robots.get(name) is some(row) and row.robot.pairing is some(pairing) {
      @driver_connection(pairing.driver) == row.robot.connection_id()
    }
  }

  // A robot's next frame gets a higher number than any that it has sent.
  claim every name: Text {
    if @robots.get(name) is some(row) { row.robot.track.last_number() <= @frame_count }
  }

  // Every robot is held to the site's approach speed.
  claim every name: Text {
    if @robots.get(name) is some(row) { row.robot.track.approach_speed == @approach_speed }
  }
  claim every method { @approach_speed == old @approach_speed }

  // A robot's controls are held just while a hold covers it, and only a supervisor changes a hold.
  claim every name: Text {
    if @robots.get(name) is some(row) { row.robot.is_held == @holds.cover(name) }
  }
  claim every method except [hear_supervisor, set_hold, visit_tables] {
    identical(@holds, old @holds)
  }

  // While a robot is here, it keeps its drivetrain, and no change of driver wipes out its moves.
  claim every method except [remove_robot] { @keeps_tracks(old self) }

fn Relay.visit_tables(edit self, edit visitor: Visitor) {
  claim every supervisor: Text {
    every scope: Scope {
      @holds.has(supervisor, scope) == (old @holds).has(supervisor, scope)
    }
  }

  @robots.visit(edit visitor)
  @drivers.visit(edit visitor)
  @supervisors.visit(edit visitor)
  @waiting_robots.visit(edit visitor)
  @waiting_drivers.visit(edit visitor)
  @holds.visit(edit visitor)
}

pub fn new(approach_speed: Speed, robot_names: [Text]) -> SharedState<Relay> {
  relay = Relay {
    approach_speed,
    robot_names: Frozen.of(Set.of(robot_names)),
    started: Clock.monotonic(),
  }

  shared_state.new(relay, Relay.visit_tables)
}

fn Relay.now(self) -> Time { (Clock.monotonic() - @started).ms() }

// What each connection waits on.
pub fn robot_key(name: Str) -> tasks.Notify { robot_news.derive_from_text(name) }

pub fn driver_key(name: Str) -> tasks.Notify { driver_news.derive_from_text(name) }

pub fn supervisor_key(name: Str) -> tasks.Notify { supervisor_news.derive_from_text(name) }

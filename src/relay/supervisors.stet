// What supervisors can see of the relay, and do to it.
part of relay

pub type SupervisorMessage =
  | ping
  | list
  | hold(Scope)
  | resume(Scope)
  | assign(robot: Text, driver: Text)

pub type Reply =
  | pong
  | ok
  | listing(Listing)
  | unknown_robot
  | not_holding
  | not_stuck
  | no_driver
  | already_driving

// Each group is sorted by its names.
pub data Listing { robots: List<ListedRobot>, drivers: List<ListedDriver>, holds: List<Hold> }

pub data ListedRobot { name: Text, seconds: Int, status: RobotStatus }

pub type RobotStatus = waiting(place: Int) | driven(driver: Text)

pub data ListedDriver { name: Text, status: DriverStatus }

pub type DriverStatus = idle | waiting(place: Int) | driving(robot: Text)

// The connection takes the place of any that the supervisor had. Returns false if they're connected
// on a later one.
pub fn Relay.add_supervisor(
  edit self,
  edit tx: Tx,
  name: Str,
  connection_id: ConnectionId,
) -> Bool {
  require connection_id <= @connection_count
  claim result
    == not ((old self).supervisor_connection(name) is some(former) and former >= connection_id)
  claim if result {
    @supervisor_connection(name) == connection_id
  } else {
    identical(self, old self)
  }

  claim @keeps_supervisors(old self, name)
  claim identical(self, Relay { ..old self, supervisors: @supervisors })

  if not @admit(edit tx, :supervisor, name, connection_id) { return false }
  @supervisors.put(name, SupervisorRow { connection_id })
  tx.wake_all(supervisor_key(name))
  true
}

pub fn Relay.remove_supervisor(edit self, name: Str, connection_id: ConnectionId) {
  claim if (old self).is_replaced(:supervisor, name, connection_id) {
    identical(self, old self)
  } else {
    not @supervisors.has(name) and @keeps_supervisors(old self, name)
  }

  if not @is_replaced(:supervisor, name, connection_id) { @supervisors.remove(name) }
}

// Returns none if the connection has been replaced.
pub fn Relay.hear_supervisor(
  edit self,
  edit tx: Tx,
  name: Str,
  connection_id: ConnectionId,
  message: SupervisorMessage,
) -> Reply? {
  // Only their newest connection is answered, and only `ok` comes with a change.
  claim (result is none) == (old self).is_replaced(:supervisor, name, connection_id)
  claim result is some(:ok) or identical(self, old self)

  // A supervisor places or lifts just the hold that they name, and it's their own.
  claim if result is some(reply) {
    match message {
      :hold(scope) => if scope is :robot(robot) and not @robot_names.has(robot) {
        reply is :unknown_robot
      } else {
        reply is :ok and @holds.has(name, scope) and @holds.differ_only_in(old @holds, name, scope)
      }
      :resume(scope) => if (old @holds).has(name, scope) {
        reply is :ok
          and not @holds.has(name, scope)
          and @holds.differ_only_in(old @holds, name, scope)
      } else {
        reply is :not_holding
      }
      :ping | :list | :assign(_, _) => identical(@holds, old @holds)
    }
  }

  // An assignment gets the first error that applies. Or else that driver has the robot, whose next
  // order is a stop.
  claim if result is some(reply) and message is :assign(robot, driver) {
    if not (old self).is_stuck(robot) {
      reply is :not_stuck
    } else if not (old @drivers).has(driver) {
      reply is :no_driver
    } else if (old self).robot_of(driver) is not none {
      reply is :already_driving
    } else {
      reply is :ok and @is_newly_paired(robot, driver)
    }
  }

  if @is_replaced(:supervisor, name, connection_id) { return none }
  match message {
    :ping => return :pong
    :list => return :listing(Listing {
      robots: @list_robots(),
      drivers: @list_drivers(),
      holds: @holds.list(),
    })
    :hold(scope) => {
      if scope is :robot(robot) and not @robot_names.has(robot) { return :unknown_robot }
      tx.log_after_commit("{name} placed a hold on {scope}")
      @set_hold(edit tx, name, scope, is_placed: true)
    }
    :resume(scope) => {
      if not @holds.has(name, scope) { return :not_holding }
      tx.log_after_commit("{name} resumed {scope}")
      @set_hold(edit tx, name, scope, is_placed: false)
    }
    :assign(robot, driver) => {
      if @assignment_error(robot, driver) is some(error) { return error }
      tx.log_after_commit("{name} assigned {robot} to {driver}")
      @assign(edit tx, robot, driver)
    }
  }

  :ok
}

// Each name's place in a line, counting from 1.
fn places_in(line: KeyQueue<Text>) -> Map<Text, Int> {
  var places = Map<Text, Int>()
  for index, name in line.keys() { places[name] = index + 1 }
  places
}

fn Relay.list_robots(self) -> List<ListedRobot> {
  now = Clock.monotonic()
  places = places_in(@waiting_robots)
  @robots.keys_where((_, row) => row.needs_driver).sorted().map(name => {
    row = @robots.at(name)
    status: RobotStatus = match row.robot.driver() {
      some(driver) => :driven(driver)
      none => :waiting(places.get(name) else panic("a stuck robot with no driver is in line"))
    }

    ListedRobot { name, seconds: (now - row.signed_in_at).seconds(), status }
  })
}

fn Relay.list_drivers(self) -> List<ListedDriver> {
  places = places_in(@waiting_drivers)
  @drivers.keys().sorted().map(name => {
    status: DriverStatus = match (@drivers.at(name).robot, places.get(name)) {
      (some(robot), _) => :driving(robot)
      (none, some(place)) => :waiting(place)
      (none, none) => :idle
    }

    ListedDriver { name, status }
  })
}

fn Relay.set_hold(edit self, edit tx: Tx, supervisor: Str, scope: Scope, is_placed: Bool) {
  claim @holds.has(supervisor, scope) == is_placed
  claim @holds.differ_only_in(old @holds, supervisor, scope)

  // A robot that becomes held has a stop due.
  claim every name: Text {
    if @holds.cover(name) and not (old @holds).cover(name) and @robots.get(name) is some(row) {
      row.robot.is_stopping_for(:held)
    }
  }

  // When a robot's last hold is lifted, its driver can use none of its frames so far.
  claim every name: Text {
    if (old @holds).cover(name)
        and not @holds.cover(name)
        and (old self).driver_of(name) is not none {
      @robots.get(name) is some(row) and row.robot.has_no_usable_frame()
    }
  }

  now = @now()
  names = names_in(scope, @robots)
  @holds.set(supervisor, scope, is_placed)
  prove every name: Text {
    if @robots.has(name) and not names.has(name) { @holds.cover(name) == (old @holds).cover(name) }
  }

  for name in apply_holds(edit @robots, names, @holds, now) {
    tx.wake_all(robot_key(name))
    robot = @robots.at(name).robot
    if robot.driver() is some(driver) {
      @tell(edit tx, driver, if robot.is_held { :held } else { :resumed })
    }
  }

  @pair_waiting(edit tx)
}

fn names_in(scope: Scope, robots: Table<Text, RobotRow>) -> List<Text> {
  claim match scope {
    :floor => every name: Text {
      if robots.has(name) { result.has(name) }
    }
    :robot(name) => result.has(name)
  }

  match scope {
    :floor => robots.keys()
    :robot(name) => [name]
  }
}

// Whether a robot's row was held or resumed to match `is_covered`, and is otherwise as it was.
spec fn RobotRow.follows(self, before: RobotRow, is_covered: Bool) -> Bool {
  @robot.is_held == is_covered
    and @needs_driver == before.needs_driver
    and @robot.driver() == before.robot.driver()
    and @robot.connection_id() == before.robot.connection_id()
    and identical(@robot.track, before.robot.track)
    and (if is_covered and not before.robot.is_held { @robot.is_stopping_for(:held) })
    and (if before.robot.is_held and not is_covered { @robot.has_no_usable_frame() })
}

// Whether the same robots are here, each of `names` follows the holds, and the rest are unchanged.
spec fn have_followed(
  robots: Table<Text, RobotRow>,
  before: Table<Text, RobotRow>,
  names: [Text],
  holds: Holds,
) -> Bool {
  every name: Text {
    if names.has(name) and before.get(name) is some(was) {
      robots.get(name) is some(row) and row.follows(was, holds.cover(name))
    } else {
      identical(robots.get(name), before.get(name))
    }
  }
}

// Holds or resumes each of those robots that's here, as the holds now require. Returns the ones
// that changed.
fn apply_holds(
  edit robots: Table<Text, RobotRow>,
  names: [Text],
  holds: Holds,
  now: Time,
) -> List<Text> {
  claim have_followed(robots, old robots, names, holds)

  var changed = List<Text>()
  for at, name in names {
    invariant have_followed(robots, old robots, names[..at], holds)

    is_covered = holds.cover(name)
    if robots.get(name) is some(row) and row.robot.is_held != is_covered {
      edit robot = robots.at_to_edit(name).robot
      if is_covered { robot.hold(now) } else { robot.resume() }
      changed.push(name)
    }
  }

  changed
}

fn Relay.assignment_error(self, robot: Str, driver: Str) -> Reply? {
  if not (@robots.get(robot) is some(row) and row.needs_driver) { return :not_stuck }
  assignee = @drivers.get(driver) else return :no_driver
  if assignee.robot is not none { :already_driving } else { none }
}

fn Relay.assign(edit self, edit tx: Tx, name: Str, driver: Str) {
  proved require @is_stuck(name) and @drivers.has(driver) and @robot_of(driver) is none
  claim @is_newly_paired(name, driver)

  // No other pairing is touched.
  claim @leaves_driven_robots_alone(old self, (old self).driver_of(name))

  // This isn't `make_idle`, which would offer the robot to the first driver in line.
  if @robots.at(name).robot.driver() is some(former) {
    @tell(edit tx, former, :idle(:reassigned))
    @unpair(edit tx, name, former, :reassigned)
  }

  @pair(edit tx, name, driver)
}

// The drivers' side of the relay: their coming and going, what they say, and what they're told.
part of relay

const max_backlog = 256  // requests that a robot's connection has yet to take
const max_notices = 256  // No more is read from a driver while this many are waiting for them.

pub type DriverMessage = ready | release | done(robot: Text?) | ping | request(Request)

pub type Notice =
  | waiting
  | paired(robot: Text, drivetrain: Drivetrain)
  | idle(IdleReason)
  | ordered(Order)
  | held
  | resumed
  | cant_clear
  | not_driving
  | already_driving
  | pong

pub data Sighting { view: View, sensor_data: Frozen<Text> }

pub data DriverOutput { notices: List<Notice>, sighting: Sighting?, now: Time }

// The connection takes the place of any that the driver had. Returns false if they're connected on
// a later one.
pub fn Relay.add_driver(edit self, edit tx: Tx, name: Str, connection_id: ConnectionId) -> Bool {
  require connection_id <= @connection_count
  claim result
    == not ((old self).driver_connection(name) is some(former) and former >= connection_id)
  claim if result { @driver_connection(name) == connection_id } else { identical(self, old self) }

  // They keep their robot or their place. Their robot only notes the new connection, and no other
  // robot or driver is touched.
  claim @robot_of(name) == (old self).robot_of(name)
  claim identical(self, Relay { ..old self, robots: @robots, drivers: @drivers })
  claim every robot: Text {
    if result and @robot_of(name) == robot and (old @robots).get(robot) is some(was) {
      @robots.get(robot) is some(row)
        and identical(row, RobotRow { ..was, robot: row.robot })
        and row.robot.is_reconnected(was.robot, connection_id)
    } else {
      identical(@robots.get(robot), (old @robots).get(robot))
    }
  }

  claim every other: Text {
    other == name or identical(@drivers.get(other), (old @drivers).get(other))
  }

  // They're told where they stand, and nothing that was waiting for the old connection.
  claim if result { @sighting_for(name) is none }
  claim not result
    or if @robot_of(name) is some(robot) {
      @drivetrain_of(robot) is some(drivetrain)
        and if @holds.cover(robot) {
          @notices_for(name) == [Notice.paired(robot, drivetrain), Notice.held]
        } else {
          @notices_for(name) == [Notice.paired(robot, drivetrain)]
        }
    } else if @waiting_drivers.has(name) {
      @notices_for(name) == [Notice.waiting]
    } else {
      @notices_for(name).is_empty()
    }

  if not @admit(edit tx, :driver, name, connection_id) { return false }

  robot = @drivers.get(name)?.robot
  notices: List<Notice> = if robot is some(kept) {
    paired = Notice.paired(kept, @robots.at(kept).robot.track.drivetrain)
    if @holds.cover(kept) { [paired, :held] } else { [paired] }
  } else if @waiting_drivers.has(name) {
    [:waiting]
  } else {
    []
  }

  if robot is some(kept) { @robots.at_to_edit(kept).robot.reconnect(connection_id) }
  @drivers.put(name, DriverRow { connection_id, robot, notices })
  tx.wake_all(driver_key(name))
  true
}

pub fn Relay.remove_driver(edit self, edit tx: Tx, name: Str, connection_id: ConnectionId) {
  claim if (old self).is_replaced(:driver, name, connection_id) {
    identical(self, old self)
  } else {
    not @drivers.has(name) and @leaves_driven_robots_alone(old self, name)
  }

  if @is_replaced(:driver, name, connection_id) { return }
  @make_idle(edit tx, name, :released)
  @drivers.remove(name)
}

pub fn Relay.hear_driver(
  edit self,
  edit tx: Tx,
  name: Str,
  connection_id: ConnectionId,
  message: DriverMessage,
) {
  proved require if message is :request(request) { request.connection_id() == connection_id }

  // Nothing that a driver says touches a robot that another driver has.
  claim @leaves_driven_robots_alone(old self, name)

  // Nor does it clear a robot that's held.
  claim every robot: Text {
    if @holds.cover(robot) { @is_stuck(robot) == (old self).is_stuck(robot) }
  }

  // Only `done` clears a robot, and never any but the one that it names.
  claim @keeps_who_is_stuck(
    old self,
    if message is :done(named) { named else (old self).robot_of(name) } else { none },
  )

  // What they say on their newest connection is acted on, and an older one changes nothing.
  claim match message {
    _ if (old self).is_replaced(:driver, name, connection_id) => identical(self, old self)
    :ready => @waiting_drivers.has(name) or @robot_of(name) is not none
    :release => @robot_of(name) is none
    :done(named) => @has_answered_done(old self, name, named)
    :request(request) => if (old self).robot_of(name) is some(robot) {
      @requests_for(robot) == (old self).requests_for(robot) + [request]
        or ((old self).requests_for(robot).size >= 256 and @robot_of(name) is none)
    }
    :ping => identical(@robots, old @robots)
  }

  if @is_replaced(:driver, name, connection_id) { return }
  match message {
    :ready if @drivers.at(name).robot is not none => @tell(edit tx, name, :already_driving)
    :ready => {
      if not @waiting_drivers.has(name) { @waiting_drivers.push_back(name) }
      @tell(edit tx, name, :waiting)
      @pair_waiting(edit tx)
    }
    :release => @make_idle(edit tx, name, :released)
    :done(named) => @hear_done(edit tx, name, named)
    :ping => @tell(edit tx, name, :pong)
    :request(request) => @submit(edit tx, name, request)
  }
}

// `named` is the robot that the driver named, if they named one.
fn Relay.hear_done(edit self, edit tx: Tx, driver: Str, named: Text?) {
  claim @has_answered_done(old self, driver, named)

  robot = @drivers.at(driver).robot else return @tell(edit tx, driver, :not_driving)
  if named is some(meant) and meant != robot { return @tell(edit tx, driver, :not_driving) }
  if @holds.cover(robot) { return @tell(edit tx, driver, :cant_clear) }
  @make_idle(edit tx, driver, :done)
}

fn Relay.submit(edit self, edit tx: Tx, driver: Str, request: Request) {
  proved require @driver_connection(driver) == request.connection_id()
  claim @leaves_driven_robots_alone(old self, driver) and @keeps_who_is_stuck(old self, none)

  // A request is refused as `not_driving` just when that's so. Or else it goes to the driver's own
  // robot, unless too many are waiting there.
  claim if (old self).robot_of(driver) is none {
    identical(@robots, old @robots)
      and @notices_for(driver).last() == match request {
        :drive(command) => Notice.ordered(:refuse(command, :not_driving))
        :stop(_) => Notice.not_driving
      }
  }

  claim if (old self).robot_of(driver) is some(name) and (old self).requests_for(name).size < 256 {
    @requests_for(name) == (old self).requests_for(name) + [request]
      and identical(@drivers, old @drivers)
  }

  claim if (old self).robot_of(driver) is some(name) and (old self).requests_for(name).size >= 256 {
    @robot_of(driver) is none
  }

  name = @drivers.at(driver).robot else return @tell(edit tx, driver, match request {
    :drive(command) => :ordered(:refuse(command, :not_driving))
    :stop(_) => :not_driving
  })

  now = @now()
  edit controls = @robots.at_to_edit(name).robot
  if controls.backlog() >= max_backlog { return @make_idle(edit tx, driver, :backlog) }
  controls.submit(driver, request, now)
  tx.wake_all(robot_key(name))
}

pub fn Relay.has_driver_output(self, name: Str, connection_id: ConnectionId) -> Bool {
  if @is_replaced(:driver, name, connection_id) { return false }
  row = @drivers.at(name)
  not row.notices.is_empty() or row.sighting is not none
}

pub fn Relay.is_driver_behind(self, name: Str, connection_id: ConnectionId) -> Bool {
  not @is_replaced(:driver, name, connection_id) and @drivers.at(name).notices.size >= max_notices
}

pub fn Relay.take_driver_output(
  edit self,
  edit tx: Tx,
  name: Str,
  connection_id: ConnectionId,
) -> DriverOutput {
  claim if (old self).is_replaced(:driver, name, connection_id) {
    result.sighting is none and result.notices.is_empty() and identical(self, old self)
  } else {
    result.sighting == (old self).sighting_for(name)
      and @sighting_for(name) is none
      and result.notices == (old self).notices_for(name)
      and @notices_for(name).is_empty()
  }

  now = @now()
  if @is_replaced(:driver, name, connection_id) {
    return DriverOutput { notices: [], sighting: none, now }
  }

  if @is_driver_behind(name, connection_id) { tx.wake_all(driver_key(name)) }
  edit row = @drivers.at_to_edit(name)
  DriverOutput { notices: replace(edit row.notices, []), sighting: row.sighting.take(), now }
}

fn Relay.tell(edit self, edit tx: Tx, driver: Str, take notice: Notice) {
  claim every other: Text {
    other == driver or identical(@drivers.get(other), (old @drivers).get(other))
  }

  @drivers.at_to_edit(driver).notices.push(notice)
  tx.wake_all(driver_key(driver))
}

// The terms that the relay's claims are written in. None of this is built.
part of relay

spec fn Relay.driver_of(self, robot: Str) -> Text? {
  if @robots.get(robot) is some(row) and row.robot.pairing is some(pairing) {
    pairing.driver
  } else {
    none
  }
}

spec fn Relay.robot_of(self, driver: Str) -> Text? { @drivers.get(driver)?.robot }

spec fn Relay.driver_connection(self, driver: Str) -> ConnectionId? {
  @drivers.get(driver)?.connection_id
}

spec fn Relay.supervisor_connection(self, name: Str) -> ConnectionId? {
  @supervisors.get(name)?.connection_id
}

spec fn Relay.drivetrain_of(self, robot: Str) -> Drivetrain? {
  @robots.get(robot)?.robot.track.drivetrain
}

spec fn Relay.sighting_for(self, driver: Str) -> Sighting? { @drivers.get(driver)?.sighting }

spec fn Relay.notices_for(self, driver: Str) -> [Notice] {
  if @drivers.get(driver) is some(row) { row.notices } else { [] }
}

spec fn Relay.requests_for(self, robot: Str) -> [Request] {
  if @robots.get(robot) is some(row) { row.robot.requests() } else { [] }
}

spec fn Relay.latest_view(self, robot: Str) -> View? {
  if @robots.get(robot) is some(row) { row.robot.track.views.last() } else { none }
}

spec fn Relay.is_stuck(self, robot: Str) -> Bool {
  @robots.get(robot) is some(row) and row.needs_driver
}

// Whether that driver has the robot, a stop is due, and no earlier driver's request is waiting.
spec fn Relay.is_newly_paired(self, name: Str, driver: Str) -> Bool {
  @driver_of(name) == driver
    and @robots.get(name) is some(row)
    and row.robot.is_stopping_for(:new_driver)
    and row.robot.requests().is_empty()
}

// Whether a driver's `done` cleared their robot, or else was refused for the right reason.
spec fn Relay.has_answered_done(self, before: Relay, driver: Str, named: Text?) -> Bool {
  if before.robot_of(driver) is some(robot) and (named else robot) == robot {
    if @holds.cover(robot) {
      identical(@robots, before.robots) and @notices_for(driver).last() == Notice.cant_clear
    } else {
      @robot_of(driver) is none and not @is_stuck(robot)
    }
  } else {
    identical(self, Relay { ..before, drivers: @drivers })
      and @notices_for(driver).last() == Notice.not_driving
  }
}

// Whether every robot that had a driver in `before` is just as it was, apart from `driver`'s.
spec fn Relay.leaves_driven_robots_alone(self, before: Relay, driver: Text?) -> Bool {
  every name: Text {
    if before.driver_of(name) is not none and before.driver_of(name) != driver {
      identical(@robots.get(name), before.robots.get(name))
    }
  }
}

spec fn Relay.leaves_held_robots_alone(self, before: Relay) -> Bool {
  every name: Text {
    if before.holds.cover(name) { identical(@robots.get(name), before.robots.get(name)) }
  }
}

// Whether the same robots are stuck as in `before`, apart from `robot`.
spec fn Relay.keeps_who_is_stuck(self, before: Relay, robot: Text?) -> Bool {
  every name: Text { name == robot or @is_stuck(name) == before.is_stuck(name) }
}

// Whether the same robots are here as in `before`, and each has the same drivetrain.
spec fn Relay.keeps_drivetrains(self, before: Relay) -> Bool {
  every name: Text { @drivetrain_of(name) == before.drivetrain_of(name) }
}

spec fn Relay.keeps_tracks(self, before: Relay) -> Bool {
  every name: Text {
    if before.robots.get(name) is some(was) {
      @robots.get(name) is some(row)
        and row.robot.track.drivetrain == was.robot.track.drivetrain
        and was.robot.track.history.is_prefix_of(row.robot.track.history)
    }
  }
}

// Whether each driver who was in line in `before` is still there or has a robot, and every other is
// just as they were.
spec fn Relay.keeps_drivers(self, before: Relay) -> Bool {
  every driver: Text {
    if before.waiting_drivers.has(driver) {
      @waiting_drivers.has(driver) or @robot_of(driver) is not none
    } else {
      not @waiting_drivers.has(driver)
        and identical(@drivers.get(driver), before.drivers.get(driver))
    }
  }
}

// Whether each supervisor has the same connection as in `before`, apart from `supervisor`.
spec fn Relay.keeps_supervisors(self, before: Relay, supervisor: Text?) -> Bool {
  every name: Text {
    name == supervisor or @supervisor_connection(name) == before.supervisor_connection(name)
  }
}

// Giving robots to drivers, and taking them back.
part of relay

// Why a driver no longer has a robot.
pub type IdleReason = released | done | robot_left | backlog | reassigned

// The robot that has waited longest, of those that aren't held.
fn Relay.next_in_line(self) -> Text? {
  claim if result is some(name) { not @holds.cover(name) }
  claim if @waiting_robots.first() is some(front) and not @holds.cover(front) { result == front }
  claim if result is none and @waiting_robots.first() is not none {
    every name in @waiting_robots.keys() { @holds.cover(name) }
  }

  // The whole line is only listed if its front is held.
  first = try @waiting_robots.first()
  if not @holds.cover(first) { return first }
  @waiting_robots.keys().first_where(name => not @holds.cover(name))
}

// Gives the next robot in line to the driver who has waited longest.
fn Relay.pair_waiting(edit self, edit tx: Tx) {
  claim @next_in_line() is none or @waiting_drivers.first() is none
  claim @leaves_driven_robots_alone(old self, none)
  claim @keeps_drivers(old self)
  claim @keeps_who_is_stuck(old self, none) and @keeps_drivetrains(old self)
  claim @leaves_held_robots_alone(old self)

  while @waiting_drivers.first() is some(driver) and @next_in_line() is some(name) {
    // KeyQueue has no claim that says this, and the proofs need it.
    if not (@waiting_robots.has(name) and @waiting_drivers.has(driver)) {
      panic("a key that a queue gives is in that queue")
    }

    @pair(edit tx, name, driver)
  }
}

fn Relay.pair(edit self, edit tx: Tx, name: Str, driver: Str) {
  proved require @waiting_robots.has(name) and @drivers.has(driver) and @robot_of(driver) is none
  claim @is_newly_paired(name, driver)
  claim every other: Text {
    other == name or identical(@robots.get(other), (old @robots).get(other))
  }

  claim @leaves_driven_robots_alone(old self, none)
  claim if (old @waiting_drivers).has(driver) { @keeps_drivers(old self) }
  claim @keeps_who_is_stuck(old self, none) and @keeps_drivetrains(old self)

  now = @now()
  @waiting_robots.remove(name)
  prove every other: Text {
    @waiting_robots.has(other) == (other != name and (old @waiting_robots).has(other))
  }

  @waiting_drivers.remove(driver)
  prove every other: Text {
    @waiting_drivers.has(other) == (other != driver and (old @waiting_drivers).has(other))
  }

  @robots.at_to_edit(name).robot.pair(driver, @drivers.at(driver).connection_id, now)
  @drivers.at_to_edit(driver).robot = name
  prove every other: Text {
    other == driver or identical(@drivers.get(other), (old @drivers).get(other))
  }

  @tell(edit tx, driver, :paired(name, @robots.at(name).robot.track.drivetrain))
  if @holds.cover(name) { @tell(edit tx, driver, :held) }
  tx.wake_all(robot_key(name))
  tx.log_after_commit("{driver} is driving {name}")
}

// Takes a driver out of line, or away from their robot. If that's still stuck, it waits again.
fn Relay.make_idle(edit self, edit tx: Tx, driver: Str, why: IdleReason) {
  claim @robot_of(driver) is none and not @waiting_drivers.has(driver)
  claim if why is :done | :robot_left and (old self).robot_of(driver) is some(name) {
    not @is_stuck(name)
  }

  claim @leaves_driven_robots_alone(old self, driver)
  claim @keeps_who_is_stuck(
    old self,
    if why is :done | :robot_left { (old self).robot_of(driver) } else { none },
  )

  @waiting_drivers.remove(driver)
  @tell(edit tx, driver, :idle(why))
  name = @drivers.at(driver).robot else return
  @unpair(edit tx, name, driver, why)
  @pair_waiting(edit tx)
}

fn Relay.unpair(edit self, edit tx: Tx, name: Str, driver: Str, why: IdleReason) {
  proved require @robot_of(driver) == name
  claim @robot_of(driver) is none and not @waiting_drivers.has(driver)
  claim @driver_of(name) is none and @is_stuck(name) == (why is :released | :backlog | :reassigned)
  claim @leaves_driven_robots_alone(old self, driver) and @keeps_who_is_stuck(old self, name)

  prove @driver_of(name) == driver
  spec before = self
  @drivers.at_to_edit(driver).robot = none
  @drivers.at_to_edit(driver).sighting = none
  edit row = @robots.at_to_edit(name)
  row.robot.unpair()
  match why {
    :released | :backlog | :reassigned => @waiting_robots.push_back(name)
    :done | :robot_left => row.needs_driver = false
  }

  prove every other: Text {
    other == name or identical(@robots.get(other), before.robots.get(other))
  }

  prove every other: Text {
    other == driver or identical(@drivers.get(other), before.drivers.get(other))
  }

  tx.wake_all(robot_key(name))
  tx.log_after_commit("{driver} is no longer driving {name}: {why}")
}

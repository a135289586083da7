// The protocol's words as README.md gives them, for the claims in wire.stet. They're spelled out,
// so that a claim doesn't depend on how the code names its cases.
part of wire

// The words of a line, or none at all unless it's printable ASCII.
spec fn words_of(line: [u8]) -> List<List<u8>> {
  if every byte in line { 32 <= byte <= 126 } { line.word_list() } else { [] }
}

spec fn says(line: [u8], word: [u8]) -> Bool { words_of(line) is [only] and only == word }

spec fn is_number(word: [u8], low: Int, high: Int) -> Bool {
  word.size > 0 and (every byte in word { '0' <= byte <= '9' }) and low <= number_of(word) <= high
}

spec fn number_of(word: [u8]) -> Int { value_of_digits(word, 10) }

spec fn word_for(direction: Direction) -> [u8] {
  match direction {
    :forward => "forward"
    :back => "back"
    :left => "left"
    :right => "right"
  }
}

spec fn is_direction(word: [u8]) -> Bool {
  word == "forward" or word == "back" or word == "left" or word == "right"
}

// A robot is sent the very move that was granted, and anything else stops it.
spec fn order_text(order: Order) -> [u8] {
  match order {
    :move(_, Grant { move, .. }) => "move "
      + signed_decimal(move.number)
      + " "
      + word_for(move.direction)
      + " "
      + signed_decimal(move.speed)
      + " "
      + signed_decimal(move.time)
      + " "
      + signed_decimal(move.tick)
      + "\n"
    :refuse(_, _) => "stop refused\n"
    :stop(reason) => "stop " + stop_text(reason) + "\n"
  }
}

spec fn sighting_text(sighting: Sighting, now: Int) -> [u8] {
  frame = sighting.view.frame
  "frame"
    + field(sighting.view.number)
    + field(now - frame.taken_at)
    + " "
    + word_for(frame.direction)
    + field(frame.speed)
    + field(frame.clearances.forward)
    + field(frame.clearances.back)
    + field(frame.clearances.left)
    + field(frame.clearances.right)
    + " "
    + sighting.sensor_data.value.bytes
    + "\n"
}

spec fn field(number: Int) -> [u8] { " " + signed_decimal(number) }

spec fn notice_text(notice: Notice) -> [u8] {
  match notice {
    :waiting => "waiting\n"
    :paired(robot, drivetrain) =>
      "paired " + robot.bytes + field(drivetrain.top_speed) + field(drivetrain.braking) + "\n"
    :idle(:released) => "idle released\n"
    :idle(:done) => "idle done\n"
    :idle(:robot_left) => "idle robot_left\n"
    :idle(:backlog) => "idle backlog\n"
    :idle(:reassigned) => "idle reassigned\n"
    :ordered(order) => outcome_text(order)
    :held => "held\n"
    :resumed => "resumed\n"
    :cant_clear => "error held\n"
    :not_driving => "error not_driving\n"
    :already_driving => "error already_driving\n"
    :pong => "pong\n"
  }
}

// What a driver is told of an order.
spec fn outcome_text(order: Order) -> [u8] {
  match order {
    :move(command, grant) => {
      start = match grant.trim {
        none => "sent " + signed_decimal(command.number)
        some(:top_speed) => "trimmed " + signed_decimal(command.number) + " top_speed"
        some(:clearance) => "trimmed " + signed_decimal(command.number) + " clearance"
      }

      start + " speed=" + signed_decimal(grant.move.speed) + " " + figures_text(grant.budget) + "\n"
    }
    :refuse(command, why) =>
      "refused " + signed_decimal(command.number) + " " + refusal_text(why) + "\n"
    :stop(:obstacle(obstacle)) => "stopped obstacle frame="
      + signed_decimal(obstacle.frame)
      + " clearance="
      + signed_decimal(obstacle.clearance)
      + " needed="
      + signed_decimal(obstacle.needed)
      + "\n"
    :stop(reason) => "stopped " + stop_text(reason) + "\n"
  }
}

spec fn refusal_text(why: Refusal) -> [u8] {
  match why {
    :not_driving => "not_driving"
    :out_of_order => "out_of_order"
    :held => "held"
    :stale => "stale"
    :unknown_frame => "unknown_frame"
    :other_direction => "other_direction"
    :too_many_moves => "too_many_moves"
    :no_clearance(budget) => "no_clearance " + figures_text(budget)
  }
}

spec fn stop_text(reason: StopReason) -> [u8] {
  match reason {
    :connected => "connected"
    :new_driver => "new_driver"
    :driver_left => "driver_left"
    :driver_silent => "driver_silent"
    :robot_silent => "robot_silent"
    :requested(_) => "requested"
    :held => "held"
    :obstacle(_) => "obstacle"
  }
}

spec fn figures_text(budget: Budget) -> [u8] {
  "frame="
    + signed_decimal(budget.frame)
    + " age="
    + signed_decimal(budget.age)
    + " clearance="
    + signed_decimal(budget.clearance)
    + " drift="
    + signed_decimal(budget.drift)
    + " ordered="
    + signed_decimal(budget.ordered)
    + " remaining="
    + signed_decimal(budget.clearance - budget.drift - budget.ordered)
}

spec fn reply_text(reply: Reply) -> [u8] {
  match reply {
    :pong => "pong\n"
    :ok => "ok\n"
    :listing(listing) => listing_text(listing)
    :unknown_robot => "error unknown_robot\n"
    :not_holding => "error not_holding\n"
    :not_stuck => "error not_stuck\n"
    :no_driver => "error no_driver\n"
    :already_driving => "error already_driving\n"
  }
}

spec fn listing_text(listing: Listing) -> [u8] {
  listing.robots.flat_map(listed_robot_text)
    + listing.drivers.flat_map(listed_driver_text)
    + listing.holds.flat_map(hold_text)
    + "end\n"
}

spec fn listed_robot_text(robot: ListedRobot) -> [u8] {
  start = "robot " + robot.name.bytes + field(robot.seconds)
  match robot.status {
    :waiting(place) => start + " waiting" + field(place) + "\n"
    :driven(driver) => start + " driven " + driver.bytes + "\n"
  }
}

spec fn listed_driver_text(driver: ListedDriver) -> [u8] {
  start = "driver " + driver.name.bytes
  match driver.status {
    :idle => start + " idle\n"
    :waiting(place) => start + " waiting" + field(place) + "\n"
    :driving(robot) => start + " driving " + robot.bytes + "\n"
  }
}

spec fn hold_text(hold: Hold) -> [u8] {
  match hold.scope {
    :floor => "hold " + hold.supervisor.bytes + "\n"
    :robot(robot) => "hold " + hold.supervisor.bytes + " " + robot.bytes + "\n"
  }
}

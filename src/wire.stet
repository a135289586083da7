// The protocol's lines, apart from the connections that carry them.
part wire_spec

import ./holds { Hold }
import ./motion { Braking, Drivetrain, MoveTime, Speed }
import ./relay {
  DriverMessage, DriverOutput, ListedDriver, ListedRobot, Listing, Notice, Reply, RobotOutput,
  Sighting, SupervisorMessage,
}
import ./robot { Order, StopReason }
import ./track {
  Budget, Clearance, Clearances, Command, ConnectionId, Direction, Frame, Grant, Obstacle, Refusal,
  Time,
}

pub const max_short_line_size = 1024
pub const max_frame_line_size = 256 << 10
const max_words = 10

// Why the relay is closing a connection.
pub type Goodbye =
  | cleared
  | bad_line
  | bad_frame
  | bad_token
  | already_connected
  | replaced
  | try_later
  | silent
  | shutdown

pub data RobotHello { token: Text, drivetrain: Drivetrain }

// A frame, and the sensor data that's passed on with it.
pub data Report { frame: Frame, sensor_data: Frozen<Text> }

// Returns no words if the line can't be a message. Some of a robot's text is passed to its driver,
// so it mustn't hold a control character.
fn words(line: [u8]) -> List<Str> {
  claim result.size == if words_of(line).size <= 10 { words_of(line).size } else { 0 }
  claim every i, word in result { word.bytes == words_of(line)[i] }

  if not line.all(byte => byte is ' '..='~') { return [] }
  text = line.utf8() else panic("ASCII is UTF-8")
  var found = List<Str>()
  for word in text.words() {
    if found.size == max_words { return [] }
    found.push(word)
  }

  found
}

pub fn parse_robot_hello(line: [u8]) -> RobotHello? {
  claim (result is not none)
    == (words_of(line) is [first, _, top_speed, braking]
      and first == "robot"
      and is_number(top_speed, 1, 10_000)
      and is_number(braking, 1, 100_000))
  claim if result is some(hello) {
    words_of(line) is [_, token, top_speed, braking]
      and hello.token.bytes == token
      and hello.drivetrain.top_speed == number_of(top_speed)
      and hello.drivetrain.braking == number_of(braking)
  }

  ["robot", token, speed, braking] = words(line) else return none
  top_speed = try Speed.of(try speed.parse_digits(10))
  if top_speed == 0 { return none }
  drivetrain = Drivetrain { top_speed, braking: try Braking.of(try braking.parse_digits(10)) }
  RobotHello { token, drivetrain }
}

fn parse_clearance(word: Str) -> Clearance? { Clearance.of(try word.parse_digits(10)) }

pub fn parse_report(line: [u8]) -> Report? {
  claim (result is not none)
    == (words_of(line) is [first, tick, ended, direction, speed, forward, back, left, right, _]
      and first == "frame"
      and is_number(tick, 0, 1 << 48)
      and is_number(ended, 0, 1 << 56)
      and is_direction(direction)
      and is_number(speed, 0, 10_000)
      and is_number(forward, 0, 1_000_000)
      and is_number(back, 0, 1_000_000)
      and is_number(left, 0, 1_000_000)
      and is_number(right, 0, 1_000_000))
  claim if result is some(report) {
    words_of(line) is [_, tick, ended, direction, speed, forward, back, left, right, sensor_data]
      and report.frame.taken_at == number_of(tick)
      and report.frame.moves_ended == number_of(ended)
      and word_for(report.frame.direction) == direction
      and report.frame.speed == number_of(speed)
      and report.frame.clearances.forward == number_of(forward)
      and report.frame.clearances.back == number_of(back)
      and report.frame.clearances.left == number_of(left)
      and report.frame.clearances.right == number_of(right)
      and report.sensor_data.value.bytes == sensor_data
  }

  ["frame", tick, ended, direction, speed, forward, back, left, right, sensor_data] =
    words(line) else return none
  frame = Frame {
    taken_at: try Time.of(try tick.parse_digits(10)),
    moves_ended: try Size.of(try ended.parse_digits(10)),
    direction: try Direction.from_name(direction),
    speed: try Speed.of(try speed.parse_digits(10)),
    clearances: Clearances {
      forward: try parse_clearance(forward),
      back: try parse_clearance(back),
      left: try parse_clearance(left),
      right: try parse_clearance(right),
    },
  }

  Report { frame, sensor_data: Frozen.of(copy sensor_data) }
}

// Returns the token.
pub fn parse_driver_hello(line: [u8]) -> Text? {
  claim (result is not none) == (words_of(line) is [first, _] and first == "driver")
  claim if result is some(token) { words_of(line) is [_, word] and token.bytes == word }

  ["driver", token] = words(line) else return none
  token
}

// A request is marked with the number of the connection that it came on.
pub fn parse_driver_message(line: [u8], connection_id: ConnectionId) -> DriverMessage? {
  claim (result is some(:ready)) == says(line, "ready")
  claim (result is some(:release)) == says(line, "release")
  claim (result is some(:done(none))) == says(line, "done")
  claim (result is some(:done(some(_)))) == (words_of(line) is [first, _] and first == "done")
  claim if result is some(:done(some(robot))) {
    words_of(line) is [_, word] and robot.bytes == word
  }

  claim (result is some(:ping)) == says(line, "ping")
  claim (result is some(:request(:stop(_)))) == says(line, "stop")
  claim if result is some(:request(:stop(asked_on))) { asked_on == connection_id }
  claim (result is some(:request(:drive(_))))
    == (words_of(line) is [first, number, frame, direction, speed, time]
      and first == "drive"
      and is_number(number, 0, 1 << 56)
      and is_number(frame, 0, 1 << 56)
      and is_direction(direction)
      and is_number(speed, 1, 10_000)
      and is_number(time, 1, 500))
  claim if result is some(:request(:drive(command))) {
    words_of(line) is [_, number, frame, direction, speed, time]
      and command.connection_id == connection_id
      and command.number == number_of(number)
      and command.frame == number_of(frame)
      and word_for(command.direction) == direction
      and command.speed == number_of(speed)
      and command.time == number_of(time)
  }

  match words(line) {
    ["ready"] => :ready
    ["release"] => :release
    ["done"] => :done(none)
    ["done", robot] => :done(robot)
    ["ping"] => :ping
    ["stop"] => :request(:stop(connection_id))
    ["drive", number, frame, direction, asked, time] => {
      speed = try Speed.of(try asked.parse_digits(10))
      if speed == 0 { return none }
      :request(:drive(Command {
        connection_id,
        number: try Size.of(try number.parse_digits(10)),
        frame: try Size.of(try frame.parse_digits(10)),
        direction: try Direction.from_name(direction),
        speed,
        time: try MoveTime.of(try time.parse_digits(10)),
      }))
    }
    else => none
  }
}

// Returns the token.
pub fn parse_supervisor_hello(line: [u8]) -> Text? {
  claim (result is not none) == (words_of(line) is [first, _] and first == "supervisor")
  claim if result is some(token) { words_of(line) is [_, word] and token.bytes == word }

  ["supervisor", token] = words(line) else return none
  token
}

pub fn parse_supervisor_message(line: [u8]) -> SupervisorMessage? {
  claim (result is some(:ping)) == says(line, "ping")
  claim (result is some(:list)) == says(line, "list")
  claim (result is some(:hold(:floor))) == says(line, "hold")
  claim (result is some(:resume(:floor))) == says(line, "resume")
  claim (result is some(:hold(:robot(_)))) == (words_of(line) is [first, _] and first == "hold")
  claim (result is some(:resume(:robot(_)))) == (words_of(line) is [first, _] and first == "resume")
  claim if result is some(:hold(:robot(name)) | :resume(:robot(name))) {
    words_of(line) is [_, word] and name.bytes == word
  }

  claim (result is some(:assign(_, _))) == (words_of(line) is [first, _, _] and first == "assign")
  claim if result is some(:assign(robot, driver)) {
    words_of(line) is [_, second, third] and robot.bytes == second and driver.bytes == third
  }

  match words(line) {
    ["ping"] => :ping
    ["list"] => :list
    ["hold"] => :hold(:floor)
    ["hold", robot] => :hold(:robot(robot))
    ["resume"] => :resume(:floor)
    ["resume", robot] => :resume(:robot(robot))
    ["assign", robot, driver] => :assign(robot, driver)
    else => none
  }
}

fn notice_line(notice: Notice) -> Text {
  claim result.bytes == notice_text(notice)

  match notice {
    :waiting => "waiting\n"
    :paired(name, drivetrain) => "paired {name} {drivetrain.top_speed} {drivetrain.braking}\n"
    :idle(why) => "idle {why.name}\n"
    :ordered(order) => outcome_line(order)
    :held => "held\n"
    :resumed => "resumed\n"
    :cant_clear => "error held\n"
    :not_driving => "error not_driving\n"
    :already_driving => "error already_driving\n"
    :pong => "pong\n"
  }
}

// Tells a driver what the robot was sent, and why.
fn outcome_line(order: Order) -> Text {
  claim result.bytes == outcome_text(order)

  match order {
    :move(command, grant) => {
      figures = "speed={grant.move.speed} {budget_words(grant.budget)}"
      match grant.trim {
        none => "sent {command.number} {figures}\n"
        some(why) => "trimmed {command.number} {why.name} {figures}\n"
      }
    }
    :refuse(command, :no_clearance(budget)) =>
      "refused {command.number} no_clearance {budget_words(budget)}\n"
    :refuse(command, why) => "refused {command.number} {why}\n"
    :stop(:obstacle(Obstacle { frame, clearance, needed })) =>
      "stopped obstacle frame={frame} clearance={clearance} needed={needed}\n"
    :stop(:requested(_)) => "stopped requested\n"
    :stop(reason) => "stopped {reason}\n"
  }
}

fn budget_words(budget: Budget) -> Text {
  "frame={budget.frame} age={budget.age} clearance={budget.clearance} drift={budget.drift}"
    + " ordered={budget.ordered} remaining={budget.remaining()}"
}

fn sighting_line(sighting: Sighting, now: Time) -> Text {
  claim result.bytes == sighting_text(sighting, now)

  frame = sighting.view.frame
  Clearances { forward, back, left, right } = frame.clearances
  "frame {sighting.view.number} {now - frame.taken_at} {frame.direction.name} {frame.speed}"
    + " {forward} {back} {left} {right} {sighting.sensor_data.value}\n"
}

fn order_line(order: Order) -> Text {
  claim result.bytes == order_text(order)

  match order {
    :move(_, grant) => {
      move = grant.move
      "move {move.number} {move.direction.name} {move.speed} {move.time} {move.tick}\n"
    }
    :refuse(_, _) => "stop refused\n"
    :stop(:obstacle(_)) => "stop obstacle\n"
    :stop(:requested(_)) => "stop requested\n"
    :stop(reason) => "stop {reason}\n"
  }
}

// No order is left out or changes its place, so a stop can't be lost behind a move.
pub fn robot_lines(output: RobotOutput) -> Text {
  claim result.bytes
    == output.orders.flat_map(order_text) + match output.tick {
      some(now) => "tick " + signed_decimal(now) + "\n"
      none => ""
    }

  var lines = ""
  for order in output.orders { lines.add(order_line(order)) }
  if output.tick is some(now) { lines.add("tick {now}\n") }
  lines
}

// The frame comes last, after any line that says whose it is.
pub fn driver_lines(output: DriverOutput) -> Text {
  claim result.bytes
    == output.notices.flat_map(notice_text) + match output.sighting {
      some(sighting) => sighting_text(sighting, output.now)
      none => ""
    }

  var lines = ""
  for notice in output.notices { lines.add(notice_line(notice)) }
  if output.sighting is some(sighting) { lines.add(sighting_line(sighting, output.now)) }
  lines
}

fn listed_robot_line(robot: ListedRobot) -> Text {
  claim result.bytes == listed_robot_text(robot)

  match robot.status {
    :waiting(place) => "robot {robot.name} {robot.seconds} waiting {place}\n"
    :driven(driver) => "robot {robot.name} {robot.seconds} driven {driver}\n"
  }
}

fn listed_driver_line(driver: ListedDriver) -> Text {
  claim result.bytes == listed_driver_text(driver)

  match driver.status {
    :idle => "driver {driver.name} idle\n"
    :waiting(place) => "driver {driver.name} waiting {place}\n"
    :driving(robot) => "driver {driver.name} driving {robot}\n"
  }
}

fn hold_line(hold: Hold) -> Text {
  claim result.bytes == hold_text(hold)

  match hold.scope {
    :floor => "hold {hold.supervisor}\n"
    :robot(robot) => "hold {hold.supervisor} {robot}\n"
  }
}

fn listing_lines(listing: Listing) -> Text {
  claim result.bytes == listing_text(listing)

  var lines = ""
  for robot in listing.robots { lines.add(listed_robot_line(robot)) }
  for driver in listing.drivers { lines.add(listed_driver_line(driver)) }
  for hold in listing.holds { lines.add(hold_line(hold)) }
  lines + "end\n"
}

pub fn reply_lines(reply: Reply) -> Text {
  claim result.bytes == reply_text(reply)

  match reply {
    :pong => "pong\n"
    :ok => "ok\n"
    :listing(listing) => listing_lines(listing)
    :unknown_robot => "error unknown_robot\n"
    :not_holding => "error not_holding\n"
    :not_stuck => "error not_stuck\n"
    :no_driver => "error no_driver\n"
    :already_driving => "error already_driving\n"
  }
}

pub fn goodbye_line(why: Goodbye) -> Text { "bye {why.name}\n" }

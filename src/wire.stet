// The protocol's lines, apart from the connections that carry them.
import ./motion { Braking, Drivetrain, MoveTime, Speed }
import ./relay { DriverMessage, Notice, Sighting }
import ./robot { Order }
import ./track { Budget, Clearance, Clearances, Command, Direction, Frame, Time }

pub const max_short_line_size = 1024
pub const max_frame_line_size = 256 << 10
const max_words = 10

// Why the relay is closing a connection.
pub type Goodbye =
  | cleared
  | bad_line
  | bad_frame
  | bad_token
  | already_connected
  | try_later
  | silent
  | shutdown

pub data RobotHello { token: Text, drivetrain: Drivetrain }

// A frame, and the sensor data that's passed on with it.
pub data Report { frame: Frame, sensor_data: Frozen<Text> }

// Returns no words if the line can't be a message. Some of a robot's text is passed to its driver,
// so it mustn't hold a control character.
fn words(line: [u8]) -> List<Str> {
  if not line.all(byte => byte is ' '..='~') { return [] }
  text = line.utf8() else panic("ASCII is UTF-8")
  var found = List<Str>()
  for word in text.words() {
    if found.size == max_words { return [] }
    found.push(word)
  }

  found
}

pub fn parse_robot_hello(line: [u8]) -> RobotHello? {
  ["robot", token, speed, braking] = words(line) else return none
  top_speed = try Speed.of(try speed.parse_digits(10))
  if top_speed == 0 { return none }
  drivetrain = Drivetrain { top_speed, braking: try Braking.of(try braking.parse_digits(10)) }
  RobotHello { token, drivetrain }
}

fn parse_clearance(word: Str) -> Clearance? { Clearance.of(try word.parse_digits(10)) }

pub fn parse_report(line: [u8]) -> Report? {
  ["frame", tick, ended, direction, speed, forward, back, left, right, sensor_data] =
    words(line) else return none
  frame = Frame {
    taken_at: try Time.of(try tick.parse_digits(10)),
    moves_ended: try Size.of(try ended.parse_digits(10)),
    direction: try Direction.from_name(direction),
    speed: try Speed.of(try speed.parse_digits(10)),
    clearances: Clearances {
      forward: try parse_clearance(forward),
      back: try parse_clearance(back),
      left: try parse_clearance(left),
      right: try parse_clearance(right),
    },
  }

  Report { frame, sensor_data: Frozen.of(copy sensor_data) }
}

// Returns the token.
pub fn parse_driver_hello(line: [u8]) -> Text? {
  ["driver", token] = words(line) else return none
  token
}

pub fn parse_driver_message(line: [u8]) -> DriverMessage? {
  match words(line) {
    ["ready"] => :ready
    ["release"] => :release
    ["done"] => :done
    ["ping"] => :ping
    ["stop"] => :request(:stop)
    ["drive", number, frame, direction, asked, time] => {
      speed = try Speed.of(try asked.parse_digits(10))
      if speed == 0 { return none }
      :request(:drive(Command {
        number: try Size.of(try number.parse_digits(10)),
        frame: try Size.of(try frame.parse_digits(10)),
        direction: try Direction.from_name(direction),
        speed,
        time: try MoveTime.of(try time.parse_digits(10)),
      }))
    }
    else => none
  }
}

pub fn notice_line(notice: Notice) -> Text {
  match notice {
    :waiting => "waiting\n"
    :paired(name, drivetrain) => "paired {name} {drivetrain.top_speed} {drivetrain.braking}\n"
    :idle(why) => "idle {why.name}\n"
    :ordered(order) => outcome_line(order)
    :not_driving => "error not_driving\n"
    :already_driving => "error already_driving\n"
    :pong => "pong\n"
  }
}

// Tells a driver what the robot was sent, and why.
fn outcome_line(order: Order) -> Text {
  match order {
    :move(command, grant) => {
      figures = "speed={grant.move.speed} {budget_words(grant.budget)}"
      match grant.trim {
        none => "sent {command.number} {figures}\n"
        some(why) => "trimmed {command.number} {why.name} {figures}\n"
      }
    }
    :refuse(command, :no_clearance(budget)) =>
      "refused {command.number} no_clearance {budget_words(budget)}\n"
    :refuse(command, why) => "refused {command.number} {why}\n"
    :stop(reason) => "stopped {reason.name}\n"
  }
}

fn budget_words(budget: Budget) -> Text {
  "frame={budget.frame} age={budget.age} clearance={budget.clearance} drift={budget.drift}"
    + " ordered={budget.ordered} remaining={budget.remaining()}"
}

pub fn sighting_line(sighting: Sighting, now: Time) -> Text {
  frame = sighting.view.frame
  Clearances { forward, back, left, right } = frame.clearances
  "frame {sighting.view.number} {now - frame.taken_at} {frame.direction.name} {frame.speed}"
    + " {forward} {back} {left} {right} {sighting.sensor_data.value}\n"
}

pub fn order_line(order: Order) -> Text {
  match order {
    :move(_, grant) => {
      move = grant.move
      "move {move.number} {move.direction.name} {move.speed} {move.time}\n"
    }
    :refuse(_, _) => "stop refused\n"
    :stop(reason) => "stop {reason.name}\n"
  }
}

pub fn tick_line(now: Time) -> Text { "tick {now}\n" }

pub fn goodbye_line(why: Goodbye) -> Text { "bye {why.name}\n" }

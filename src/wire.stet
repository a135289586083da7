// The protocol's lines, apart from the connections that carry them.
import ./motion { Braking, Drivetrain, Speed }
import ./relay { DriverMessage, Notice }
import ./robot { Order }
import ./track { Clearance, Clearances, Direction, Frame, Time }

pub const max_short_line_size = 1024
pub const max_frame_line_size = 256 << 10
const max_words = 10

// Why the relay is closing a connection.
pub type Goodbye =
  | cleared
  | bad_line
  | bad_frame
  | bad_token
  | already_connected
  | try_later
  | silent
  | shutdown

pub data RobotHello { token: Text, drivetrain: Drivetrain }

// A frame, and the sensor data that's passed on with it.
pub data Report { frame: Frame, sensor_data: Text }

// Returns no words if the line can't be a message. Some of a robot's text is passed to its driver,
// so it mustn't hold a control character.
fn words(line: [u8]) -> List<Str> {
  if not line.all(byte => byte is ' '..='~') { return [] }
  text = line.utf8() else panic("ASCII is UTF-8")
  var found = List<Str>()
  for word in text.words() {
    if found.size == max_words { return [] }
    found.push(word)
  }

  found
}

pub fn parse_robot_hello(line: [u8]) -> RobotHello? {
  ["robot", token, speed, braking] = words(line) else return none
  top_speed = try Speed.of(try speed.parse_digits(10))
  if top_speed == 0 { return none }
  drivetrain = Drivetrain { top_speed, braking: try Braking.of(try braking.parse_digits(10)) }
  RobotHello { token, drivetrain }
}

fn parse_clearance(word: Str) -> Clearance? { Clearance.of(try word.parse_digits(10)) }

pub fn parse_report(line: [u8]) -> Report? {
  ["frame", tick, ended, direction, speed, forward, back, left, right, sensor_data] =
    words(line) else return none
  frame = Frame {
    taken_at: try Time.of(try tick.parse_digits(10)),
    moves_ended: try Size.of(try ended.parse_digits(10)),
    direction: try Direction.from_name(direction),
    speed: try Speed.of(try speed.parse_digits(10)),
    clearances: Clearances {
      forward: try parse_clearance(forward),
      back: try parse_clearance(back),
      left: try parse_clearance(left),
      right: try parse_clearance(right),
    },
  }

  Report { frame, sensor_data }
}

// Returns the token.
pub fn parse_driver_hello(line: [u8]) -> Text? {
  ["driver", token] = words(line) else return none
  token
}

pub fn parse_driver_message(line: [u8]) -> DriverMessage? {
  match words(line) {
    ["ready"] => :ready
    ["release"] => :release
    ["done"] => :done
    ["ping"] => :ping
    else => none
  }
}

pub fn notice_line(notice: Notice) -> Text {
  match notice {
    :waiting => "waiting\n"
    :paired(name, drivetrain) => "paired {name} {drivetrain.top_speed} {drivetrain.braking}\n"
    :idle(why) => "idle {why.name}\n"
    :not_driving => "error not_driving\n"
    :already_driving => "error already_driving\n"
    :pong => "pong\n"
  }
}

pub fn order_line(order: Order) -> Text {
  match order {
    :move(_, grant) => {
      move = grant.move
      "move {move.number} {move.direction.name} {move.speed} {move.time}\n"
    }
    :refuse(_, _) => "stop refused\n"
    :stop(reason) => "stop {reason.name}\n"
  }
}

pub fn tick_line(now: Time) -> Text { "tick {now}\n" }

pub fn goodbye_line(why: Goodbye) -> Text { "bye {why.name}\n" }

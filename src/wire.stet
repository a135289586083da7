// The protocol's lines, apart from the connections that carry them.
import ./motion { Braking, Drivetrain, Speed }

pub const max_short_line_size = 1024

// Why the relay is closing a connection.
pub type Goodbye = bad_line | bad_token | already_connected | try_later | silent | shutdown

pub data RobotHello { token: Text, drivetrain: Drivetrain }

fn words(line: [u8]) -> List<Str> {
  text = line.utf8() else return []
  text.words().list()
}

pub fn parse_robot_hello(line: [u8]) -> RobotHello? {
  ["robot", token, speed, braking] = words(line) else return none
  top_speed = try Speed.of(try speed.parse_digits(10))
  if top_speed == 0 { return none }
  drivetrain = Drivetrain { top_speed, braking: try Braking.of(try braking.parse_digits(10)) }
  RobotHello { token, drivetrain }
}

pub fn goodbye_line(why: Goodbye) -> Text { "bye {why.name}\n" }

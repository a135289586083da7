// Steps that many scenes take: signing in, pairing, showing a frame and starting a move.
import ./answers { checked_age, paired_with }
import ./client { Client }

pub const robot_port = 8090
pub const driver_port = 9000

pub fn token(name: Str) -> Text { "{name}-0123456789abcdef" }

// The value of a setting that gives each of these names its token.
pub fn tokens_for(names: [Str]) -> Text { names.map(name => "{name}:{token(name)}").join(",") }

// Signs in a robot whose top speed is 1000 mm/s, and that brakes at 1000 mm/s².
pub fn robot_hello(name: Str) -> Text { "robot {token(name)} 1000 1000" }

pub type Role = robot | driver | supervisor

pub fn Role.dial(self) -> Client {
  Client(if self is :robot { robot_port } else { driver_port })
}

// The line that signs in.
pub fn Role.hello(self, name: Str) -> Text {
  if self is :robot { robot_hello(name) } else { "{@name} {token(name)}" }
}

// Signs in, and expects to hear the welcome and then `rest`.
fn sign_in(role: Role, name: Str, rest: Str) -> Client {
  var client = role.dial()
  expect client.send(role.hello(name)) == "welcome {name}\n" + rest
  client
}

pub fn new_robot(name: Str) -> Client { sign_in(:robot, name, "stop connected\n") }

// `standing` is what a driver who is already connected should be told of their robot or their
// place.
pub fn new_driver(name: Str, standing: Str = "") -> Client { sign_in(:driver, name, standing) }

pub fn new_supervisor(name: Str) -> Client { sign_in(:supervisor, name, "") }

// Returns r1, and ann, who is driving it.
pub fn new_pair() -> (Client, Client) {
  var robot = new_robot("r1"), ann = new_driver("ann")
  expect ann.send("ready") == "waiting\n" + paired_with("r1")
  expect robot.receive() == "stop new_driver\n"
  (robot, ann)
}

// Has the robot send a frame, and returns the number that it reaches the driver with.
pub fn show(edit robot: Client, edit driver: Client, forward: Int, ended: Int = 0) -> Int {
  expect robot.send_frame(forward, ended) == ""
  seen = driver.receive()
  ["frame", number, ..] = seen.words().list() else panic("the driver got no frame")
  number.to_int() else panic("a bad frame number")
}

// Has the robot sent its first move, on a first frame that shows it at rest with 5000 mm all round.
// Returns that frame's tick, and the time at which the move was sent.
pub fn start_move(
  edit robot: Client,
  edit driver: Client,
  move: Str,
  number: Int = 1,
) -> (Int, Int) {
  expect robot.await_tick() == ""
  tick = robot.tick()
  expect robot.send("frame {tick} 0 forward 0 5000 5000 5000 5000 -") == ""
  expect driver.receive().starts_with("frame 1 ")
  age = checked_age(driver.send("drive {number} 1 {move}"), "age=", 8)
  expect robot.receive() == "move 1 {move} {tick}\n"
  (tick, tick + age)
}

// What the scripts share: starting the built relay, signing in and making frames. The program's
// path is in PROGRAM, and two free ports start at PORT.
import exec
import net
import settings

pub type Peer { pub socket: net.Conn, unread: List<u8> = [] }

pub type Role = robot | driver | supervisor

// Opens a connection that has yet to say anything.
pub fn Role.dial(self) -> Peer {
  (robot_port, driver_port) = ports()
  Peer { socket: net.connect("127.0.0.1", if self is :robot { robot_port } else { driver_port }) }
}

// The line that signs in.
pub fn Role.hello(self, name: Str) -> Text {
  if self is :robot { "robot {token(name)} 1000 1000\n" } else { "{@name} {token(name)}\n" }
}

// Returns once the welcome has come. `next_lines` are sent without waiting for it.
pub fn sign_in(role: Role, name: Str, next_lines: Str = "") -> Peer {
  var peer = role.dial()
  peer.socket.add(role.hello(name) + next_lines)
  _ = peer.wait_for("welcome ")
  peer
}

// The line for a frame of a robot at rest.
pub fn frame(tick: Str, sensor_data: Str = "-") -> Text {
  "frame {tick} 0 forward 0 5000 4000 3000 2000 {sensor_data}\n"
}

// The same, with enough sensor data to make it `size` bytes before its line end.
pub fn frame_of_size(tick: Str, size: Size) -> Text {
  frame(tick, "x".repeat(size + 1 - frame(tick, "").size))
}

// Skips lines until one starts with `prefix`, and returns the rest of it.
pub fn Peer.wait_for(edit self, prefix: Str) -> Text {
  loop {
    while @unread.find('\n') is some(end) {
      line = @unread[..end].utf8_lossy()
      @unread.remove_range(0, end + 1)
      if line.strip_prefix(prefix) is some(rest) { return rest }
    }

    @unread.extend(@socket.next() else panic("the relay hung up before the line that was due"))
  }
}

// Skips the ticks that have been waiting, and returns the first that takes time to come.
pub fn Peer.newest_tick(edit self) -> Text {
  loop {
    asked_at = Clock.monotonic()
    tick = @wait_for("tick ")
    if Clock.monotonic() - asked_at > 10ms { return tick }
  }
}

fn token(name: Str) -> Text { "{name}-0123456789abcdef" }

pub fn numbered(prefix: Str, count: Size) -> List<Text> {
  List.filled_by(count, i => "{prefix}{i}")
}

fn tokens(names: [Text]) -> Text { names.map(name => "{name}:{token(name)}").join(",") }

// Returns the robots' port and the drivers'.
fn ports() -> (net.Port, net.Port) {
  robot_port = settings.port("PORT") else panic("PORT isn't set")
  (robot_port, net.Port(robot_port + 1))
}

// Returns once the relay is listening.
pub fn start(robots: [Text], drivers: [Text], supervisors: [Text]) -> exec.Child {
  program = Env.get("PROGRAM") else panic("PROGRAM isn't set")
  (robot_port, driver_port) = ports()
  command = exec.any_program(program, [
    "--robots",
    "127.0.0.1:{robot_port}",
    "--drivers",
    "127.0.0.1:{driver_port}",
  ])
  variables = [
    exec.Variable { name: "ROBOT_TOKENS", value: tokens(robots) },
    exec.Variable { name: "DRIVER_TOKENS", value: tokens(drivers) },
    exec.Variable { name: "SUPERVISOR_TOKENS", value: tokens(supervisors) },
  ]

  :started(relay) = exec.start(command, exec.Start {
    output: :pipe,
    error: :inherit,
    env: variables,
  }) else panic("the relay didn't start")

  var printed = List<u8>()
  while printed.count(byte => byte == '\n') < 2 {  // one line for each listener
    printed.extend(Exec.stream(relay, :output)?.next() else panic("the relay didn't start"))
  }

  relay
}

pub fn stop(take relay: exec.Child) {
  if exec.stop(relay, :term, 10s) is not :exited(0) { panic("the relay didn't stop cleanly") }
}

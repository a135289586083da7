// Starts the built relay for a script, and connects to it. The program's path is in PROGRAM, and
// two free ports start at PORT.
import exec
import net
import settings

pub type Peer { pub socket: net.Conn, unread: List<u8> = [] }

pub fn dial(port: net.Port) -> Peer { Peer { socket: net.connect("127.0.0.1", port) } }

pub fn connect(port: net.Port, hello: Str) -> Peer {
  peer = dial(port)
  peer.socket.add("{hello}\n")
  peer
}

// Skips lines until one starts with `prefix`, and returns the rest of it.
pub fn Peer.wait_for(edit self, prefix: Str) -> Text {
  loop {
    while @unread.find('\n') is some(end) {
      line = @unread[..end].utf8_lossy()
      @unread.remove_range(0, end + 1)
      if line.strip_prefix(prefix) is some(rest) { return rest }
    }

    @unread.extend(@socket.next() else panic("the relay hung up before the line that was due"))
  }
}

// Skips the ticks that have been waiting, and returns the first that takes time to come.
pub fn Peer.newest_tick(edit self) -> Text {
  loop {
    asked_at = Clock.monotonic()
    tick = @wait_for("tick ")
    if Clock.monotonic() - asked_at > 10ms { return tick }
  }
}

pub fn token(name: Str) -> Text { "{name}-0123456789abcdef" }

pub fn numbered(prefix: Str, count: Size) -> List<Text> {
  List.filled_by(count, i => "{prefix}{i}")
}

fn tokens(names: [Text]) -> Text { names.map(name => "{name}:{token(name)}").join(",") }

// Returns the robots' port and the drivers'.
pub fn ports() -> (net.Port, net.Port) {
  robot_port = settings.port("PORT") else panic("PORT isn't set")
  (robot_port, net.Port(robot_port + 1))
}

// Returns once the relay is listening.
pub fn start(robots: [Text], drivers: [Text], supervisors: [Text]) -> exec.Child {
  program = Env.get("PROGRAM") else panic("PROGRAM isn't set")
  (robot_port, driver_port) = ports()
  command = exec.any_program(program, [
    "--robots",
    "127.0.0.1:{robot_port}",
    "--drivers",
    "127.0.0.1:{driver_port}",
  ])
  variables = [
    exec.Variable { name: "ROBOT_TOKENS", value: tokens(robots) },
    exec.Variable { name: "DRIVER_TOKENS", value: tokens(drivers) },
    exec.Variable { name: "SUPERVISOR_TOKENS", value: tokens(supervisors) },
  ]

  :started(relay) = exec.start(command, exec.Start {
    output: :pipe,
    error: :inherit,
    env: variables,
  }) else panic("the relay didn't start")

  var printed = List<u8>()
  while printed.count(byte => byte == '\n') < 2 {  // one line for each listener
    printed.extend(Exec.stream(relay, :output)?.next() else panic("the relay didn't start"))
  }

  relay
}

pub fn stop(take relay: exec.Child) {
  if exec.stop(relay, :term, 10s) is not :exited(0) { panic("the relay didn't stop cleanly") }
}

// A client for scenes. The library's own takes 50 ms or more for each step, which is too coarse for
// rules about a frame's age.
import net
import tasks

pub type Client {
  socket: net.Conn,
  pub readonly is_closed: Bool = false,
  pub readonly ticks: List<Int> = [],
}

pub fn Client.new(port: net.Port) -> Client { Client { socket: net.connect("127.0.0.1", port) } }

// Returns what has arrived once `time` has passed, apart from ticks, which go in `ticks`.
pub fn Client.receive(edit self, time: Duration = 4ms) -> Text {
  @receive_lines(time)
    .filter(line => not line.starts_with("tick "))
    .map(line => "{line}\n")
    .join("")
}

// Like `receive`, but leaves the ticks in their places too.
pub fn Client.receive_lines(edit self, time: Duration) -> List<Text> {
  var bytes = List<u8>()
  deadline = Clock.monotonic() + time
  while not @is_closed and Clock.monotonic() < deadline {
    match tasks.limit_waits(
      deadline - Clock.monotonic(),
      () => Net.read(@socket, edit bytes, 65_536),
    ) {
      :closed | :malformed => @is_closed = true
      else => {}
    }
  }

  lines = bytes.utf8_lossy().lines().map(line => copy line)
  for line in lines {
    if line.strip_prefix("tick ") is some(tick) {
      @ticks.push(tick.to_int() else panic("a bad tick"))
    }
  }

  lines
}

pub fn Client.post(self, line: Str) { @socket.add("{line}\n") }

// Sends a line, and returns what has arrived a moment later.
pub fn Client.send(edit self, line: Str, time: Duration = 4ms) -> Text {
  @post(line)
  @receive(time)
}

pub fn Client.tick(self) -> Int { @ticks.last() else panic("no tick yet") }

// Returns what arrives up to the next tick.
pub fn Client.await_tick(edit self) -> Text {
  var text = @receive()
  tick_count = @ticks.size
  while @ticks.size == tick_count { text.add(@receive(1ms)) }
  text
}

pub fn Client.post_part(self, text: Str) { @socket.add(text) }

pub fn Client.stop_sending(self) { _ = Net.shutdown(@socket) }

pub fn Client.hang_up(edit self) {
  _ = Net.close(@socket)
  _ = tasks.sleep(4ms)
}

// Sends a frame that's as fresh as can be, of a robot at rest, and returns what the robot is sent.
pub fn Client.send_frame(edit self, forward: Int, ended: Int = 0) -> Text {
  before = @receive()
  before + @send("frame {@tick()} {ended} forward 0 {forward} 2000 30 40 aW1hZ2U=")
}

// Sends frames that fill the connection of a driver who isn't reading.
pub fn Client.swamp_driver(edit self, count: Size = 3, size: Size = 100_000, gap: Duration = 4ms) {
  frame = "frame {@tick()} 0 forward 0 9000 0 0 0 " + "x".repeat(size)
  for _ in 0..count { expect @send(frame, gap) == "" }
}

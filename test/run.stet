// Runs the built relay on real sockets, with a slow driver, dead links, many pairs at once, the
// largest frames and a long list.
import sockets
import tasks
import ./site { Peer, Role, frame, frame_of_size, numbered, sign_in }

const pair_count = 100
const supervisor_count = 400
const max_line_size = 256 << 10
const driver_buffer_size = 64 << 10  // Linux doubles it.

// Sends the largest frames until it's told to move, and then waits for the stop that has to follow.
fn be_robot(name: Str) {
  var robot = sign_in(:robot, name), tick = robot.wait_for("tick ")
  var expected = Set<Text>()  // The driver may name any frame so far.
  loop {
    robot.socket.add(frame_of_size(tick, max_line_size))
    expected.add("move 1 back 200 300 {tick}")
    var line = robot.wait_for("")
    while not line.starts_with("tick ") {
      if expected.has(line) {
        _ = robot.wait_for("stop ")
        return
      }

      line = robot.wait_for("")
    }

    tick = line.trim_prefix("tick ")
  }
}

// On a busy machine a frame may be stale, so this tries again as a person would.
fn be_driver(name: Str) {
  var driver = sign_in(:driver, name, next_lines: "ready\n"), number = 0
  loop {
    line = driver.wait_for("")
    if line.starts_with("sent ") { break }
    ["frame", seen, _, "forward", "0", "5000", "4000", "3000", "2000", sensor_data] =
      line.words().list() else continue
    if sensor_data.size < max_line_size - 50 { panic("a frame was cut short") }
    number += 1
    driver.socket.add("drive {number} {seen} back 200 300\n")
  }

  driver.socket.add("done\n")
  _ = driver.wait_for("idle ")
}

// A driver reads nothing while 2 MB of frames come in. Before the newest, they should get only what
// their own buffer held, and the frame that was being sent.
fn check_slow_driver(edit driver: Peer, frame_size: Size) {
  var robot = sign_in(:robot, "r{pair_count}")
  tick = robot.wait_for("tick ")
  driver.socket.add("ready\n")
  _ = driver.wait_for("paired ")
  started = Clock.monotonic()
  for _ in 0..2_000_000 / frame_size {
    // A busy machine sends fewer, since the relay drops a driver who reads nothing for 5 s.
    if Clock.monotonic() - started > 3s { break }
    robot.socket.add(frame_of_size(tick, frame_size))
    _ = tasks.sleep(1ms)
  }

  robot.socket.add(frame(tick, "newest"))
  _ = tasks.sleep(100ms)
  var old_frames = 0
  while not driver.wait_for("frame ").ends_with("newest") { old_frames += 1 }

  // The system may join small writes into a packet of 64 KB that it hasn't sent yet.
  if (old_frames - 2) * frame_size > 2 * driver_buffer_size + (64 << 10) {
    panic("a slow driver was sent a backlog of old frames")
  }

  driver.socket.add("done\n")
  _ = robot.wait_for("bye ")
}

// A driver who says nothing has to be dropped after 10 s, even though frames are always on their
// way to them. They read one for every two that the robot sends.
fn check_silent_driver(edit driver: Peer) {
  var robot = sign_in(:robot, "r{pair_count}")
  started = Clock.monotonic()
  driver.socket.add("ready\n")
  while not driver.wait_for("").starts_with("bye silent") {
    if Clock.monotonic() - started > 15s { panic("a silent driver kept the robot") }
    for _ in 0..2 {
      robot.socket.add(frame_of_size(robot.wait_for("tick "), 100_000))
    }
  }

  if Clock.monotonic() - started < 9900ms { panic("a silent driver was dropped too soon") }

  // The robot is back in line, and has to be gone before other drivers come.
  Net.shutdown(robot.socket)
  _ = robot.wait_for("bye ")
}

// A driver dials back in again and again, and leaves each old connection stuck in a frame. They
// have to get in without waiting for it, and keep the robot once those writes have timed out.
fn check_dead_links() {
  name = "r{pair_count}"
  driver_name = "d{pair_count}"
  var robot = sign_in(:robot, name)
  var driver = sign_in(:driver, driver_name, next_lines: "ready\n"), dead = List<Peer>()
  _ = driver.wait_for("paired ")
  for _ in 0..20 {
    for _ in 0..3 {
      robot.socket.add(frame_of_size(robot.wait_for("tick "), max_line_size))
    }

    started = Clock.monotonic()
    dead.push(replace(edit driver, sign_in(:driver, driver_name)))
    if driver.wait_for("") != "paired {name} 1000 1000" { panic("a new connection has no robot") }
    if Clock.monotonic() - started > 2s { panic("a new connection waited for the old one") }
  }

  for _ in 0..6 {
    robot.socket.add(frame_of_size(robot.wait_for("tick "), 50))
    driver.socket.add("ping\n")
    _ = driver.wait_for("pong")
    _ = tasks.sleep(1s)
  }

  driver.socket.add("done {name}\n")
  if driver.wait_for("idle ") != "done" { panic("an old connection's end cost the robot") }
  _ = robot.wait_for("bye ")
}

// The relay has to number a connection as it opens, even if it's silent and another is just behind.
fn check_late_sign_ins() {
  for (role, name) in [(Role.driver, "d0"), (Role.supervisor, "s0")] {
    for _ in 0..50 {
      var earlier = role.dial()
      _later = sign_in(role, name)
      earlier.socket.add(role.hello(name))
      if earlier.wait_for("") != "bye already_connected" { panic("an earlier connection got in") }
    }
  }
}

// Every supervisor holds every robot. Their list needs more memory than a frame does.
fn check_long_list() {
  robots = numbered("r", pair_count + 1)
  names = numbered("s", supervisor_count)
  for name in names {
    var supervisor = sign_in(:supervisor, name)
    supervisor.socket.add(robots.map(robot => "hold {robot}\n").join("") + "ping\n")
    _ = supervisor.wait_for("pong")
  }

  var reader = sign_in(:supervisor, "s0", next_lines: "list\n")
  for name in names.sorted() {
    for robot in robots.sorted() {
      if reader.wait_for("hold ") != "{name} {robot}" { panic("a hold is missing from the list") }
    }
  }

  if reader.wait_for("") != "end" { panic("the list has too many holds") }
}

fn main() {
  relay = site.start(
    robots: numbered("r", pair_count + 1),
    drivers: numbered("d", pair_count + 1),
    supervisors: numbered("s", supervisor_count),
  )

  var oversized = sign_in(:robot, "r{pair_count}")
  oversized.socket.add(frame_of_size(oversized.wait_for("tick "), max_line_size + 1))
  if oversized.wait_for("bye ") != "bad_line" { panic("a frame that's too large was taken") }

  var slow = sign_in(:driver, "d{pair_count}")
  :done = Sockets.set_option(slow.socket, :receive_buffer, :number(driver_buffer_size))
    else panic("the driver's buffer can't be set")
  for size in [1000, 5000, 50_000, max_line_size] { check_slow_driver(edit slow, size) }
  check_silent_driver(edit slow)
  check_dead_links()
  check_late_sign_ins()

  _ = tasks.all(
    () => tasks.map_index(pair_count, i => be_robot("r{i}")),
    () => tasks.map_index(pair_count, i => be_driver("d{i}")),
  )

  check_long_list()
  site.stop(relay)
}

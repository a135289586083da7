// Holds the floor of a busy site, on the built relay and real sockets.
import sockets
import tasks
import ./site { Peer, frame, numbered, sign_in }

fn new_pair(robot_name: Str, driver_name: Str) -> (Peer, Peer) {
  robot = sign_in(:robot, robot_name)
  var driver = sign_in(:driver, driver_name, next_lines: "ready\n")
  _ = driver.wait_for("paired {robot_name} ")
  (robot, driver)
}

// Returns the first line of the answer.
fn ask(edit supervisor: Peer, command: Str) -> Text {
  supervisor.socket.add("{command}\n")
  supervisor.wait_for("")
}

// Sends a frame of 50 KB at every other tick.
fn stream_until_held(edit robot: Peer) {
  sensor_data = "x".repeat(50_000)
  var tick_count = 0
  loop {
    line = robot.wait_for("")
    if line == "stop held" { return }
    tick = line.strip_prefix("tick ") else continue
    tick_count += 1
    if tick_count > 300 { panic("a robot wasn't stopped by the hold") }
    if tick_count % 2 == 0 { robot.socket.add(frame(tick, sensor_data)) }
  }
}

// For 4 s, each driver sends 60 commands a second, and reads nothing.
fn drive_blindly(drivers: [Peer]) {
  started = Clock.monotonic()
  for number in 1..=240 {
    for driver in drivers { driver.socket.add("drive {number} 1 forward 100 100\n") }
    _ = tasks.sleep(started + 1s * number / 60 - Clock.monotonic())
  }
}

fn check_drivers_behind() {
  relay = site.start(numbered("r", 101), numbered("d", 100) + ["ann"], ["sam"])
  var (robot, ann) = new_pair("r100", "ann")
  var sam = sign_in(:supervisor, "sam"), robots = List<Peer>(), drivers = List<Peer>()
  for i in 0..100 {
    (other, driver) = new_pair("r{i}", "d{i}")
    robots.push(other)
    drivers.push(driver)
  }

  _ = tasks.all(
    () => tasks.each(edit robots, (_, other) => stream_until_held(edit other)),
    () => {
      drive_blindly(drivers)
      sam.socket.add("hold\n")
    },
  )

  if sam.wait_for("") != "ok" { panic("the hold wasn't placed") }
  _ = robot.wait_for("stop held")
  robot.socket.add(frame(robot.wait_for("tick ")))
  ann.socket.add("drive 1 {ann.wait_for("frame ").cut(' ').0} forward 1000 500\n")
  if ann.wait_for("refused 1 ") != "held" { panic("a command wasn't refused as held") }

  sam.socket.add("list\n")
  if sam.wait_for("hold ") != "sam" or sam.wait_for("") != "end" { panic("the hold isn't listed") }
  if ask(edit sam, "resume") != "ok" { panic("the hold wasn't lifted") }

  // A driver who isn't reading would hold up the exit.
  drivers.clear()
  site.stop(relay)
}

fn send_256_frames(edit robots: [Peer]) {
  tasks.each(edit robots, (_, robot) => robot.socket.add(frame(robot.newest_tick()).repeat(256)))
}

fn check_full_tracks() {
  names = numbered("r", 300)
  relay = site.start(names, ["ann"], ["sam"])
  var robots = names.map(name => sign_in(:robot, name)), sam = sign_in(:supervisor, "sam")

  // The frames are still kept. But at 400 ms they're about to go stale, and a silence that falls
  // due just after a hold gives the stop its own reason.
  send_256_frames(edit robots)
  _ = tasks.sleep(600ms)
  if ask(edit sam, "hold") != "ok" { panic("the hold wasn't placed") }
  for edit robot in robots { _ = robot.wait_for("stop held") }

  send_256_frames(edit robots)
  _ = tasks.sleep(400ms)
  if ask(edit sam, "resume") != "ok" { panic("the hold wasn't lifted") }
  site.stop(relay)
}

// The relay has seconds of frames to work through, since each one copies the answers that are
// waiting for a driver. Neither a supervisor nor a robot's stop may have to wait for all of that.
fn check_relay_behind() {
  relay = site.start(numbered("r", 400), numbered("d", 400), ["sam"])
  var sam = sign_in(:supervisor, "sam"), robots = List<Peer>(), drivers = List<Peer>()
  for i in 0..400 {
    var (robot, driver) = new_pair("r{i}", "d{i}")
    _ = Sockets.set_option(driver.socket, :receive_buffer, :number(4096))
    robots.push(robot)
    drivers.push(driver)
  }

  for robot in robots { robot.socket.add(frame("0", "x".repeat(250_000))) }
  _ = tasks.sleep(200ms)
  for driver in drivers { driver.socket.add("drive 1 1 forward 100 100\n".repeat(250)) }
  for robot in robots { robot.socket.add(frame("0").repeat(1000)) }
  _ = tasks.sleep(1s)

  for _ in 0..3 {
    started = Clock.monotonic()
    if ask(edit sam, "hold") != "ok" { panic("the hold wasn't placed") }
    for edit robot in robots { _ = robot.wait_for("stop held") }
    if ask(edit sam, "resume") != "ok" { panic("the hold wasn't lifted") }
    if Clock.monotonic() - started > 2s { panic("a hold waited for the relay to catch up") }
  }

  drivers.clear()
  robots.clear()
  site.stop(relay)
}

fn main() {
  check_relay_behind()
  check_drivers_behind()
  check_full_tracks()
}

// A model of who has whom and what each client hears, written from README.md and NOTES.md. It calls
// none of the relay's code. It has no clock, so it only holds for the first 500 ms.

pub type Dispatcher {
  robot_line: List<Text> = [],
  driver_line: List<Text> = [],
  drivers: List<Text> = [],
  pairs: List<Pair> = [],
  holds: List<Text> = [],   // "SUPERVISOR" or "SUPERVISOR ROBOT"
  frames: List<Text> = [],  // the robot that sent each, or "" once that connection has ended
  ticks: List<Int> = [],    // each frame's
  move_counts: Map<Text, Int> = Map(),
  stops_due: Map<Text, Text> = Map(),
  heard: Map<Text, Text> = Map(),
}

type Pair { robot: Text, driver: Text, oldest_frame: Int }

pub fn Dispatcher.new() -> Dispatcher { Dispatcher {} }

pub fn Dispatcher.frame_count(self) -> Int { @frames.size }

fn Dispatcher.tell(edit self, name: Str, line: Str) { @heard.get_or_insert(name, "") += "{line}\n" }

fn Dispatcher.driver_of(self, robot: Str) -> Text? {
  @pairs.first_where(pair => pair.robot == robot)?.driver
}

fn Dispatcher.robot_of(self, driver: Str) -> Text? {
  @pairs.first_where(pair => pair.driver == driver)?.robot
}

fn Dispatcher.is_held(self, robot: Str) -> Bool {
  @holds.any(hold => not hold.contains(" ") or hold.ends_with(" {robot}"))
}

fn Dispatcher.stuck_robots(self) -> List<Text> { @robot_line + @pairs.map(pair => copy pair.robot) }

fn Dispatcher.first_new_frame(self, robot: Str) -> Int {
  if @frames.find_last_where(name => name == robot) is some(at) { at + 2 } else { 0 }
}

pub fn Dispatcher.add_robot(edit self, robot: Str) {
  @tell(robot, "welcome {robot}")
  @robot_line.push(robot)
  @move_counts[robot] = 0
  @stops_due[robot] = "connected"
}

// The driver may be connected already.
pub fn Dispatcher.add_driver(edit self, driver: Str) {
  @tell(driver, "welcome {driver}")
  @drivers.push_unique(driver)
  if @robot_of(driver) is some(robot) {
    @tell(driver, "paired {robot} 1000 1000")
    if @is_held(robot) { @tell(driver, "held") }
  }

  if @pairs.find_where(pair => pair.driver == driver) is some(at) {
    @pairs[at].oldest_frame = @first_new_frame(@pairs[at].robot)
  }

  if @driver_line.has(driver) { @tell(driver, "waiting") }
}

pub fn Dispatcher.add_supervisor(edit self, name: Str) { @tell(name, "welcome {name}") }

pub fn Dispatcher.remove_robot(edit self, robot: Str) {
  if @driver_of(robot) is some(driver) { @tell(driver, "idle robot_left") }
  @pairs.retain(pair => pair.robot != robot)
  @robot_line.retain(name => name != robot)
  @frames = @frames.map(name => if name == robot { "" } else { name })
}

pub fn Dispatcher.remove_driver(edit self, driver: Str) {
  @release(driver)
  @drivers.retain(name => name != driver)
}

fn Dispatcher.release(edit self, driver: Str) {
  if @robot_of(driver) is some(robot) {
    @robot_line.push(robot)
    @stops_due[robot] = "driver_left"
  }

  @pairs.retain(pair => pair.driver != driver)
  @driver_line.retain(name => name != driver)
}

pub fn Dispatcher.frame(edit self, robot: Str, tick: Int) {
  @frames.push(robot)
  @ticks.push(tick)
  if @driver_of(robot) is some(driver) { @tell(driver, "frame {@frames.size} {robot}") }
}

pub fn Dispatcher.say(edit self, driver: Str, line: Str) {
  is_done_with_own = @robot_of(driver) is some(robot) and line == "done {robot}"
  match (if is_done_with_own { "done" } else { line }, @robot_of(driver)) {
    ("ready", some(_)) => @tell(driver, "error already_driving")
    ("ready", none) => {
      @tell(driver, "waiting")
      if not @driver_line.has(driver) { @driver_line.push(driver) }
    }
    ("release", _) => {
      @tell(driver, "idle released")
      @release(driver)
    }
    ("done", some(robot)) if @is_held(robot) => @tell(driver, "error held")
    ("done", some(robot)) => {
      @tell(driver, "idle done")
      @tell(robot, "stop driver_left\nstop closing\nbye cleared")
      @pairs.retain(pair => pair.driver != driver)
      @remove_robot(robot)
    }
    ("stop", some(robot)) => @stops_due[robot] = "requested"
    else => @tell(driver, "error not_driving")
  }
}

// The command's number is above every earlier one on its connection, and it asks for a tiny move
// that's always safe.
pub fn Dispatcher.drive(edit self, driver: Str, number: Int, frame: Int) {
  at = @pairs.find_where(pair => pair.driver == driver)
    else return @tell(driver, "refused {number} not_driving")
  Pair { robot, oldest_frame, .. } = copy @pairs[at]
  if frame < oldest_frame or @is_held(robot) or @frames.get(frame - 1) != robot {
    why = if frame < oldest_frame {
      "out_of_order"
    } else if @is_held(robot) {
      "held"
    } else {
      "unknown_frame"
    }

    @tell(driver, "refused {number} {why}")
    return @tell(robot, "stop refused")
  }

  @pairs[at].oldest_frame = frame
  @move_counts.increment(robot)
  @tell(driver, "sent {number}")
  @tell(robot, "move {@move_counts[robot]} forward 1 1 {@ticks[frame - 1]}")
}

pub fn Dispatcher.supervise(edit self, name: Str, line: Str) {
  held_before = @stuck_robots().filter(robot => @is_held(robot))
  answer = match line.words().list() {
    ["list"] => @listing()
    ["assign", robot, driver] => @assign(robot, driver)
    ["hold", robot] if not ["r1", "r2", "r3"].has(robot) => "error unknown_robot"
    ["hold", ..] => {
      @holds.push_unique(line.replace("hold", name))
      "ok"
    }
    else => if @holds.find(line.replace("resume", name)) is some(at) {
      _ = @holds.remove(at)
      "ok"
    } else {
      "error not_holding"
    }
  }

  @tell(name, answer)
  for robot in @stuck_robots().filter(robot => @is_held(robot) != held_before.has(robot)) {
    if @is_held(robot) { @stops_due[robot] = "held" }
    at = @pairs.find_where(pair => pair.robot == robot) else continue
    @tell(copy @pairs[at].driver, if @is_held(robot) { "held" } else { "resumed" })
    if not @is_held(robot) { @pairs[at].oldest_frame = @first_new_frame(robot) }
  }
}

fn Dispatcher.assign(edit self, robot: Str, driver: Str) -> Text {
  if not @stuck_robots().has(robot) { return "error not_stuck" }
  if not @drivers.has(driver) { return "error no_driver" }
  if @robot_of(driver) is not none { return "error already_driving" }
  if @driver_of(robot) is some(former) { @tell(former, "idle reassigned") }
  @pairs.retain(pair => pair.robot != robot)
  @pair(robot, driver)
  "ok"
}

fn Dispatcher.listing(self) -> Text {
  robots = @stuck_robots().sorted().map(robot => match @robot_line.find(robot) {
    some(at) => "robot {robot} 0 waiting {at + 1}"
    none => "robot {robot} 0 driven {@driver_of(robot) else "nobody"}"
  })

  drivers = @drivers.sorted().map(driver => match (@driver_line.find(driver), @robot_of(driver)) {
    (some(at), _) => "driver {driver} waiting {at + 1}"
    (none, some(robot)) => "driver {driver} driving {robot}"
    (none, none) => "driver {driver} idle"
  })

  (robots + drivers + @holds.sorted().map(hold => "hold {hold}") + ["end"]).join("\n")
}

fn Dispatcher.pair(edit self, robot: Str, driver: Str) {
  @robot_line.retain(name => name != robot)
  @driver_line.retain(name => name != driver)
  @pairs.push(Pair { robot, driver, oldest_frame: @first_new_frame(robot) })
  @tell(driver, "paired {robot} 1000 1000")
  if @is_held(robot) { @tell(driver, "held") }
  @stops_due[robot] = "new_driver"
}

// Pairs those who are waiting, sends the stops that are due, and returns what each client has
// heard.
pub fn Dispatcher.settle(edit self) -> Map<Text, Text> {
  for robot in @robot_line.filter(robot => not @is_held(robot)) {
    driver = @driver_line.first() else break
    @pair(robot, copy driver)
  }

  for robot, why in replace(edit @stops_due, Map()) {
    @tell(robot, "stop {why}")
    if @driver_of(robot) is some(driver) { @tell(driver, "stopped {why}") }
  }

  replace(edit @heard, Map())
}

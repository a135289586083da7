// A model of who has whom and what each client hears, written from README.md and NOTES.md. It calls
// none of the relay's code. It has no clock, so it only holds for the first 500 ms.

pub type Dispatcher {
  robot_line: List<Text> = [],
  driver_line: List<Text> = [],
  pairs: List<Pair> = [],
  frames: List<Text> = [],  // the robot that sent each, or "" once that connection has ended
  ticks: List<Int> = [],    // each frame's
  move_counts: Map<Text, Int> = Map(),
  stops_due: Map<Text, Text> = Map(),
  heard: Map<Text, Text> = Map(),
}

type Pair { robot: Text, driver: Text, oldest_frame: Int }

pub fn Dispatcher.new() -> Dispatcher { Dispatcher {} }

pub fn Dispatcher.frame_count(self) -> Int { @frames.size }

fn Dispatcher.tell(edit self, name: Str, line: Str) { @heard.get_or_insert(name, "") += "{line}\n" }

fn Dispatcher.driver_of(self, robot: Str) -> Text? {
  @pairs.first_where(pair => pair.robot == robot)?.driver
}

fn Dispatcher.robot_of(self, driver: Str) -> Text? {
  @pairs.first_where(pair => pair.driver == driver)?.robot
}

pub fn Dispatcher.add_robot(edit self, robot: Str) {
  @tell(robot, "welcome {robot}")
  @robot_line.push(robot)
  @move_counts[robot] = 0
  @stops_due[robot] = "connected"
}

pub fn Dispatcher.add_driver(edit self, driver: Str) { @tell(driver, "welcome {driver}") }

pub fn Dispatcher.remove_robot(edit self, robot: Str) {
  if @driver_of(robot) is some(driver) { @tell(driver, "idle robot_left") }
  @pairs.retain(pair => pair.robot != robot)
  @robot_line.retain(name => name != robot)
  @frames = @frames.map(name => if name == robot { "" } else { name })
}

pub fn Dispatcher.remove_driver(edit self, driver: Str) {
  if @robot_of(driver) is some(robot) {
    @robot_line.push(robot)
    @stops_due[robot] = "driver_left"
  }

  @pairs.retain(pair => pair.driver != driver)
  @driver_line.retain(name => name != driver)
}

pub fn Dispatcher.frame(edit self, robot: Str, tick: Int) {
  @frames.push(robot)
  @ticks.push(tick)
  if @driver_of(robot) is some(driver) { @tell(driver, "frame {@frames.size} {robot}") }
}

pub fn Dispatcher.say(edit self, driver: Str, word: Str) {
  match (word, @robot_of(driver)) {
    ("ready", some(_)) => @tell(driver, "error already_driving")
    ("ready", none) => {
      @tell(driver, "waiting")
      if not @driver_line.has(driver) { @driver_line.push(driver) }
    }
    ("release", _) => {
      @tell(driver, "idle released")
      @remove_driver(driver)
    }
    ("done", some(robot)) => {
      @tell(driver, "idle done")
      @tell(robot, "stop driver_left\nstop closing\nbye cleared")
      @pairs.retain(pair => pair.driver != driver)
      @remove_robot(robot)
    }
    ("stop", some(robot)) => @stops_due[robot] = "requested"
    else => @tell(driver, "error not_driving")
  }
}

// The command's number is above every earlier one, and it asks for a tiny move that's always safe.
pub fn Dispatcher.drive(edit self, driver: Str, number: Int, frame: Int) {
  at = @pairs.find_where(pair => pair.driver == driver)
    else return @tell(driver, "refused {number} not_driving")
  Pair { robot, oldest_frame, .. } = copy @pairs[at]
  if frame < oldest_frame or @frames.get(frame - 1) != robot {
    why = if frame < oldest_frame { "out_of_order" } else { "unknown_frame" }
    @tell(driver, "refused {number} {why}")
    return @tell(robot, "stop refused")
  }

  @pairs[at].oldest_frame = frame
  @move_counts.increment(robot)
  @tell(driver, "sent {number}")
  @tell(robot, "move {@move_counts[robot]} forward 1 1 {@ticks[frame - 1]}")
}

// Pairs those who are waiting, sends the stops that are due, and returns what each client has
// heard.
pub fn Dispatcher.settle(edit self) -> Map<Text, Text> {
  while not @robot_line.is_empty() and not @driver_line.is_empty() {
    robot = @robot_line.remove(0)
    driver = @driver_line.remove(0)
    oldest_frame = if @frames.find_last_where(name => name == robot) is some(at) {
      at + 2
    } else {
      0
    }

    @pairs.push(Pair { robot, driver, oldest_frame })
    @tell(driver, "paired {robot} 1000 1000")
    @stops_due[robot] = "new_driver"
  }

  for robot, why in replace(edit @stops_due, Map()) {
    @tell(robot, "stop {why}")
    if @driver_of(robot) is some(driver) { @tell(driver, "stopped {why}") }
  }

  replace(edit @heard, Map())
}

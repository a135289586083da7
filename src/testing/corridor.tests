// A model of a real robot between two walls, written from README.md. It calls none of the relay's
// code. It's the worst robot that the protocol allows: it reaches any speed at once, and brakes no
// harder than it said, at 1000 mm/s².

const units_per_mm = 2000  // Each millisecond's travel is a whole number of these.

pub type Corridor {
  length: Int,
  position: Int,
  pub readonly speed: Int = 0,
  heading: Int = 1,
  target_speed: Int = 0,
  time_left: Int = 0,
  last_move: Int = 0,
  pub readonly tick: Int,
  pub readonly now: Int = 0,  // ms, by its own clock
  heard_at: Map<Int, Int>,    // when it heard each tick
}

// The robot starts in the middle, and has just heard that tick.
pub fn Corridor.new(length_mm: Int, tick: Int) -> Corridor {
  length = length_mm * units_per_mm
  Corridor { length, position: length / 2, tick, heard_at: Map.of_pairs([(tick, 0)]) }
}

pub fn Corridor.ahead(self) -> Int { (@length - @position) / units_per_mm }

pub fn Corridor.behind(self) -> Int { @position / units_per_mm }

pub fn Corridor.drop_box(edit self, ahead_mm: Int) { @length = @position + ahead_mm * units_per_mm }

pub fn Corridor.is_driven(self) -> Bool { @time_left > 0 }

fn number(word: Str) -> Int { word.to_int() else panic("not a number") }

pub fn Corridor.obey(edit self, line: Str) {
  match line.words().list() {
    ["tick", tick] => {
      @tick = number(tick)
      @heard_at[@tick] = @now
    }
    ["stop", _] => @time_left = 0
    ["move", move, direction, speed, time, tick] => {
      heading = if direction == "forward" { 1 } else { -1 }
      if @speed > 0 and heading != @heading { panic("the robot was reversed while it was rolling") }
      if number(move) != @last_move + 1 { panic("a move was skipped or repeated") }
      heard_at = @heard_at.get(number(tick)) else panic("a move has a tick that was never sent")
      @last_move += 1
      @heading = heading
      @target_speed = number(speed)
      @time_left = if @now - heard_at <= 500 { number(time) } else { 0 }
    }
    else => panic("the robot was sent a line that it doesn't know")
  }
}

pub fn Corridor.lose_connection(edit self) { @time_left = 0 }

pub fn Corridor.run_one_ms(edit self) {
  @now += 1
  target = if @time_left > 0 { @target_speed } else { 0 }
  @time_left = max(@time_left - 1, 0)
  before = max(@speed, target)
  @speed = max(before - 1, target)
  @position += @heading * (before + @speed)
  if not (0 <= @position <= @length) { panic("the robot hit a wall") }
}

pub fn Corridor.frame(self) -> Text {
  ended = if @time_left > 0 { @last_move - 1 } else { @last_move }
  direction = if @heading > 0 { "forward" } else { "back" }
  "frame {@tick} {ended} {direction} {@speed} {@ahead()} {@behind()} 0 0 -"
}

// One direction of a network. It keeps lines in order, as TCP does, and may hold each one up.
pub type Delay { lines: Deque<(Int, Text)> = Deque() }

pub fn Delay.new() -> Delay { Delay {} }

pub fn Delay.add(edit self, line: Str, until: Int) { @lines.push_back((until, copy line)) }

pub fn Delay.next(edit self, now: Int) -> Text? {
  if (try @lines.first()).0 > now { return none }
  (try @lines.pop_front()).1
}

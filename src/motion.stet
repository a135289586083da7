// How robots move, and how fast one may go in the room that it has.

pub type Speed = Int where 0 <= it <= 10_000     // mm/s
pub type Braking = Int where 1 <= it <= 100_000  // mm/s²
pub type MoveTime = Int where 1 <= it <= 500     // ms

// `braking` is the least that the robot can count on, with any load and on any floor.
pub data Drivetrain { top_speed: Speed, braking: Braking } where top_speed > 0

// Whether a robot stays within `room` mm if it holds `speed` for `time` ms and then brakes to a
// standstill. That's speed × time / 1000 + speed² / (2 × braking), multiplied out so that nothing
// is rounded.
pub spec fn stops_within(speed: Int, time: Int, braking: Int, room: Int) -> Bool {
  2 * braking * speed * time + 1000 * speed * speed <= 2000 * braking * room
}

// The distance in mm that a robot covers if it holds `speed` for `time` ms and then brakes.
pub fn travel(speed: Speed, time: Int, braking: Braking) -> Size {
  require 0 <= time <= 500
  claim stops_within(speed, time, braking, result)
  claim not stops_within(speed, time, braking, result - 1)

  (speed * (2 * braking * time + 1000 * speed)).ceil_div(2000 * braking)
}

// The highest speed up to `limit` at which a move stays within `room` mm, or 0 if there's none.
pub fn safe_speed(limit: Speed, time: MoveTime, braking: Braking, room: Int) -> Speed {
  claim result <= limit
  claim result == 0 or stops_within(result, time, braking, room)
  claim result == limit or not stops_within(result + 1, time, braking, room)

  // A binary search, between a speed that is known to fit and one that is known not to.
  var safe: Speed = 0, unsafe: Int = limit + 1
  while unsafe - safe > 1 {
    middle = (safe + unsafe) / 2
    if travel(middle, time, braking) <= room { safe = middle } else { unsafe = middle }
  }

  safe
}

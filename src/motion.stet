// How robots move.

pub type Speed = Int where 0 <= it <= 10_000     // mm/s
pub type Braking = Int where 1 <= it <= 100_000  // mm/s²

// `braking` is the least that the robot can count on, with any load and on any floor.
pub data Drivetrain { top_speed: Speed, braking: Braking }

// A robot's recent frames and moves, and the clearance that they leave.
import ./motion { Drivetrain, MoveTime, Speed, stops_within, travel }

pub const max_frame_age = 500  // ms
const max_views = 256

pub type Time = Int where 0 <= it <= 1 << 48         // ms since the relay started
pub type Clearance = Int where 0 <= it <= 1_000_000  // mm
pub type Direction = forward | back | left | right

pub data Clearances { forward: Clearance, back: Clearance, left: Clearance, right: Clearance }

pub fn Clearances.toward(self, direction: Direction) -> Clearance {
  match direction {
    :forward => @forward
    :back => @back
    :left => @left
    :right => @right
  }
}

// What a robot reported about one instant.
pub data Frame {
  // The last tick that the robot had heard. It's no later than the instant itself, so an age that's
  // counted from it includes any delay on the way here, whatever the robot's own clock says.
  taken_at: Time,
  moves_ended: Size,  // This many moves had run out of time, or been replaced or stopped.
  direction: Direction,
  speed: Speed,
  clearances: Clearances,
}

pub fn Frame.is_stale(self, now: Time) -> Bool { now - @taken_at > max_frame_age }

// A frame, with the number that drivers know it by.
pub data View { number: Size, frame: Frame }

// `travel` is the most that the move can add to the robot's path, in mm. Each move is charged for
// its own braking, since the next one may not arrive in time to replace it.
pub data Move { number: Size, direction: Direction, speed: Speed, time: MoveTime, travel: Size }

// What has become of a frame's clearance. The age is in ms, and the distances are in mm.
pub data Budget {
  frame: Size,
  age: Size,
  clearance: Clearance,
  drift: Size,    // how much closer something may have come in that time
  ordered: Size,  // the braking that the robot already needed, and the moves that hadn't ended
}

pub fn Budget.remaining(self) -> Int { @clearance - @drift - @ordered }

pub type Track {
  pub readonly drivetrain: Drivetrain,
  pub readonly approach_speed: Speed,
  pub readonly views: List<View> = [],  // oldest first
  pub readonly history: ProofOnly<List<Move>> = proof_only([]),  // every move there has been
  forgotten: Size = 0,  // This many moves had ended before the oldest view, so they aren't kept.
  moves: List<Move> = [],
}
  // No move is forgotten while it still counts against a view.
  claim @forgotten <= @history.size and @moves == @history[@forgotten..]
  claim every view in @views { @forgotten <= view.frame.moves_ended <= @history.size }
  claim every move in @history {
    stops_within(move.speed, move.time, @drivetrain.braking, move.travel)
  }

pub fn Track.new(drivetrain: Drivetrain, approach_speed: Speed) -> Track {
  Track { drivetrain, approach_speed }
}

// The clearance that remains of a frame's, going by all the moves that there have ever been.
pub spec fn Track.room(self, frame: Frame, direction: Direction, now: Int) -> Int {
  drift = ((now - frame.taken_at) * @approach_speed).ceil_div(1000)
  momentum = (frame.speed * frame.speed).ceil_div(2 * @drivetrain.braking)
  ordered = @moves_after(frame).sum(move => move.travel)
  frame.clearances.toward(direction) - drift - momentum - ordered
}

pub spec fn Track.moves_after(self, frame: Frame) -> [Move] {
  @history[min(frame.moves_ended, @history.size)..]
}

// Returns false if the frame goes back in time, or has ended a move that was never ordered.
pub fn Track.add_view(edit self, view: View, now: Time) -> Bool {
  claim if result { @views.last() == view } else { identical(self, old self) }
  claim @history == old @history
  claim every kept in @views { kept == view or (old @views).has(kept) }

  frame = view.frame
  if not (@forgotten <= frame.moves_ended <= @forgotten + @moves.size) { return false }
  if @views.last() is some(latest) {
    if frame.taken_at < latest.frame.taken_at { return false }
    if frame.moves_ended < latest.frame.moves_ended { return false }
  }

  @views.retain(kept => not kept.frame.is_stale(now))
  if @views.size >= max_views { _ = @views.remove(0) }
  @views.push(view)

  ended = @views.map(kept => kept.frame.moves_ended).min() else panic("a view was just added")
  @moves.remove_range(0, ended - @forgotten)
  @forgotten = ended
  true
}

fn Track.budget(self, view: View, direction: Direction, now: Time) -> Budget {
  require view.frame.taken_at <= now
  proved require @views.has(view)
  claim result.remaining() == @room(view.frame, direction, now)

  frame = view.frame
  age = now - frame.taken_at
  unended = @moves[frame.moves_ended - @forgotten..]
  Budget {
    frame: view.number,
    age,
    clearance: frame.clearances.toward(direction),
    drift: (age * @approach_speed).ceil_div(1000),
    ordered: travel(frame.speed, 0, @drivetrain.braking) + unended.sum(move => move.travel),
  }
}

// A robot's recent frames and moves, and the clearance that they leave.
import ./motion { Braking, Drivetrain, MoveTime, Speed, safe_speed, stops_within, travel }

pub const max_frame_age = 500  // ms
const max_views = 256
const max_moves = 256

pub type Time = Int where 0 <= it <= 1 << 48         // ms since the relay started
pub type Clearance = Int where 0 <= it <= 1_000_000  // mm
pub type Direction = forward | back | left | right

pub data Clearances { forward: Clearance, back: Clearance, left: Clearance, right: Clearance }

pub fn Clearances.toward(self, direction: Direction) -> Clearance {
  // The other claims find a direction's clearance by this function too, so it needs its own.
  claim (direction is :forward and result == @forward)
    or (direction is :back and result == @back)
    or (direction is :left and result == @left)
    or (direction is :right and result == @right)

  match direction {
    :forward => @forward
    :back => @back
    :left => @left
    :right => @right
  }
}

// What a robot reported about one instant.
pub data Frame {
  // The last tick that the robot had heard. It's no later than the instant itself, so an age that's
  // counted from it includes any delay on the way here, whatever the robot's own clock says.
  taken_at: Time,
  moves_ended: Size,  // This many moves had run out of time, or been replaced or stopped.
  direction: Direction,
  speed: Speed,
  clearances: Clearances,
}

pub fn Frame.is_stale(self, now: Time) -> Bool { now - @taken_at > max_frame_age }

// A frame, with the number that drivers know it by.
pub data View { number: Size, frame: Frame }

pub data Move {
  number: Size,
  direction: Direction,
  speed: Speed,
  time: MoveTime,
  tick: Time,  // that of the frame that the driver named, so the robot can tell if the move is late
  sent_at: Time,
  // The most that the move can add to the robot's path, in mm. Each move is charged for its own
  // braking, since the next one may not arrive in time to replace it.
  travel: Size,
}

// Whether what's left of a move as of this frame, and the braking after it, fit in `room` mm.
// That's speed × left / 1000 + v² / (2 × braking), multiplied out so that nothing is rounded.
pub spec fn Move.ends_within(self, frame: Frame, braking: Int, room: Int) -> Bool {
  elapsed = if frame.taken_at > @sent_at { frame.taken_at - @sent_at } else { 0 }
  left = if elapsed < @time { @time - elapsed } else { 0 }
  v = if frame.speed > @speed { frame.speed } else { @speed }
  2 * braking * @speed * left + 1000 * v * v <= 2000 * braking * room
}

// Whether a frame shows that a move hasn't ended, and has less room than it still needs.
pub spec fn Move.is_blocked(self, frame: Frame, braking: Int) -> Bool {
  frame.moves_ended < @number
    and not @ends_within(frame, braking, frame.clearances.toward(@direction))
}

// The figures of a frame that blocks a move, in mm.
pub data Obstacle { frame: Size, clearance: Clearance, needed: Size }

// Whether this view blocks the move, and those are its true figures.
pub spec fn Move.is_blocked_by(self, obstacle: Obstacle, view: View, braking: Int) -> Bool {
  @is_blocked(view.frame, braking)
    and obstacle.frame == view.number
    and obstacle.clearance == view.frame.clearances.toward(@direction)
    and @ends_within(view.frame, braking, obstacle.needed)
    and not @ends_within(view.frame, braking, obstacle.needed - 1)
}

pub fn Move.obstacle_in(self, view: View, braking: Braking) -> Obstacle? {
  claim (result is not none) == @is_blocked(view.frame, braking)
  claim if result is some(obstacle) { @is_blocked_by(obstacle, view, braking) }

  frame = view.frame
  if frame.moves_ended >= @number { return none }

  time_left = (@sent_at + @time - frame.taken_at).clamp(0, @time)
  fastest = max(@speed, frame.speed)
  needed = (2 * braking * @speed * time_left + 1000 * fastest * fastest).ceil_div(2000 * braking)
  clearance = frame.clearances.toward(@direction)
  if clearance < needed { Obstacle { frame: view.number, clearance, needed } } else { none }
}

// What has become of a frame's clearance. The age is in ms, and the distances are in mm.
pub data Budget {
  frame: Size,
  age: Size,
  clearance: Clearance,
  drift: Size,    // how much closer something may have come in that time
  ordered: Size,  // the braking that the robot already needed, and the moves that hadn't ended
}

pub fn Budget.remaining(self) -> Int { @clearance - @drift - @ordered }

// The number of a driver's or a supervisor's connection. One that opened later has a higher number.
pub type ConnectionId = Size

// What a driver asks for, and the number of the frame that they were looking at.
pub data Command {
  connection_id: ConnectionId,  // the one that it came on, since each numbers its commands afresh
  number: Size,
  frame: Size,
  direction: Direction,
  speed: Speed,
  time: MoveTime,
} where speed > 0

// What held a move below the speed that was asked for.
pub type Trim = top_speed | clearance

pub data Grant { move: Move, trim: Trim?, budget: Budget }

pub type Refusal =
  | not_driving
  | out_of_order
  | held
  | stale
  | unknown_frame
  | other_direction
  | too_many_moves
  | no_clearance(Budget)

pub type Verdict = granted(Grant) | refused(Refusal)

pub type Track {
  pub readonly drivetrain: Drivetrain,
  pub readonly approach_speed: Speed,
  pub readonly views: List<View> = [],  // oldest first
  pub readonly reported: ProofOnly<List<View>> = proof_only([]),  // every view there has been
  last_dropped: View? = none,  // the newest view that's no longer kept
  pub readonly history: ProofOnly<List<Move>> = proof_only([]),  // every move there has been
  forgotten: Size = 0,  // This many moves had ended before the oldest view, so they aren't kept.
  moves: List<Move> = [],
}
  // No move is forgotten while it still counts against a view.
  claim @forgotten <= @history.size and @moves == @history[@forgotten..]
  claim every view in @views { @forgotten <= view.frame.moves_ended <= @history.size }

  claim if @views.is_empty() {
    @reported.size == 0 and @forgotten == 0
  } else {
    any view in @views { view.frame.moves_ended == @forgotten }
  }

  // The views that are kept are the newest, and a number names one view at most.
  claim @views.size <= @reported.size and @views == @reported[@reported.size - @views.size..]
  claim @last_dropped == @reported[..@reported.size - @views.size].last()
  claim every later in 0..@reported.size {
    every earlier in 0..later { @reported[earlier].number < @reported[later].number }
  }

  // The latest view is the freshest.
  claim every view in @views {
    view.frame.taken_at <= @views[@views.size - 1].frame.taken_at
  }

  // No move is charged less than it can travel.
  claim every move in @history {
    stops_within(move.speed, move.time, @drivetrain.braking, move.travel)
  }

pub fn Track.new(drivetrain: Drivetrain, approach_speed: Speed) -> Track {
  Track { drivetrain, approach_speed }
}

// The clearance that remains of a frame's, going by all the moves that there have ever been.
pub spec fn Track.room(self, frame: Frame, direction: Direction, now: Int) -> Int {
  drift = ((now - frame.taken_at) * @approach_speed).ceil_div(1000)
  momentum = (frame.speed * frame.speed).ceil_div(2 * @drivetrain.braking)
  ordered = @moves_after(frame).sum(move => move.travel)
  frame.clearances.toward(direction) - drift - momentum - ordered
}

pub spec fn Track.moves_after(self, frame: Frame) -> [Move] {
  @history[min(frame.moves_ended, @history.size)..]
}

pub spec fn Track.last_number(self) -> Int { @views.last()?.number else -1 }

pub spec fn Track.can_follow(self, frame: Frame) -> Bool {
  frame.moves_ended <= @history.size
    and if @views.last() is some(latest) {
      latest.frame.taken_at <= frame.taken_at and latest.frame.moves_ended <= frame.moves_ended
    }
}

// Returns false if the frame goes back in time, or has ended a move that was never ordered.
pub fn Track.add_view(edit self, view: View, now: Time) -> Bool {
  proved require @last_number() < view.number
  claim result == (old self).can_follow(view.frame)
  claim if result { @views.last() == view } else { identical(self, old self) }
  claim if result { @reported == old @reported + [view] }
  claim @history == old @history
  claim every kept in @views { kept == view or (old @views).has(kept) }

  // A view is dropped only when it's stale, or there are 256 newer ones.
  claim if @last_dropped != old @last_dropped {
    @last_dropped is some(dropped) and (now - dropped.frame.taken_at > 500 or @views.size == 256)
  }

  frame = view.frame
  if not (@forgotten <= frame.moves_ended <= @forgotten + @moves.size) { return false }
  if @views.last() is some(latest) {
    if frame.taken_at < latest.frame.taken_at { return false }
    if frame.moves_ended < latest.frame.moves_ended { return false }
  }

  stale_count = @views.find_where(kept => not kept.frame.is_stale(now)) else @views.size
  drop_count = max(stale_count, @views.size + 1 - max_views)
  if drop_count > 0 { @last_dropped = @views[drop_count - 1] }
  @views.remove_range(0, drop_count)
  @views.push(view)
  @reported = proof_only(@reported + [view])

  ended = @views.map(kept => kept.frame.moves_ended).min() else panic("a view was just added")
  @moves.remove_range(0, ended - @forgotten)
  @forgotten = ended
  true
}

// Whether each figure in a budget is the true one for that view.
spec fn Track.is_budget_of(
  self,
  budget: Budget,
  view: View,
  direction: Direction,
  now: Int,
) -> Bool {
  budget.frame == view.number
    and budget.age == now - view.frame.taken_at
    and budget.clearance == view.frame.clearances.toward(direction)
    and budget.drift == (budget.age * @approach_speed).ceil_div(1000)
    and budget.clearance - budget.drift - budget.ordered == @room(view.frame, direction, now)
}

fn Track.budget(self, view: View, direction: Direction, now: Time) -> Budget {
  require view.frame.taken_at <= now
  proved require @views.has(view)
  claim result.remaining() == @room(view.frame, direction, now)
  claim @is_budget_of(result, view, direction, now)

  frame = view.frame
  age = now - frame.taken_at
  unended = @moves[frame.moves_ended - @forgotten..]
  Budget {
    frame: view.number,
    age,
    clearance: frame.clearances.toward(direction),
    drift: (age * @approach_speed).ceil_div(1000),
    ordered: travel(frame.speed, 0, @drivetrain.braking) + unended.sum(move => move.travel),
  }
}

// A clearance is measured along one direction, so it says nothing once the robot has gone another.
pub spec fn Track.kept_to(self, frame: Frame, direction: Direction) -> Bool {
  (frame.speed == 0 or frame.direction == direction)
    and every move in @moves_after(frame) { move.direction == direction }
}

fn Track.has_kept_to(self, view: View, direction: Direction) -> Bool {
  proved require @views.has(view)
  claim result == @kept_to(view.frame, direction)

  frame = view.frame
  (frame.speed == 0 or frame.direction == direction)
    and @moves[frame.moves_ended - @forgotten..].all(move => move.direction == direction)
}

// Whether this frame shows that a move at that speed is safe now.
pub spec fn Track.allows(self, frame: Frame, command: Command, speed: Int, now: Int) -> Bool {
  @kept_to(frame, command.direction)
    and stops_within(speed, command.time, @drivetrain.braking, @room(frame, command.direction, now))
}

pub spec fn Track.view_named_by(self, command: Command) -> View? {
  @views.first_where(view => view.number == command.frame)
}

// Whether the frame that the driver named is fresh and allows that speed. The latest frame has to
// allow it too, since it may show an obstacle that the driver hasn't seen yet.
pub spec fn Track.is_safe(self, command: Command, speed: Int, now: Int) -> Bool {
  @view_named_by(command) is some(seen)
    and @views.last() is some(latest)
    and now - seen.frame.taken_at <= 500
    and @allows(seen.frame, command, speed, now)
    and @allows(latest.frame, command, speed, now)
}

// Whether these are the figures of the named frame or the latest, whichever leaves less room.
spec fn Track.is_true_budget(self, budget: Budget, command: Command, now: Int) -> Bool {
  direction = command.direction
  @view_named_by(command) is some(seen)
    and @views.last() is some(latest)
    and (@is_budget_of(budget, seen, direction, now)
      or @is_budget_of(budget, latest, direction, now))
    and budget.remaining()
      == min(@room(seen.frame, direction, now), @room(latest.frame, direction, now))
}

// Whether a grant has the true figures, and names what held its speed down, if anything did.
pub spec fn Track.explains_grant(self, grant: Grant, command: Command, now: Int) -> Bool {
  speed = grant.move.speed
  @is_true_budget(grant.budget, command, now) and match grant.trim {
    none => speed == command.speed
    some(:top_speed) => speed == @drivetrain.top_speed < command.speed
    some(:clearance) => speed < command.speed
      and not stops_within(speed + 1, command.time, @drivetrain.braking, grant.budget.remaining())
  }
}

// Whether what README.md says of that refusal is so.
pub spec fn Track.explains_refusal(self, why: Refusal, command: Command, now: Int) -> Bool {
  match why {
    :unknown_frame => every view in @reported { view.number != command.frame }
    :stale => match @view_named_by(command) {
      some(seen) => now - seen.frame.taken_at > 500
      none => @last_dropped is some(dropped) and command.frame <= dropped.number
    }
    :other_direction => @view_named_by(command) is some(seen)
      and @views.last() is some(latest)
      and not (@kept_to(seen.frame, command.direction)
        and @kept_to(latest.frame, command.direction))
    :too_many_moves => any view in @views { @moves_after(view.frame).size >= 256 }
    :no_clearance(budget) => @is_true_budget(budget, command, now)
      and not stops_within(1, command.time, @drivetrain.braking, budget.remaining())
    :not_driving | :out_of_order | :held => false
  }
}

fn Track.judge(self, command: Command, now: Time) -> Verdict {
  claim if result is :granted(grant) { @explains_grant(grant, command, now) }
  claim if result is :refused(why) { @explains_refusal(why, command, now) }
  claim if result is :granted(grant) { @is_fair(grant.move, command, now) }
  claim if result is :granted(grant) { (grant.trim is none) == (grant.move.speed == command.speed) }
  claim if result is :refused(why) {
    not @is_safe(command, 1, now) or (why is :too_many_moves and @moves.size >= 256)
  }

  seen = @views.first_where(view => view.number == command.frame) else {
    is_forgotten = @last_dropped is some(dropped) and command.frame <= dropped.number
    return :refused(if is_forgotten { :stale } else { :unknown_frame })
  }

  if seen.frame.is_stale(now) { return :refused(:stale) }

  latest = @views[@views.size - 1]
  direction = command.direction
  if not (@has_kept_to(seen, direction) and @has_kept_to(latest, direction)) {
    return :refused(:other_direction)
  }

  if @moves.size >= max_moves { return :refused(:too_many_moves) }

  as_seen = @budget(seen, direction, now)
  as_latest = @budget(latest, direction, now)
  budget = if as_latest.remaining() < as_seen.remaining() { as_latest } else { as_seen }
  limit = min(command.speed, @drivetrain.top_speed)
  speed = safe_speed(limit, command.time, @drivetrain.braking, budget.remaining())
  if speed == 0 { return :refused(:no_clearance(budget)) }

  move = Move {
    number: @forgotten + @moves.size + 1,
    direction,
    speed,
    time: command.time,
    tick: seen.frame.taken_at,
    sent_at: now,
    travel: travel(speed, command.time, @drivetrain.braking),
  }

  trim: Trim? = if speed < limit {
    :clearance
  } else if speed < command.speed {
    :top_speed
  } else {
    none
  }

  :granted(Grant { move, trim, budget })
}

// Whether a move is the one that was asked for, with the named frame's tick, at the highest speed
// that's safe.
pub spec fn Track.is_fair(self, move: Move, command: Command, now: Int) -> Bool {
  limit = min(command.speed, @drivetrain.top_speed)
  move.number == @history.size + 1
    and move.direction == command.direction
    and move.time == command.time
    and @view_named_by(command)?.frame.taken_at == move.tick
    and move.sent_at == now
    and 0 < move.speed <= limit
    and stops_within(move.speed, move.time, @drivetrain.braking, move.travel)
    and @is_safe(command, move.speed, now)
    and (move.speed == limit or not @is_safe(command, move.speed + 1, now))
}

// Decides on a command. A move that's granted counts against every later one.
pub fn Track.decide(edit self, command: Command, now: Time) -> Verdict {
  claim match result {
    :granted(grant) =>
      (old self).is_fair(grant.move, command, now) and @history == old @history + [grant.move]
    :refused(_) => identical(self, old self)
  }

  // The reason that's given is the true one.
  claim match result {
    :granted(grant) => (old self).explains_grant(grant, command, now)
    :refused(why) => (old self).explains_refusal(why, command, now)
  }

  // A command that's safe at any speed is granted, unless too many moves are still counted.
  claim if (old self).is_safe(command, 1, now) and old @moves.size < 256 { result is :granted(_) }

  // Whatever else is charged, all that the robot may still do fits in what it last saw.
  claim if result is :granted(grant) {
    @views.last() is some(latest)
      and @moves_after(latest.frame).sum(move => move.travel)
        <= latest.frame.clearances.toward(grant.move.direction)
  }

  // So the latest frame doesn't block the move.
  claim if result is :granted(grant) {
    @views.last() is some(latest) and not grant.move.is_blocked(latest.frame, @drivetrain.braking)
  }

  verdict = @judge(command, now)
  if verdict is :granted(grant) {
    @moves.push(grant.move)
    @history = proof_only(@history + [grant.move])
  }

  verdict
}

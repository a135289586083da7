// One robot's controls: who has them, and what the robot is to be told next.
//
// A driver's commands wait here, and each is judged only when the robot's connection is ready to
// send it. So no decision can grow old in a queue. The rule of order is in sequence.stet, and the
// rules of speed and staleness are in track.stet.
import ./sequence { Past, Sequence, moment_on, postdates }
import ./track { Command, ConnectionId, Grant, Move, Obstacle, Refusal, Time, Track, View }

const max_silence = 500  // ms

pub type Request = drive(Command) | stop(connection_id: ConnectionId)

pub spec fn Request.connection_id(self) -> ConnectionId {
  match self {
    :drive(command) => command.connection_id
    :stop(connection_id) => connection_id
  }
}

pub type StopReason =
  | connected
  | new_driver
  | driver_left
  | driver_silent
  | robot_silent
  | requested(connection_id: ConnectionId)
  | held
  | obstacle(Obstacle)

// A refusal stops the robot too. Otherwise it would go on with a move that its driver no longer
// wants.
pub type Order = move(Command, Grant) | refuse(Command, Refusal) | stop(StopReason)

// Whether a driver is told of this order on that connection. An answer is only for the one that
// asked.
pub fn Order.is_told_on(self, connection_id: ConnectionId) -> Bool {
  match self {
    :move(command, _) | :refuse(command, _) => command.connection_id == connection_id
    :stop(:requested(asked_on)) => asked_on == connection_id
    :stop(_) => true
  }
}

// A request, and whether `Sequence.cuts_off` ruled it out as it arrived.
data Waiting { request: Request, is_cut_off: Bool }

pub type Pairing {
  pub readonly driver: Text,
  pub readonly heard_at: Time,
  sequence: Sequence,
  waiting: List<Waiting> = [],
}
  // What was found as a command arrived is still true, whatever has happened since.
  claim every entry in @waiting {
    entry.request.connection_id() <= @sequence.connection_id
      and if entry.request is :drive(command) {
        entry.is_cut_off == not postdates(command, @sequence.past.moments)
      }
  }

spec fn Pairing.past(self) -> Past { @sequence.past }

fn Pairing.is_silent(self, now: Time) -> Bool { now - @heard_at > max_silence }

pub type Robot {
  pub readonly track: Track,
  pub readonly pairing: Pairing? = none,
  pub readonly now: Time = 0,
  pub readonly is_held: Bool,
  stop_due: StopReason? = :connected,
  moved_by: ProofOnly<Text?> = proof_only(none),  // the driver, if the last order was a move
  last_move: Move? = none,                        // the last order, if it was a move
}
  // A robot that's moving, with no stop on its way, still has the driver who moved it, and has
  // heard from them and sent a fresh frame within the last 500 ms.
  claim if @moved_by is some(driver) and @stop_due is none {
    @pairing is some(pairing)
      and pairing.driver == driver
      and @now - pairing.heard_at <= 500
      and @track.views.last() is some(latest)
      and @now - latest.frame.taken_at <= 500
  }

  // And its latest frame has room for the rest of that move.
  claim if @last_move is some(move) and @stop_due is none {
    @track.views.last() is some(latest)
      and not move.is_blocked(latest.frame, @track.drivetrain.braking)
  }
  claim every method except [next_order] { @last_move == old @last_move }

  // A robot that's held has been sent no move since its last stop, or has a stop on its way.
  claim if @is_held { @last_move is none or @stop_due is not none }
  claim every method except [hold, resume] { @is_held == old @is_held }

  // The robot's next frame will be in order, so resuming never lowers that limit.
  claim if @pairing is some(pairing) { pairing.sequence.admits_next_frame(@track) }

  // A stop that the driver asks for takes its turn among their requests.
  claim @stop_due is not some(:requested(_))

  // Silence or a change of driver makes a stop due, and only sending it takes it away.
  claim every method except [next_order] {
    if (old self).must_stop(@now) or @driver() != (old self).driver() { @stop_due is not none }
  }

  // Nothing rewrites the past that later commands are judged against.
  claim every method {
    only_grew((old @track).history, @track.history)
      and only_grew((old @track).reported, @track.reported)
      and @track.drivetrain == (old @track).drivetrain
      and @track.approach_speed == (old @track).approach_speed
  }
  claim every method {
    if old @pairing is some(before) and @pairing is some(after) {
      only_grew(before.past().judged, after.past().judged)
        and only_grew(before.past().forwarded, after.past().forwarded)
    }
  }
  claim every method except [submit, reconnect] {
    if old @pairing is some(before) and @pairing is some(after) {
      after.past().moments == before.past().moments
    }
  }
  claim every method except [resume] {
    if old @pairing is some(before) and @pairing is some(after) {
      after.past().views_before == before.past().views_before
    }
  }
  claim every method except [pair, unpair, reconnect] {
    @connection_id() == (old self).connection_id()
  }

  // Only a request from the driver ends their silence.
  claim every method except [submit] {
    if old @pairing is some(before) and @pairing is some(after) {
      after.heard_at == before.heard_at
    }
  }

  // A stop falls due for a silence only if there is one. A change of driver gives its own reason,
  // as does a hold, and `report` has its own claim.
  claim every method except [pair, unpair, hold, report] {
    if @stop_due is some(reason) {
      old @stop_due == reason or (old self).explains_silence(reason, @now)
    }
  }

spec fn Robot.explains_silence(self, reason: StopReason, now: Int) -> Bool {
  match reason {
    :driver_silent => @pairing is some(pairing) and now - pairing.heard_at > 500
    :robot_silent => @track.views.last() is some(latest) and now - latest.frame.taken_at > 500
    :connected | :new_driver | :driver_left | :requested(_) | :held | :obstacle(_) => false
  }
}

spec fn only_grew<T: Exact + Equal>(before: [T], after: [T]) -> Bool {
  before.size <= after.size and after[..before.size] == before
}

pub fn Robot.new(take track: Track, is_held: Bool = false) -> Robot {
  claim result.stop_due is some(:connected) and identical(result.track, old track)
  claim result.is_held == is_held

  Robot { track, is_held }
}

pub fn Robot.driver(self) -> Text? { @pairing?.driver }

pub spec fn Robot.requests(self) -> [Request] {
  if @pairing is some(pairing) { pairing.waiting.map(entry => entry.request) } else { [] }
}

pub spec fn Robot.connection_id(self) -> ConnectionId? { @pairing?.sequence.connection_id }

// Whether this is just as it was in `before`, apart from its driver's new connection.
pub spec fn Robot.is_reconnected(self, before: Robot, connection_id: ConnectionId) -> Bool {
  before.pairing is some(was)
    and @pairing is some(pairing)
    and identical(self, Robot { ..before, pairing: @pairing })
    and identical(pairing, Pairing { ..was, sequence: pairing.sequence })
    and pairing.sequence.is_reconnected(was.sequence, connection_id, @track)
}

pub spec fn Robot.is_stopping_for(self, reason: StopReason) -> Bool { @stop_due == reason }

// Whether a command would be out of order on any frame that the robot has reported so far.
pub spec fn Robot.has_no_usable_frame(self) -> Bool {
  if @pairing is some(pairing) { pairing.past().views_before == @track.reported }
}

// Whether a stop is due, or either side has gone silent since the last time that we looked.
pub spec fn Robot.must_stop(self, now: Int) -> Bool {
  @stop_due is not none
    or (@pairing is some(pairing) and @now <= pairing.heard_at + 500 < now)
    or (@track.views.last() is some(latest) and @now <= latest.frame.taken_at + 500 < now)
}

// Everything that's told the time does this first, so input that comes late can't hide a silence.
fn Robot.advance(edit self, now: Time) {
  require now >= @now
  claim @now == now

  if @pairing is some(pairing) and pairing.is_silent(now) and not pairing.is_silent(@now) {
    @stop_due = :driver_silent
  }

  if @track.views.last() is some(latest)
      and latest.frame.is_stale(now)
      and not latest.frame.is_stale(@now) {
    @stop_due = :robot_silent
  }

  @now = now
}

// Returns false if the frame contradicts what came before it.
pub fn Robot.report(edit self, view: View, now: Time) -> Bool {
  proved require @track.last_number() < view.number
  claim @now == now and @driver() == (old self).driver()
  claim result == (old @track).can_follow(view.frame)
  claim if result { @track.views.last() == view }
  claim @requests() == (old self).requests()

  // A frame that blocks the move under way makes a stop due, with its own figures. Any other frame
  // leaves the reason as it was, unless there's been a silence.
  claim if result
      and @last_move is some(move)
      and move.is_blocked(view.frame, @track.drivetrain.braking) {
    @stop_due is some(:obstacle(obstacle))
      and move.is_blocked_by(obstacle, view, @track.drivetrain.braking)
  } else if @stop_due is some(reason) {
    old @stop_due == reason or (old self).explains_silence(reason, now)
  }

  @advance(now)
  if not @track.add_view(view, now) { return false }
  if @last_move is some(move)
      and move.obstacle_in(view, @track.drivetrain.braking) is some(obstacle) {
    @stop_due = :obstacle(obstacle)
  }

  true
}

pub fn Robot.pair(edit self, driver: Str, connection_id: ConnectionId, now: Time) {
  proved require @pairing is none
  claim @now == now and @driver() == driver and @stop_due is some(:new_driver)
  claim @connection_id() == connection_id
  claim @pairing is some(pairing) and pairing.waiting.is_empty() and pairing.heard_at == now
  claim @pairing is some(pairing)
    and pairing.past().views_before == @track.reported
    and pairing.past().judged.is_empty()
    and pairing.past().forwarded.is_empty()
    and pairing.past().moments.is_empty()

  @advance(now)
  @pairing = Pairing { driver, heard_at: now, sequence: Sequence(connection_id, @track) }
  @stop_due = :new_driver
}

pub fn Robot.reconnect(edit self, connection_id: ConnectionId) {
  proved require @connection_id() is some(former) and former < connection_id
  claim @is_reconnected(old self, connection_id)

  edit pairing = @pairing else panic("the robot has a driver")
  pairing.sequence.reconnect(connection_id, @track)
}

// Whatever the driver still had waiting is dropped.
pub fn Robot.unpair(edit self) {
  claim @pairing is none and @stop_due is some(:driver_left)

  @pairing = none
  @stop_due = :driver_left
}

pub fn Robot.hold(edit self, now: Time) {
  claim @is_held and @stop_due is some(:held)
  claim @now == now and identical(@pairing, old @pairing) and identical(@track, old @track)

  @advance(now)
  @is_held = true
  @stop_due = :held
}

// The frames so far may show the floor as it was before someone reached in, so none can be used.
pub fn Robot.resume(edit self) {
  claim not @is_held and @driver() == (old self).driver() and identical(@track, old @track)
  claim @requests() == (old self).requests()
  claim @has_no_usable_frame()

  @is_held = false
  if edit @pairing is some(pairing) { pairing.sequence.resume(@track) }
}

pub fn Robot.submit(edit self, driver: Str, request: Request, now: Time) {
  proved require @driver() == driver and @connection_id() == request.connection_id()
  claim @now == now and @driver() == driver
  claim @pairing is some(after) and after.heard_at == now
  claim @requests() == (old self).requests() + [request]
  claim old @pairing is some(before)
    and @pairing is some(after)
    and after.past().moments == before.past().moments + [moment_on(request.connection_id(), @track)]

  @advance(now)
  edit pairing = @pairing else panic("the robot has a driver")
  pairing.heard_at = now
  pairing.sequence.note_moment(@track)
  is_cut_off = request is :drive(command) and pairing.sequence.cuts_off(command)
  pairing.waiting.push(Waiting { request, is_cut_off })
}

pub fn Robot.backlog(self) -> Size {
  if @pairing is some(pairing) { pairing.waiting.size } else { 0 }
}

pub fn Robot.has_order(self) -> Bool { @stop_due is not none or @backlog() > 0 }

// Returns the next order, which the caller has to send at once.
pub fn Robot.next_order(edit self, now: Time) -> Order? {
  claim @now == now and @stop_due is none and @driver() == (old self).driver()
  claim if (old self).must_stop(now) { result is some(:stop(_)) }
  claim if (old self).has_order() { result is not none }
  claim match result {
    some(:move(_, grant)) => @moved_by == @driver() and @last_move == grant.move
    some(_) => @moved_by is none and @last_move is none
    none => @moved_by == old @moved_by and @last_move == old @last_move
  }

  // A robot that's held is sent no move, and a command that's in order is refused for that reason.
  claim if @is_held { result is not some(:move(_, _)) }
  claim if result is some(:refuse(_, why)) and why is not :out_of_order {
    (why is :held) == @is_held
  }

  // After any stop that's due, each request gets one answer, in the order that they came.
  claim if (old self).must_stop(now) or (old self).requests().is_empty() {
    @requests() == (old self).requests()
  } else {
    @requests() == (old self).requests()[1..] and match (old self).requests()[0] {
      :stop(connection_id) =>
        result is some(:stop(:requested(answered))) and answered == connection_id
      :drive(command) =>
        result is some(:move(answered, _) | :refuse(answered, _)) and answered == command
    }
  }

  claim (result is none) == (not (old self).must_stop(now) and (old self).requests().is_empty())

  // The reason that's given is the true one. A command has waited too long if even the driver's
  // latest request has.
  claim match result {
    some(:move(command, grant)) => (old @track).explains_grant(grant, command, now)
    some(:refuse(command, why)) => why is :out_of_order
      or (why is :held and @is_held)
      or (why is :stale and (old self).explains_silence(:driver_silent, now))
      or (old @track).explains_refusal(why, command, now)
    some(:stop(reason)) => not (old self).must_stop(now)
      or old @stop_due == reason
      or (old self).explains_silence(reason, now)
    none => true
  }

  // A command that's in order, on time and safe at any speed is refused only for a hold, or for too
  // many moves.
  claim if result is some(:refuse(command, why)) and (old @track).is_safe(command, 1, now) {
    why is :out_of_order | :held | :too_many_moves
      or (old self).explains_silence(:driver_silent, now)
  }

  // A move is safe and fresh at this instant, and is the only thing that adds to the history.
  claim match result {
    some(:move(command, grant)) => (old @track).is_fair(grant.move, command, now)
      and @track.history == (old @track).history + [grant.move]
    else => @track.history == (old @track).history
  }

  // It comes from the robot's driver, and in order.
  claim if result is some(:move(command, _)) {
    old @pairing is some(before)
      and before.waiting.first()?.request == :drive(command)
      and before.past().is_in_order(command)
      and @pairing is some(after)
      and after.past().judged == before.past().judged + [command]
      and after.past().forwarded == before.past().forwarded + [command]
  }

  // Nobody drives by a frame that was meant for an earlier driver, or for none, or that came before
  // the robot was resumed.
  claim if result is some(:move(command, _)) {
    @pairing is some(pairing)
      and @track.view_named_by(command) is some(seen)
      and @track.reported.has(seen)
      and not pairing.past().views_before.has(seen)
  }

  // A command is refused as out of order just when it is. Later ones have to be above it even so.
  claim if result is some(:refuse(command, why)) {
    old @pairing is some(before)
      and before.waiting.first()?.request == :drive(command)
      and (why is :out_of_order) == not before.past().is_in_order(command)
      and @pairing is some(after)
      and after.past().judged == before.past().judged + [command]
      and after.past().forwarded == before.past().forwarded
  }

  @advance(now)
  order: Order = if @stop_due.take() is some(reason) {
    :stop(reason)
  } else {
    edit pairing = try @pairing
    try pairing.next_order(edit @track, @is_held, now)
  }

  @moved_by = proof_only(if order is :move(_, _) { @driver() } else { none })
  @last_move = if order is :move(_, grant) { grant.move } else { none }
  order
}

fn Pairing.next_order(edit self, edit track: Track, is_held: Bool, now: Time) -> Order? {
  if @waiting.is_empty() { return none }
  Waiting { request, is_cut_off } = @waiting.remove(0)
  command = match request {
    :drive(command) => command
    :stop(connection_id) => return :stop(:requested(connection_id))
  }

  if not @sequence.judge(command, is_cut_off) { return :refuse(command, :out_of_order) }
  if is_held { return :refuse(command, :held) }
  if @is_silent(now) { return :refuse(command, :stale) }

  match track.decide(command, now) {
    :refused(why) => :refuse(command, why)
    :granted(grant) => {
      @sequence.note_forwarded(command)
      :move(command, grant)
    }
  }
}

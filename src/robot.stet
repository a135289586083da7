// One robot's controls: who has them, and what the robot is to be told next.
//
// A driver's commands wait here, and each is judged only when the robot's connection is ready to
// send it. So no decision can grow old in a queue.
import ./track { Command, ConnectionId, Grant, Move, Obstacle, Refusal, Time, Track, View }

const max_silence = 500  // ms

pub type Request = drive(Command) | stop(connection_id: ConnectionId)

pub spec fn Request.connection_id(self) -> ConnectionId {
  match self {
    :drive(command) => command.connection_id
    :stop(connection_id) => connection_id
  }
}

pub type StopReason =
  | connected
  | new_driver
  | driver_left
  | driver_silent
  | robot_silent
  | requested(connection_id: ConnectionId)
  | held
  | obstacle(Obstacle)

// A refusal stops the robot too. Otherwise it would go on with a move that its driver no longer
// wants.
pub type Order = move(Command, Grant) | refuse(Command, Refusal) | stop(StopReason)

// Whether a driver is told of this order on that connection. An answer is only for the one that
// asked.
pub fn Order.is_told_on(self, connection_id: ConnectionId) -> Bool {
  match self {
    :move(command, _) | :refuse(command, _) => command.connection_id == connection_id
    :stop(:requested(asked_on)) => asked_on == connection_id
    :stop(_) => true
  }
}

// Whether a command is from a newer connection than `earlier`, or has a higher number on the same.
spec fn follows(command: Command, earlier: Command) -> Bool {
  earlier.connection_id < command.connection_id
    or (earlier.connection_id == command.connection_id and earlier.number < command.number)
}

// A moment at which the driver could still speak on a connection, and the robot's last frame then.
data Moment { connection_id: ConnectionId, last_frame: Int }

spec fn moment_on(connection_id: ConnectionId, track: Track) -> Moment {
  Moment { connection_id, last_frame: track.last_number() }
}

// A request, and the lowest frame number that the connection it came on may name.
data Waiting { request: Request, first_frame: Size }

pub type Pairing {
  pub readonly driver: Text,
  pub readonly connection_id: ConnectionId,  // their newest
  first_frame: Size = 0,                     // the first since that one replaced another, if it did
  pub readonly heard_at: Time,
  waiting: List<Waiting> = [],
  highest: Command? = none,  // A command that doesn't follow this one is out of order,
  oldest_frame: Size,        // and so is one that names an earlier frame.
  // All that the robot reported before the pairing began, or before it was last resumed.
  pub readonly views_before: ProofOnly<List<View>>,
  judged: ProofOnly<List<Command>> = proof_only([]),
  forwarded: ProofOnly<List<Command>> = proof_only([]),
  moments: ProofOnly<List<Moment>> = proof_only([]),  // one for each request and each replacement
}
  claim every command in @judged { @highest is some(highest) and not follows(command, highest) }
  claim every command in @forwarded { command.frame <= @oldest_frame }
  claim every view in @views_before { view.number < @oldest_frame }

  // Neither limit is any higher than it has to be.
  claim if @highest is some(highest) { @judged.has(highest) }
  claim @oldest_frame == 0
    or (@views_before.last() is some(view) and view.number + 1 == @oldest_frame)
    or (@forwarded.last() is some(command) and command.frame == @oldest_frame)

  // A connection's first frame is the one just after the last moment of any older connection.
  claim every moment in @moments { moment.connection_id <= @connection_id }
  claim is_first_frame(@first_frame, @connection_id, @moments)
  claim every entry in @waiting {
    entry.request.connection_id() <= @connection_id
      and is_first_frame(entry.first_frame, entry.request.connection_id(), @moments)
  }

spec fn is_first_frame(frame: Size, connection_id: ConnectionId, moments: [Moment]) -> Bool {
  (every moment in moments {
    if moment.connection_id < connection_id { moment.last_frame < frame }
  })
    and (frame == 0 or any moment in moments {
      moment.connection_id < connection_id and moment.last_frame + 1 == frame
    })
}

// Numbers say nothing across connections. But a command whose frame is newer than everything that
// was said on the older ones must have been given after all of that.
spec fn postdates(command: Command, moments: [Moment]) -> Bool {
  every moment in moments {
    if moment.connection_id < command.connection_id { moment.last_frame < command.frame }
  }
}

spec fn Pairing.is_in_order(self, command: Command) -> Bool {
  (every earlier in @judged { follows(command, earlier) })
    and postdates(command, @moments)
    and (every earlier in @forwarded { earlier.frame <= command.frame })
    and (every view in @views_before { view.number < command.frame })
}

fn Pairing.is_silent(self, now: Time) -> Bool { now - @heard_at > max_silence }

pub type Robot {
  pub readonly track: Track,
  pub readonly pairing: Pairing? = none,
  pub readonly now: Time = 0,
  pub readonly is_held: Bool,
  stop_due: StopReason? = :connected,
  moved_by: ProofOnly<Text?> = proof_only(none),  // the driver, if the last order was a move
  last_move: Move? = none,                        // the last order, if it was a move
}
  // A robot that's moving, with no stop on its way, still has the driver who moved it, and has
  // heard from them and sent a fresh frame within the last 500 ms.
  claim if @moved_by is some(driver) and @stop_due is none {
    @pairing is some(pairing)
      and pairing.driver == driver
      and @now - pairing.heard_at <= 500
      and @track.views.last() is some(latest)
      and @now - latest.frame.taken_at <= 500
  }

  // And its latest frame has room for the rest of that move.
  claim if @last_move is some(move) and @stop_due is none {
    @track.views.last() is some(latest)
      and not move.is_blocked(latest.frame, @track.drivetrain.braking)
  }
  claim every method except [next_order] { @last_move == old @last_move }

  // A robot that's held has been sent no move since its last stop, or has a stop on its way.
  claim if @is_held { @last_move is none or @stop_due is not none }
  claim every method except [hold, resume] { @is_held == old @is_held }

  // The robot's next frame will be in order, so resuming never lowers that limit.
  claim if @pairing is some(pairing) { pairing.oldest_frame <= @track.last_number() + 1 }
  claim if @pairing is some(pairing) {
    every moment in pairing.moments { moment.last_frame <= @track.last_number() }
  }

  // A stop that the driver asks for takes its turn among their requests.
  claim @stop_due is not some(:requested(_))

  // Silence or a change of driver makes a stop due, and only sending it takes it away.
  claim every method except [next_order] {
    if (old self).must_stop(@now) or @driver() != (old self).driver() { @stop_due is not none }
  }

  // Nothing rewrites the past that later commands are judged against.
  claim every method {
    only_grew((old @track).history, @track.history)
      and only_grew((old @track).reported, @track.reported)
      and @track.drivetrain == (old @track).drivetrain
      and @track.approach_speed == (old @track).approach_speed
  }
  claim every method {
    if old @pairing is some(before) and @pairing is some(after) {
      only_grew(before.judged, after.judged) and only_grew(before.forwarded, after.forwarded)
    }
  }
  claim every method except [submit, reconnect] {
    if old @pairing is some(before) and @pairing is some(after) { after.moments == before.moments }
  }
  claim every method except [resume] {
    if old @pairing is some(before) and @pairing is some(after) {
      after.views_before == before.views_before
    }
  }
  claim every method except [pair, unpair, reconnect] {
    @connection_id() == (old self).connection_id()
  }

  // Only a request from the driver ends their silence.
  claim every method except [submit] {
    if old @pairing is some(before) and @pairing is some(after) {
      after.heard_at == before.heard_at
    }
  }

  // A stop falls due for a silence only if there is one. A change of driver gives its own reason,
  // as does a hold, and `report` has its own claim.
  claim every method except [pair, unpair, hold, report] {
    if @stop_due is some(reason) {
      old @stop_due == reason or (old self).explains_silence(reason, @now)
    }
  }

spec fn Robot.explains_silence(self, reason: StopReason, now: Int) -> Bool {
  match reason {
    :driver_silent => @pairing is some(pairing) and now - pairing.heard_at > 500
    :robot_silent => @track.views.last() is some(latest) and now - latest.frame.taken_at > 500
    :connected | :new_driver | :driver_left | :requested(_) | :held | :obstacle(_) => false
  }
}

spec fn only_grew<T: Exact + Equal>(before: [T], after: [T]) -> Bool {
  before.size <= after.size and after[..before.size] == before
}

pub fn Robot.new(take track: Track, is_held: Bool = false) -> Robot {
  claim result.stop_due is some(:connected) and identical(result.track, old track)
  claim result.is_held == is_held

  Robot { track, is_held }
}

pub fn Robot.driver(self) -> Text? { @pairing?.driver }

pub spec fn Robot.requests(self) -> [Request] {
  if @pairing is some(pairing) { pairing.waiting.map(entry => entry.request) } else { [] }
}

pub spec fn Robot.connection_id(self) -> ConnectionId? { @pairing?.connection_id }

// Whether this is just as it was in `before`, apart from its driver's new connection.
pub spec fn Robot.is_reconnected(self, before: Robot, connection_id: ConnectionId) -> Bool {
  before.pairing is some(was)
    and @pairing is some(pairing)
    and identical(self, Robot { ..before, pairing: @pairing })
    and identical(pairing, Pairing {
      ..was,
      connection_id,
      first_frame: pairing.first_frame,
      moments: pairing.moments,
    })
    and pairing.moments == was.moments + [moment_on(was.connection_id, @track)]
}

pub spec fn Robot.is_stopping_for(self, reason: StopReason) -> Bool { @stop_due == reason }

// Whether a command would be out of order on any frame that the robot has reported so far.
pub spec fn Robot.has_no_usable_frame(self) -> Bool {
  if @pairing is some(pairing) { pairing.views_before == @track.reported }
}

// Whether a stop is due, or either side has gone silent since the last time that we looked.
pub spec fn Robot.must_stop(self, now: Int) -> Bool {
  @stop_due is not none
    or (@pairing is some(pairing) and @now <= pairing.heard_at + 500 < now)
    or (@track.views.last() is some(latest) and @now <= latest.frame.taken_at + 500 < now)
}

// Everything that's told the time does this first, so input that comes late can't hide a silence.
fn Robot.advance(edit self, now: Time) {
  require now >= @now
  claim @now == now

  if @pairing is some(pairing) and pairing.is_silent(now) and not pairing.is_silent(@now) {
    @stop_due = :driver_silent
  }

  if @track.views.last() is some(latest)
      and latest.frame.is_stale(now)
      and not latest.frame.is_stale(@now) {
    @stop_due = :robot_silent
  }

  @now = now
}

// Returns false if the frame contradicts what came before it.
pub fn Robot.report(edit self, view: View, now: Time) -> Bool {
  proved require @track.last_number() < view.number
  claim @now == now and @driver() == (old self).driver()
  claim result == (old @track).can_follow(view.frame)
  claim if result { @track.views.last() == view }
  claim @requests() == (old self).requests()

  // A frame that blocks the move under way makes a stop due, with its own figures. Any other frame
  // leaves the reason as it was, unless there's been a silence.
  claim if result
      and @last_move is some(move)
      and move.is_blocked(view.frame, @track.drivetrain.braking) {
    @stop_due is some(:obstacle(obstacle))
      and move.is_blocked_by(obstacle, view, @track.drivetrain.braking)
  } else if @stop_due is some(reason) {
    old @stop_due == reason or (old self).explains_silence(reason, now)
  }

  @advance(now)
  if not @track.add_view(view, now) { return false }
  if @last_move is some(move)
      and move.obstacle_in(view, @track.drivetrain.braking) is some(obstacle) {
    @stop_due = :obstacle(obstacle)
  }

  true
}

// The lowest frame number that's above all of the robot's so far.
fn first_unreported(track: Track) -> Size {
  if track.views.last() is some(latest) { latest.number + 1 } else { 0 }
}

pub fn Robot.pair(edit self, driver: Str, connection_id: ConnectionId, now: Time) {
  require @pairing is none
  proved require @pairing is none
  claim @now == now and @driver() == driver and @stop_due is some(:new_driver)
  claim @connection_id() == connection_id
  claim @pairing is some(pairing) and pairing.waiting.is_empty() and pairing.heard_at == now
  claim @pairing is some(pairing)
    and pairing.views_before == @track.reported
    and pairing.judged.is_empty()
    and pairing.forwarded.is_empty()
    and pairing.moments.is_empty()

  @advance(now)

  // The new driver hasn't been shown any of the frames so far.
  oldest_frame = first_unreported(@track)
  @pairing = Pairing {
    driver,
    connection_id,
    heard_at: now,
    oldest_frame,
    views_before: @track.reported,
  }

  @stop_due = :new_driver
}

// A command on one of the frames so far could be one that the old connection has since overruled.
pub fn Robot.reconnect(edit self, connection_id: ConnectionId) {
  require @pairing is some(former) and former.connection_id < connection_id
  claim @is_reconnected(old self, connection_id)

  edit pairing = @pairing else panic("the robot has a driver")
  pairing.moments = proof_only(pairing.moments + [moment_on(pairing.connection_id, @track)])
  pairing.connection_id = connection_id
  pairing.first_frame = first_unreported(@track)
}

// Whatever the driver still had waiting is dropped.
pub fn Robot.unpair(edit self) {
  claim @pairing is none and @stop_due is some(:driver_left)

  @pairing = none
  @stop_due = :driver_left
}

pub fn Robot.hold(edit self, now: Time) {
  claim @is_held and @stop_due is some(:held)
  claim @now == now and identical(@pairing, old @pairing) and identical(@track, old @track)

  @advance(now)
  @is_held = true
  @stop_due = :held
}

// The frames so far may show the floor as it was before someone reached in, so none can be used.
pub fn Robot.resume(edit self) {
  claim not @is_held and @driver() == (old self).driver() and identical(@track, old @track)
  claim @requests() == (old self).requests()
  claim @has_no_usable_frame()

  @is_held = false
  edit pairing = @pairing else return
  pairing.oldest_frame = first_unreported(@track)
  pairing.views_before = @track.reported
}

pub fn Robot.submit(edit self, driver: Str, request: Request, now: Time) {
  require @driver() == driver
  proved require @driver() == driver and @connection_id() == request.connection_id()
  claim @now == now and @driver() == driver
  claim @pairing is some(after) and after.heard_at == now
  claim @requests() == (old self).requests() + [request]
  claim old @pairing is some(before)
    and @pairing is some(after)
    and after.moments == before.moments + [moment_on(request.connection_id(), @track)]

  @advance(now)
  edit pairing = @pairing else panic("the robot has a driver")
  pairing.heard_at = now
  pairing.waiting.push(Waiting { request, first_frame: pairing.first_frame })
  pairing.moments = proof_only(pairing.moments + [moment_on(request.connection_id(), @track)])
}

pub fn Robot.backlog(self) -> Size {
  if @pairing is some(pairing) { pairing.waiting.size } else { 0 }
}

pub fn Robot.has_order(self) -> Bool { @stop_due is not none or @backlog() > 0 }

// Returns the next order, which the caller has to send at once.
pub fn Robot.next_order(edit self, now: Time) -> Order? {
  claim @now == now and @stop_due is none and @driver() == (old self).driver()
  claim if (old self).must_stop(now) { result is some(:stop(_)) }
  claim if (old self).has_order() { result is not none }
  claim match result {
    some(:move(_, grant)) => @moved_by == @driver() and @last_move == grant.move
    some(_) => @moved_by is none and @last_move is none
    none => @moved_by == old @moved_by and @last_move == old @last_move
  }

  // A robot that's held is sent no move, and a command that's in order is refused for that reason.
  claim if @is_held { result is not some(:move(_, _)) }
  claim if result is some(:refuse(_, why)) and why is not :out_of_order {
    (why is :held) == @is_held
  }

  // After any stop that's due, each request gets one answer, in the order that they came.
  claim if (old self).must_stop(now) or (old self).requests().is_empty() {
    @requests() == (old self).requests()
  } else {
    @requests() == (old self).requests()[1..] and match (old self).requests()[0] {
      :stop(connection_id) =>
        result is some(:stop(:requested(answered))) and answered == connection_id
      :drive(command) =>
        result is some(:move(answered, _) | :refuse(answered, _)) and answered == command
    }
  }

  claim (result is none) == (not (old self).must_stop(now) and (old self).requests().is_empty())

  // The reason that's given is the true one. A command has waited too long if even the driver's
  // latest request has.
  claim match result {
    some(:move(command, grant)) => (old @track).explains_grant(grant, command, now)
    some(:refuse(command, why)) => why is :out_of_order
      or (why is :held and @is_held)
      or (why is :stale and (old self).explains_silence(:driver_silent, now))
      or (old @track).explains_refusal(why, command, now)
    some(:stop(reason)) => not (old self).must_stop(now)
      or old @stop_due == reason
      or (old self).explains_silence(reason, now)
    none => true
  }

  // A command that's in order, on time and safe at any speed is refused only for a hold, or for too
  // many moves.
  claim if result is some(:refuse(command, why)) and (old @track).is_safe(command, 1, now) {
    why is :out_of_order | :held | :too_many_moves
      or (old self).explains_silence(:driver_silent, now)
  }

  // A move is safe and fresh at this instant, and is the only thing that adds to the history.
  claim match result {
    some(:move(command, grant)) => (old @track).is_fair(grant.move, command, now)
      and @track.history == (old @track).history + [grant.move]
    else => @track.history == (old @track).history
  }

  // It comes from the robot's driver, and in order.
  claim if result is some(:move(command, _)) {
    old @pairing is some(before)
      and before.waiting.first()?.request == :drive(command)
      and before.is_in_order(command)
      and @pairing is some(after)
      and after.judged == before.judged + [command]
      and after.forwarded == before.forwarded + [command]
  }

  // Nobody drives by a frame that was meant for an earlier driver, or for none, or that came before
  // the robot was resumed.
  claim if result is some(:move(command, _)) {
    @pairing is some(pairing)
      and @track.view_named_by(command) is some(seen)
      and @track.reported.has(seen)
      and not pairing.views_before.has(seen)
  }

  // A command is refused as out of order just when it is. Later ones have to be above it even so.
  claim if result is some(:refuse(command, why)) {
    old @pairing is some(before)
      and before.waiting.first()?.request == :drive(command)
      and (why is :out_of_order) == not before.is_in_order(command)
      and @pairing is some(after)
      and after.judged == before.judged + [command]
      and after.forwarded == before.forwarded
  }

  @advance(now)
  order: Order = if @stop_due.take() is some(reason) {
    :stop(reason)
  } else {
    edit pairing = try @pairing
    try pairing.next_order(edit @track, @is_held, now)
  }

  @moved_by = proof_only(if order is :move(_, _) { @driver() } else { none })
  @last_move = if order is :move(_, grant) { grant.move } else { none }
  order
}

fn Pairing.next_order(edit self, edit track: Track, is_held: Bool, now: Time) -> Order? {
  if @waiting.is_empty() { return none }
  Waiting { request, first_frame } = @waiting.remove(0)
  command = match request {
    :drive(command) => command
    :stop(connection_id) => return :stop(:requested(connection_id))
  }

  is_highest = match @highest {
    some(highest) =>
      (command.connection_id, command.number) > (highest.connection_id, highest.number)
    none => true
  }

  if is_highest { @highest = command }
  is_in_order = is_highest and command.frame >= max(@oldest_frame, first_frame)
  @judged = proof_only(@judged + [command])
  if not is_in_order { return :refuse(command, :out_of_order) }
  if is_held { return :refuse(command, :held) }
  if @is_silent(now) { return :refuse(command, :stale) }

  match track.decide(command, now) {
    :refused(why) => :refuse(command, why)
    :granted(grant) => {
      @oldest_frame = command.frame
      @forwarded = proof_only(@forwarded + [command])
      :move(command, grant)
    }
  }
}

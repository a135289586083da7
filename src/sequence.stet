// The rule of order, for the commands of one pairing.
//
// `Past.is_in_order` states the rule, in terms of all that has happened. That's only kept for the
// proofs. A `Sequence` gives the same answers from three limits.
import ./track { Command, ConnectionId, Track, View }

pub spec data Past {
  // All that the robot reported before the pairing began, or before it was last resumed.
  views_before: List<View>,
  judged: List<Command> = [],
  forwarded: List<Command> = [],
  moments: List<Moment> = [],  // one for each request and each replacement
}

pub spec fn Past.is_in_order(self, command: Command) -> Bool {
  (every earlier in @judged { follows(command, earlier) })
    and postdates(command, @moments)
    and (every earlier in @forwarded { earlier.frame <= command.frame })
    and (every view in @views_before { view.number < command.frame })
}

// Whether a command is from a newer connection than `earlier`, or has a higher number on the same.
spec fn follows(command: Command, earlier: Command) -> Bool {
  earlier.connection_id < command.connection_id
    or (earlier.connection_id == command.connection_id and earlier.number < command.number)
}

// A moment at which the driver could still speak on a connection, and the robot's last frame then.
pub data Moment { connection_id: ConnectionId, last_frame: Int }

pub spec fn moment_on(connection_id: ConnectionId, track: Track) -> Moment {
  Moment { connection_id, last_frame: track.last_number() }
}

// Numbers say nothing across connections. But a command whose frame is newer than everything that
// was said on the older ones must have been given after all of that.
pub spec fn postdates(command: Command, moments: [Moment]) -> Bool {
  every moment in moments {
    if moment.connection_id < command.connection_id { moment.last_frame < command.frame }
  }
}

pub type Sequence {
  pub readonly connection_id: ConnectionId,  // the driver's newest

  // Each command has to follow this one, even if it was refused.
  highest_command: Command? = none,

  // A pairing, a resume and a forwarded command each raise this. It's tested when a command's turn
  // comes, so it applies to those that were already waiting. After a hold it's the view that can't
  // be trusted, since someone may have reached in, and it doesn't matter when the command came.
  oldest_usable_frame: Size,

  // The newest connection can't name a frame below this, or its command could be one that an older
  // connection had since overruled. It's tested as a command arrives, so it doesn't apply to those
  // that were already waiting. Their views are still good, and whatever overruled one of them is
  // waiting behind it.
  reconnect_cutoff: Size = 0,

  pub readonly past: ProofOnly<Past>,
}
  // Each limit is high enough for all that has happened.
  claim every command in @past.judged {
    @highest_command is some(highest) and not follows(command, highest)
  }
  claim every command in @past.forwarded { command.frame <= @oldest_usable_frame }
  claim every view in @past.views_before { view.number < @oldest_usable_frame }
  claim every moment in @past.moments { moment.connection_id <= @connection_id }
  claim every moment in @past.moments {
    if moment.connection_id < @connection_id { moment.last_frame < @reconnect_cutoff }
  }

  // And none is any higher than it has to be.
  claim if @highest_command is some(highest) { @past.judged.has(highest) }
  claim @oldest_usable_frame == 0
    or (@past.views_before.last() is some(view) and view.number + 1 == @oldest_usable_frame)
    or (@past.forwarded.last() is some(command) and command.frame == @oldest_usable_frame)
  claim @reconnect_cutoff == 0 or any moment in @past.moments {
    moment.connection_id < @connection_id and moment.last_frame + 1 == @reconnect_cutoff
  }

// Whether the robot's next frame will be above every limit.
pub spec fn Sequence.admits_next_frame(self, track: Track) -> Bool {
  @oldest_usable_frame <= track.last_number() + 1
    and every moment in @past.moments { moment.last_frame <= track.last_number() }
}

// Whether this is just as it was in `before`, apart from the new connection.
pub spec fn Sequence.is_reconnected(
  self,
  before: Sequence,
  connection_id: ConnectionId,
  track: Track,
) -> Bool {
  identical(self, Sequence {
    ..before,
    connection_id,
    reconnect_cutoff: @reconnect_cutoff,
    past: @past,
  })
    and identical(@past, Past { ..before.past, moments: @past.moments })
    and @past.moments == before.past.moments + [moment_on(before.connection_id, track)]
}

// The lowest frame number that's above all of the robot's so far.
fn first_unreported(track: Track) -> Size {
  if track.views.last() is some(latest) { latest.number + 1 } else { 0 }
}

// A new driver hasn't been shown any of the frames so far.
pub fn Sequence.new(connection_id: ConnectionId, track: Track) -> Sequence {
  Sequence {
    connection_id,
    oldest_usable_frame: first_unreported(track),
    past: proof_only(Past { views_before: track.reported }),
  }
}

pub fn Sequence.resume(edit self, track: Track) {
  proved require @admits_next_frame(track)

  @oldest_usable_frame = first_unreported(track)
  @past = proof_only(Past { ..@past, views_before: track.reported })
}

pub fn Sequence.reconnect(edit self, connection_id: ConnectionId, track: Track) {
  proved require @connection_id < connection_id and @admits_next_frame(track)

  @note_moment(track)
  @connection_id = connection_id
  @reconnect_cutoff = first_unreported(track)
}

// Records that the driver can speak on their newest connection now. Only the proofs need this.
pub fn Sequence.note_moment(edit self, track: Track) {
  @past = proof_only(Past { ..@past, moments: @past.moments + [moment_on(@connection_id, track)] })
}

// Whether a command that's arriving names a frame from before its connection replaced another.
pub fn Sequence.cuts_off(self, command: Command) -> Bool { command.frame < @reconnect_cutoff }

// Whether a command whose turn has come is in order. `is_cut_off` is what `cuts_off` said of it.
pub fn Sequence.judge(edit self, command: Command, is_cut_off: Bool) -> Bool {
  proved require is_cut_off == not postdates(command, @past.moments)
  claim result == (old @past).is_in_order(command)

  is_highest = match @highest_command {
    some(highest) =>
      (command.connection_id, command.number) > (highest.connection_id, highest.number)
    none => true
  }

  if is_highest { @highest_command = command }
  @past = proof_only(Past { ..@past, judged: @past.judged + [command] })
  is_highest and not is_cut_off and command.frame >= @oldest_usable_frame
}

pub fn Sequence.note_forwarded(edit self, command: Command) {
  proved require command.frame >= @oldest_usable_frame

  @oldest_usable_frame = command.frame
  @past = proof_only(Past { ..@past, forwarded: @past.forwarded + [command] })
}

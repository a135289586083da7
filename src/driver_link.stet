// One driver's connection, once they have signed in.
import net
import shared_state
import sockets
import tasks
import server/listener
import ./link
import ./relay { DriverMessage, Shared }
import ./session { Session }
import ./wire { Goodbye }

pub fn serve(edit connection: listener.Connection, session: Session) {
  // The welcome has to go first, and the writes below don't use the connection's buffer.
  connection.flush()

  // One task reads and another writes, so that a `stop` never waits for a frame to be sent.
  socket = connection.socket
  var last_answers = ""
  tasks.cancel_when(
    () => keep_reading(edit connection, session) catch e {
      // The driver leaves now, so that their robot needn't wait for the last writes.
      last_answers = take_output(session)
      session.sign_out_early()
      fail e
    },
    () => keep_writing(socket, session),
  ) catch e {
    _ = write(socket, last_answers)
    fail e
  }
}

// Ends only by failing.
fn keep_reading(edit connection: listener.Connection, session: Session) {
  key = relay.driver_key(session.name)
  loop {
    // A driver who asks faster than they read has to wait, or their answers would pile up.
    if not key.wait_until(test: () => not is_behind(session)) { fail listener.EndReason.aborted }
    line =
      session.read_line(edit connection, key, should_pause: () => is_behind(session)) else continue
    hear(session, wire.parse_driver_message(line, session.connection_id) else fail Goodbye.bad_line)
  }
}

fn is_behind(session: Session) -> Bool {
  shared_state.read(Shared, state => state.is_driver_behind(session.name, session.connection_id))
}

fn hear(session: Session, message: DriverMessage) {
  proved require if message is :request(request) {
    request.connection_id() == session.connection_id
  }

  shared_state.change(
    Shared,
    (state, tx) => state.hear_driver(edit tx, session.name, session.connection_id, message),
  )
}

// Ends when it's canceled, or the driver can't be written to.
fn keep_writing(socket: net.ConnId, session: Session) {
  // Or else the system would queue megabytes of old frames. This way a write waits for the link,
  // and a newer frame replaces the one that's next. Where the option is missing, old frames are
  // still refused as stale.
  _ = Sockets.set_option(socket, :unsent_limit, :number(1))

  key = relay.driver_key(session.name)
  while key.wait_until(test: () => has_output(session)) and not tasks.is_canceled() {
    if not write(socket, take_output(session)) { return }
  }
}

fn has_output(session: Session) -> Bool {
  shared_state.read(Shared, state => state.has_driver_output(session.name, session.connection_id))
}

fn take_output(session: Session) -> Text {
  wire.driver_lines(
    shared_state.change(
      Shared,
      (state, tx) => state.take_driver_output(edit tx, session.name, session.connection_id),
    )
  )
}

// Returns false if the driver has gone or has stopped reading, and then nothing more can be
// written. A cancel doesn't cut a line short, so that `bye` can follow it.
fn write(socket: net.ConnId, lines: Str) -> Bool {
  (outcome, _) = as_cleanup(() => net.write_counted(socket, lines, link.write_timeout))
  if outcome is not :sent { Net.shutdown(socket) }
  outcome is :sent
}

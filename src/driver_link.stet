// One driver's connection.
import net
import shared_state
import sockets
import tasks
import server/config
import server/listener
import ./link
import ./relay { DriverMessage, Shared }
import ./supervisor_link
import ./track { ConnectionId }
import ./wire { Goodbye }

// A driver's own lines are short, but its connection holds each frame while that's sent.
const frame_options = link.options(wire.max_frame_line_size)

// No connection here has a memory limit of its own, since a supervisor's would have to fit the
// whole site. A change copies each row that it edits, with all that's waiting in it, and a floor
// hold edits every one. A row is far smaller than the room that's kept for its connection.
pub const options: listener.Options = listener.Options {
  ..frame_options,
  limits: tasks.Limits { ..frame_options.limits, memory: Size.max_items() },
}

// However the connection ends, dropping this stops the driver's robot and frees it, unless the
// connection has been replaced.
unique type Session { name: Text, connection_id: ConnectionId } cleanup leave(name, connection_id)

fn leave(name: Str, connection_id: ConnectionId) {
  shared_state.change(Shared, (state, tx) => state.remove_driver(edit tx, name, connection_id))
}

// Supervisors share the drivers' port, and the first line says which has come.
pub fn handle_connection(
  edit connection: listener.Connection,
  driver_tokens: config.Tokens,
  supervisor_tokens: config.Tokens,
) {
  // Nothing may wait before this, or a later connection could get a lower number.
  connection_id = shared_state.change(Shared, (state, _) => state.accept())
  connection.mark_idle()
  hello = connection.read_line(wire.max_short_line_size)
  {
    if wire.parse_supervisor_hello(hello) is some(token) {
      supervisor_link.serve(edit connection, connection_id, token, supervisor_tokens)
    } else {
      token = wire.parse_driver_hello(hello) else fail Goodbye.bad_line
      serve(edit connection, connection_id, token, driver_tokens)
    }
  } catch Goodbye(why) {
    connection.send(wire.goodbye_line(why))
  }
}

fn serve(
  edit connection: listener.Connection,
  connection_id: ConnectionId,
  token: Str,
  tokens: config.Tokens,
) {
  name = link.sign_in(connection, token, tokens)
  if not shared_state.change(
    Shared,
    (state, tx) => state.add_driver(edit tx, name, connection_id),
  ) {
    fail Goodbye.already_connected
  }

  session = Session { name, connection_id }
  connection.send("welcome {session.name}\n")
  connection.flush()

  // One task reads and another writes, so that a `stop` never waits for a frame to be sent.
  socket = connection.socket
  var last_answers = ""
  tasks.cancel_when(
    () => keep_reading(edit connection, session) catch e {
      // The driver leaves now, so that their robot needn't wait for the last writes.
      last_answers = session.take_output()
      leave(name, connection_id)
      fail e
    },
    () => keep_writing(socket, session),
  ) catch e {
    _ = write(socket, last_answers)
    fail e
  }
}

// Ends only by failing.
fn keep_reading(edit connection: listener.Connection, session: Session) {
  key = relay.driver_key(session.name)
  loop {
    // A driver who asks faster than they read has to wait, or their answers would pile up.
    if not key.wait_until(test: () => not session.is_behind()) { fail listener.EndReason.aborted }
    if session.is_replaced() { fail Goodbye.replaced }
    connection.mark_idle()

    // The listener's own limit on silence is extended while a driver is receiving frames.
    line = tasks.limit_waits(
      options.idle_timeout,
      () => connection.read_line_or(
        wire.max_short_line_size,
        key,
        () => session.is_behind() or session.is_replaced(),
      ),
    ) else continue
    session.hear(wire.parse_driver_message(line, session.connection_id) else fail Goodbye.bad_line)
  }
}

fn Session.is_replaced(self) -> Bool {
  shared_state.read(Shared, state => state.is_replaced(:driver, @name, @connection_id))
}

fn Session.is_behind(self) -> Bool {
  shared_state.read(Shared, state => state.is_driver_behind(@name, @connection_id))
}

fn Session.hear(self, message: DriverMessage) {
  proved require if message is :request(request) { request.connection_id() == @connection_id }

  shared_state.change(
    Shared,
    (state, tx) => state.hear_driver(edit tx, @name, @connection_id, message),
  )
}

// Ends when it's canceled, or the driver can't be written to.
fn keep_writing(socket: net.ConnId, session: Session) {
  // Or else the system would queue megabytes of old frames. This way a write waits for the link,
  // and a newer frame replaces the one that's next. Where the option is missing, old frames are
  // still refused as stale.
  _ = Sockets.set_option(socket, :unsent_limit, :number(1))

  key = relay.driver_key(session.name)
  while key.wait_until(test: () => session.has_output()) and not tasks.is_canceled() {
    if not write(socket, session.take_output()) { return }
  }
}

fn Session.has_output(self) -> Bool {
  shared_state.read(Shared, state => state.has_driver_output(@name, @connection_id))
}

fn Session.take_output(self) -> Text {
  wire.driver_lines(
    shared_state.change(
      Shared,
      (state, tx) => state.take_driver_output(edit tx, @name, @connection_id),
    )
  )
}

// Returns false if the driver has gone or has stopped reading, and then nothing more can be
// written. A cancel doesn't cut a line short, so that `bye` can follow it.
fn write(socket: net.ConnId, lines: Str) -> Bool {
  (outcome, _) = as_cleanup(() => net.write_counted(socket, lines, options.write_timeout))
  if outcome is not :sent { Net.shutdown(socket) }
  outcome is :sent
}

pub fn send_goodbye(socket: net.Conn, reason: listener.EndReason) {
  if link.goodbye_for(reason) is some(why) { _ = Net.write(socket, wire.goodbye_line(why)) }
}

// One supervisor's connection, which comes in on the drivers' port.
import shared_state
import tasks
import server/config
import server/listener
import ./link
import ./relay { Shared }
import ./track { ConnectionId }
import ./wire { Goodbye }

// However the connection ends, dropping this frees the name, unless the connection has been
// replaced. The supervisor's holds stay.
unique type Session { name: Text, connection_id: ConnectionId } cleanup leave(name, connection_id)

fn leave(name: Str, connection_id: ConnectionId) {
  shared_state.change(Shared, (state, _) => state.remove_supervisor(name, connection_id))
}

// Ends only by failing.
pub fn serve(
  edit connection: listener.Connection,
  connection_id: ConnectionId,
  token: Str,
  tokens: config.Tokens,
) {
  name = link.sign_in(connection, token, tokens)
  if not shared_state.change(
    Shared,
    (state, tx) => state.add_supervisor(edit tx, name, connection_id),
  ) {
    fail Goodbye.already_connected
  }

  session = Session { name, connection_id }
  connection.send("welcome {session.name}\n")
  while not session.is_replaced() {
    connection.mark_idle()

    // As for a driver, the limit on silence runs until a whole line has come.
    line = tasks.limit_waits(
      connection.idle_timeout,
      () => connection.read_line_or(
        wire.max_short_line_size,
        relay.supervisor_key(name),
        () => session.is_replaced(),
      ),
    ) else break
    message = wire.parse_supervisor_message(line) else fail Goodbye.bad_line
    reply = shared_state.change(
      Shared,
      (state, tx) => state.hear_supervisor(edit tx, name, connection_id, message),
    ) else break
    connection.send(wire.reply_lines(reply))
  }

  fail Goodbye.replaced
}

fn Session.is_replaced(self) -> Bool {
  shared_state.read(Shared, state => state.is_replaced(:supervisor, @name, @connection_id))
}

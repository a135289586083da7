// One supervisor's connection, once they have signed in.
import shared_state
import server/listener
import ./relay { Shared }
import ./session { Session }
import ./wire { Goodbye }

// Ends only by failing.
pub fn serve(edit connection: listener.Connection, session: Session) {
  key = relay.supervisor_key(session.name)
  loop {
    line = session.read_line(edit connection, key, should_pause: () => false) else continue
    message = wire.parse_supervisor_message(line) else fail Goodbye.bad_line
    reply = shared_state.change(
      Shared,
      (state, tx) => state.hear_supervisor(edit tx, session.name, session.connection_id, message),
    ) else fail Goodbye.replaced
    connection.send(wire.reply_lines(reply))
  }
}

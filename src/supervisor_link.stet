// One supervisor's connection, which comes in on the drivers' port.
import shared_state
import tasks
import server/config
import server/listener
import ./link
import ./relay { Shared }
import ./wire { Goodbye }

// However the connection ends, dropping this frees the name. The supervisor's holds stay.
unique type Session { name: Text } cleanup leave(name)

fn leave(name: Str) {
  shared_state.change(Shared, (state, _) => state.remove_supervisor(name))
}

// Ends only by failing.
pub fn serve(edit connection: listener.Connection, token: Str, tokens: config.Tokens) {
  name = link.sign_in(connection, token, tokens)
  if not shared_state.change(Shared, (state, _) => state.add_supervisor(name)) {
    fail Goodbye.already_connected
  }

  session = Session { name }
  connection.send("welcome {session.name}\n")
  loop {
    connection.mark_idle()

    // As for a driver, the limit on silence runs until a whole line has come.
    line = tasks.limit_waits(
      connection.idle_timeout,
      () => connection.read_line(wire.max_short_line_size),
    )
    message = wire.parse_supervisor_message(line) else fail Goodbye.bad_line
    reply =
      shared_state.change(Shared, (state, tx) => state.hear_supervisor(edit tx, name, message))
    connection.send(wire.reply_lines(reply))
  }
}

// One driver's connection.
import net
import shared_state
import server/config
import server/listener
import ./link
import ./relay { Shared }
import ./wire { Goodbye }

// A driver's own lines are short, but its connection holds each frame while that's sent.
pub const options: listener.Options = link.options(wire.max_frame_line_size)

// However the connection ends, dropping this stops the driver's robot and frees it.
unique type Session { name: Text } cleanup leave(name)

fn leave(name: Str) {
  shared_state.change(Shared, (state, tx) => state.remove_driver(edit tx, name))
}

pub fn handle_connection(edit connection: listener.Connection, tokens: config.Tokens) {
  serve(edit connection, tokens) catch Goodbye(why) { connection.send(wire.goodbye_line(why)) }
}

fn serve(edit connection: listener.Connection, tokens: config.Tokens) {
  connection.mark_idle()
  token = wire.parse_driver_hello(connection.read_line(wire.max_short_line_size))
    else fail Goodbye.bad_line
  name = link.sign_in(connection, token, tokens)
  if not shared_state.change(Shared, (state, _) => state.add_driver(name)) {
    fail Goodbye.already_connected
  }

  session = Session { name }
  connection.send("welcome {session.name}\n")
  loop {
    send_output(edit connection, name)
    connection.mark_idle()
    line = connection.read_line_or(
      wire.max_short_line_size,
      relay.driver_key(name),
      () => shared_state.read(Shared, state => state.has_driver_output(name)),
    ) else continue

    message = wire.parse_driver_message(line) else fail Goodbye.bad_line
    shared_state.change(Shared, (state, tx) => state.hear_driver(edit tx, name, message))
  }
}

fn send_output(edit connection: listener.Connection, name: Str) {
  output = shared_state.change(Shared, (state, _) => state.take_driver_output(name))
  connection.send(wire.driver_lines(output))
}

pub fn send_goodbye(socket: net.Conn, reason: listener.EndReason) {
  if link.goodbye_for(reason) is some(why) { _ = Net.write(socket, wire.goodbye_line(why)) }
}

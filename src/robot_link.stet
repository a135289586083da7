// One robot's connection.
import net
import shared_state
import server/config
import server/listener
import ./link
import ./relay { Shared }
import ./wire { Goodbye }

pub const options: listener.Options = link.options(wire.max_short_line_size)

// However the connection ends, dropping this takes the robot out of the relay.
unique type Session { name: Text } cleanup leave(name)

fn leave(name: Str) {
  shared_state.change(Shared, (relay, _) => relay.remove_robot(name))
}

pub fn handle_connection(edit connection: listener.Connection, tokens: config.Tokens) {
  serve(edit connection, tokens) catch Goodbye(why) { connection.send(last_lines(why)) }
}

fn serve(edit connection: listener.Connection, tokens: config.Tokens) {
  connection.mark_idle()
  hello = wire.parse_robot_hello(connection.read_line(wire.max_short_line_size))
    else fail Goodbye.bad_line
  name = link.sign_in(connection, hello.token, tokens)
  if not shared_state.change(Shared, (relay, _) => relay.add_robot(name, hello.drivetrain)) {
    fail Goodbye.already_connected
  }

  session = Session { name }
  connection.send("welcome {session.name}\n")
  connection.mark_idle()
  _ = connection.read_line(wire.max_short_line_size)
  fail Goodbye.bad_line
}

// A robot is never left with a move as its last order, if it can still be reached.
fn last_lines(why: Goodbye) -> Text { "stop closing\n" + wire.goodbye_line(why) }

pub fn send_goodbye(socket: net.Conn, reason: listener.EndReason) {
  if link.goodbye_for(reason) is some(why) { _ = Net.write(socket, last_lines(why)) }
}

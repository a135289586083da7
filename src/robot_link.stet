// One robot's connection.
import net
import shared_state
import tasks
import server/config
import server/listener
import ./link
import ./relay { Shared }
import ./wire { Goodbye }

const tick_interval = 50ms

pub const options: listener.Options = link.options(wire.max_frame_line_size)

// However the connection ends, dropping this takes the robot out of the relay.
unique type Session { name: Text } cleanup leave(name)

fn leave(name: Str) {
  shared_state.change(Shared, (state, tx) => state.remove_robot(edit tx, name))
}

pub fn handle_connection(edit connection: listener.Connection, tokens: config.Tokens) {
  serve(edit connection, tokens) catch Goodbye(why) { connection.send(last_lines(why)) }
}

fn serve(edit connection: listener.Connection, tokens: config.Tokens) {
  connection.mark_idle()
  hello = wire.parse_robot_hello(connection.read_line(wire.max_short_line_size))
    else fail Goodbye.bad_line
  name = link.token_owner(connection, hello.token, tokens)
  if not shared_state.change(
    Shared,
    (state, tx) => state.add_robot(edit tx, name, hello.drivetrain),
  ) {
    fail Goodbye.already_connected
  }

  session = Session { name }
  connection.send("welcome {session.name}\n")
  loop {
    // A shutdown waits for the rest of a frame, and the stop mustn't wait with it.
    if listener.is_draining() { fail Goodbye.shutdown }
    send_output(edit connection, name)
    connection.mark_idle()
    line = connection.read_line_or(
      wire.max_frame_line_size,
      relay.robot_key(name),
      () => shared_state.read(Shared, state => state.has_robot_output(name)),
    ) else continue

    report = wire.parse_report(line) else fail Goodbye.bad_line
    is_possible = shared_state.change(
      Shared,
      (state, tx) => state.report(edit tx, name, report.frame, report.sensor_data),
    )
    if not is_possible { fail Goodbye.bad_frame }
  }
}

// The orders are judged as they're taken, so nothing may wait between that and sending them.
fn send_output(edit connection: listener.Connection, name: Str) {
  // Without the flush, a stop could be held back for as long as the robot's frames keep arriving.
  claim if succeeds {
    after listener.Connection.send returned _ { listener.Connection.flush called }
  }

  output = shared_state.change(Shared, (state, tx) => state.take_robot_output(edit tx, name))
  connection.send(wire.robot_lines(output))
  connection.flush()
  if output.is_cleared { fail Goodbye.cleared }
}

pub fn keep_ticking() {
  while tasks.sleep(tick_interval) is :woke {
    shared_state.change(Shared, (state, tx) => state.start_beat(edit tx))
  }
}

// A robot is never left with a move as its last order, if it can still be reached.
fn last_lines(why: Goodbye) -> Text { "stop closing\n" + wire.goodbye_line(why) }

pub fn send_goodbye(socket: net.Conn, reason: listener.EndReason) {
  if link.goodbye_for(reason) is some(why) { _ = Net.write(socket, last_lines(why)) }
}

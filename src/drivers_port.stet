// The drivers' port, which supervisors share.
import net
import shared_state
import tasks
import server/listener
import ./access { Access }
import ./driver_link
import ./link
import ./relay { Shared }
import ./session { sign_in }
import ./supervisor_link
import ./wire { Goodbye }

// A driver's own lines are short, but its connection holds each frame while that's sent.
const frame_options = link.options(wire.max_frame_line_size)

// No connection here has a memory limit of its own, since a supervisor's would have to fit the
// whole site. A change copies each row that it edits, with all that's waiting in it, and a floor
// hold edits every one. A row is far smaller than the room that's kept for its connection.
pub const options: listener.Options = listener.Options {
  ..frame_options,
  limits: tasks.Limits { ..frame_options.limits, memory: Size.max_items() },
}

// The first line says whether a driver or a supervisor has come.
pub fn handle_connection(edit connection: listener.Connection, tokens: Access) {
  // Nothing may wait before this, or a later connection could get a lower number.
  connection_id = shared_state.change(Shared, (state, _) => state.accept())
  connection.mark_idle()
  hello = connection.read_line(wire.max_short_line_size)
  {
    if wire.parse_supervisor_hello(hello) is some(token) {
      supervisor = sign_in(edit connection, connection_id, :supervisor, token, tokens.supervisors)
      supervisor_link.serve(edit connection, supervisor)
    } else {
      token = wire.parse_driver_hello(hello) else fail Goodbye.bad_line
      driver = sign_in(edit connection, connection_id, :driver, token, tokens.drivers)
      driver_link.serve(edit connection, driver)
    }
  } catch Goodbye(why) {
    connection.send(wire.goodbye_line(why))
  }
}

pub fn send_goodbye(socket: net.Conn, reason: listener.EndReason) {
  if link.goodbye_for(reason) is some(why) { _ = Net.write(socket, wire.goodbye_line(why)) }
}

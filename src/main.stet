// relay --robots HOST:PORT --drivers HOST:PORT [--approach-speed MM_PER_S]
//
// Pairs stuck robots with remote drivers. README.md describes the protocol.

import cli
import net
import tasks
import server/listener
import ./access
import ./drivers_port
import ./motion { Speed }
import ./relay { Shared }
import ./robot_link

data Options is cli.Cli {
  robots: net.Address,          // where robots connect
  drivers: net.Address,         // where drivers and supervisors connect
  approach_speed: Speed = 500,  // how fast an obstacle may come closer, in mm/s
}

fn main() {
  options = cli.read<Options>("relay")
  tokens = access.from_settings()
  with Shared = relay.new(options.approach_speed, tokens.robots.names()) {
    _ = tasks.all(
      () => serve(
        "robots",
        options.robots,
        robot_link.options,
        connection => robot_link.handle_connection(edit connection, tokens.robots),
        robot_link.send_goodbye,
        background: robot_link.keep_ticking,
      ),
      () => serve(
        "drivers",
        options.drivers,
        drivers_port.options,
        connection => drivers_port.handle_connection(edit connection, tokens),
        drivers_port.send_goodbye,
        background: () => {},
      ),
    )
  }
}

// Serves one port until the relay shuts down. If it can't listen there, the relay exits with 1.
fn serve(
  label: Literal,
  address: net.Address,
  options: listener.Options,
  handle: concurrent fn(edit listener.Connection) fails listener.EndReason,
  send_goodbye: concurrent fn(net.Conn, listener.EndReason),
  background: concurrent fn(),
) {
  has_listened = listener.serve(
    address.host,
    address.port,
    options,
    port => Console.line("{label}: listening on {address.line_with_port(port)}"),
    handle,
    send_goodbye,
    background,
  )
  if not has_listened { tasks.quit(1) }
}

// relay --robots HOST:PORT [--approach-speed MM_PER_S]
//
// Pairs stuck robots with remote drivers. README.md describes the protocol.

import cli
import net
import tasks
import server/config
import server/listener
import ./motion { Speed }
import ./relay { Shared }
import ./robot_link

data Options is cli.Cli {
  robots: net.Address,          // where robots connect
  approach_speed: Speed = 500,  // how fast an obstacle may come closer, in mm/s
}

fn main() {
  options = cli.read<Options>("relay")
  robot_tokens = config.tokens_from_env("ROBOT_TOKENS")
  with Shared = relay.new(options.approach_speed) {
    has_listened = listener.serve(
      options.robots.host,
      options.robots.port,
      robot_link.options,
      port => Console.line("robots: listening on {options.robots.line_with_port(port)}"),
      connection => robot_link.handle_connection(edit connection, robot_tokens),
      robot_link.send_goodbye,
      background: robot_link.keep_ticking,
    )
    if not has_listened { tasks.quit(1) }
  }
}

// relay --robots HOST:PORT
//
// Pairs stuck robots with remote drivers. README.md describes the protocol.

import cli
import net
import tasks
import server/config
import server/listener
import ./relay { Shared }
import ./robot_link

data Options is cli.Cli {
  robots: net.Address,  // where robots connect
}

fn main() {
  options = cli.read<Options>("relay")
  robot_tokens = config.tokens_from_env("ROBOT_TOKENS")
  with Shared = relay.new() {
    has_listened = listener.serve(
      options.robots.host,
      options.robots.port,
      robot_link.options,
      port => Console.line("robots: listening on {options.robots.line_with_port(port)}"),
      connection => robot_link.handle_connection(edit connection, robot_tokens),
      robot_link.send_goodbye,
    )
    if not has_listened { tasks.quit(1) }
  }
}

// relay --robots HOST:PORT --drivers HOST:PORT [--approach-speed MM_PER_S]
//
// Pairs stuck robots with remote drivers. README.md describes the protocol.

import cli
import json
import net
import settings
import tasks
import server/config
import server/listener
import ./drivers_port
import ./motion { Speed }
import ./relay { Shared }
import ./robot_link

// The longest line that signs in, a robot's, then fits in `wire.max_short_line_size`.
const max_token_size = 1000

data Options is cli.Cli {
  robots: net.Address,          // where robots connect
  drivers: net.Address,         // where drivers and supervisors connect
  approach_speed: Speed = 500,  // how fast an obstacle may come closer, in mm/s
}

fn main() {
  options = cli.read<Options>("relay")
  robot_tokens = read_tokens("ROBOT_TOKENS")
  driver_tokens = read_tokens("DRIVER_TOKENS")
  if robot_tokens.overlaps(driver_tokens) {
    fail settings.invalid("DRIVER_TOKENS", "one of its tokens is also in ROBOT_TOKENS")
  }

  supervisor_tokens = if settings.has("SUPERVISOR_TOKENS") {
    read_tokens("SUPERVISOR_TOKENS")
  } else {
    config.empty_tokens()
  }

  if robot_tokens.overlaps(supervisor_tokens) {
    fail settings.invalid("SUPERVISOR_TOKENS", "one of its tokens is also in ROBOT_TOKENS")
  }

  if driver_tokens.overlaps(supervisor_tokens) {
    fail settings.invalid("SUPERVISOR_TOKENS", "one of its tokens is also in DRIVER_TOKENS")
  }

  with Shared = relay.new(options.approach_speed, robot_tokens.names()) {
    _ = tasks.all(
      () => serve_robots(options.robots, robot_tokens),
      () => serve_drivers(options.drivers, driver_tokens, supervisor_tokens),
    )
  }
}

// Names and tokens are sent in the protocol's lines, so each has to be one word.
fn read_tokens(setting: Literal) -> config.Tokens {
  tokens = config.tokens_from_env(setting)
  if not tokens.names().all(name => is_word(name)) {
    fail settings.invalid(setting, "each name has to be printable ASCII, with no spaces")
  }

  if not tokens_as_written(setting).all(token => is_word(token) and token.size <= max_token_size) {
    fail settings.invalid(
      setting,
      "each token has to be printable ASCII, with no spaces, and at most {max_token_size} bytes",
    )
  }

  tokens
}

fn is_word(text: Str) -> Bool { text.bytes.all(byte => byte is '!'..='~') }

// `config.Tokens` keeps only hashes, so this reads a setting again, once `config` has accepted it.
fn tokens_as_written(setting: Literal) -> List<Text> {
  secret = settings.secret(setting) else fail settings.invalid(setting, "it isn't set")
  value = secret.expose().trim()
  if not value.starts_with("\{") {
    return value.split(',').map(pair => copy (pair.cut(':').1 else ""))
  }

  // The parser's own message could quote a token.
  json.parse(value).root().entries().map(member => copy member.name) catch _ {
    fail settings.invalid(setting, "it isn't a JSON object")
  }
}

fn serve_robots(address: net.Address, tokens: config.Tokens) {
  has_listened = listener.serve(
    address.host,
    address.port,
    robot_link.options,
    port => Console.line("robots: listening on {address.line_with_port(port)}"),
    connection => robot_link.handle_connection(edit connection, tokens),
    robot_link.send_goodbye,
    background: robot_link.keep_ticking,
  )
  if not has_listened { tasks.quit(1) }
}

fn serve_drivers(address: net.Address, tokens: config.Tokens, supervisor_tokens: config.Tokens) {
  has_listened = listener.serve(
    address.host,
    address.port,
    drivers_port.options,
    port => Console.line("drivers: listening on {address.line_with_port(port)}"),
    connection => drivers_port.handle_connection(edit connection, tokens, supervisor_tokens),
    drivers_port.send_goodbye,
  )
  if not has_listened { tasks.quit(1) }
}

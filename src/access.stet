// Who may sign in: the three settings of tokens, and all the checks on them.
import json
import settings
import server/config

// The longest line that signs in, a robot's, then fits in `wire.max_short_line_size`.
const max_token_size = 1000

pub data Access { robots: config.Tokens, drivers: config.Tokens, supervisors: config.Tokens }

data Setting { name: Literal, tokens: config.Tokens }

pub fn from_settings() -> Access {
  robots = read_setting("ROBOT_TOKENS", earlier: [])
  drivers = read_setting("DRIVER_TOKENS", earlier: [robots])
  supervisors = if settings.has("SUPERVISOR_TOKENS") {
    read_setting("SUPERVISOR_TOKENS", earlier: [robots, drivers]).tokens
  } else {
    config.empty_tokens()
  }

  Access { robots: robots.tokens, drivers: drivers.tokens, supervisors }
}

// Names and tokens are sent in the protocol's lines, so each has to be one word. No token may also
// be in an `earlier` setting, or its owner would have two roles.
fn read_setting(setting: Literal, earlier: [Setting]) -> Setting {
  tokens = config.tokens_from_env(setting)
  if not tokens.names().all(name => is_word(name)) {
    fail settings.invalid(setting, "each name has to be printable ASCII, with no spaces")
  }

  if not tokens_as_written(setting).all(token => is_word(token) and token.size <= max_token_size) {
    fail settings.invalid(
      setting,
      "each token has to be printable ASCII, with no spaces, and at most {max_token_size} bytes",
    )
  }

  for other in earlier {
    if other.tokens.overlaps(tokens) {
      fail settings.invalid(setting, "one of its tokens is also in {other.name}")
    }
  }

  Setting { name: setting, tokens }
}

fn is_word(text: Str) -> Bool { text.bytes.all(byte => byte is '!'..='~') }

// `config.Tokens` keeps only hashes, so this reads a setting again, once `config` has accepted it.
fn tokens_as_written(setting: Literal) -> List<Text> {
  secret = settings.secret(setting) else fail settings.invalid(setting, "it isn't set")
  value = secret.expose().trim()
  if not value.starts_with("\{") {
    return value.split(',').map(pair => copy (pair.cut(':').1 else ""))
  }

  // The parser's own message could quote a token.
  json.parse(value).root().entries().map(member => copy member.name) catch _ {
    fail settings.invalid(setting, "it isn't a JSON object")
  }
}

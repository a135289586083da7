// What every connection needs, whoever is at the other end.
import tasks
import server/auth_throttle
import server/config
import server/listener
import ./wire { Goodbye }

pub const write_timeout = 5s

// The settings for a listener whose connections each carry lines of up to `max_line_size` bytes.
pub fn options(max_line_size: Size) -> listener.Options {
  listener.Options {
    idle_timeout: 10s,
    request_read_timeout: 10s,
    write_timeout,
    shutdown_timeout: 4s,
    files_per_connection: 0,
    memory_per_connection: (20 << 10) + 4 * max_line_size,
    limits: tasks.Limits {
      cpu: :per_slice(10s),
      memory: (1 << 20) + 16 * max_line_size,
      // Or else a connection that has been busy would wait for the others, with its stop or hold.
      queues_new_callers: false,
    },
  }
}

// Returns the name that the token belongs to.
pub fn token_owner(connection: listener.Connection, token: Str, tokens: config.Tokens) -> Text {
  match auth_throttle.verify_token_text(connection.socket, token, tokens) {
    :valid(name) => name
    :invalid => fail Goodbye.bad_token
    :try_later => fail Goodbye.try_later
  }
}

// What to tell a client when the listener ends its connection, if it can still be told.
pub fn goodbye_for(reason: listener.EndReason) -> Goodbye? {
  match reason {
    :full => :try_later
    :idle | :closed => :silent  // A client that has closed its side may still be reading.
    :draining => :shutdown
    :too_long => :bad_line
    :stopped(_) | :aborted => none
  }
}

// What a driver's connection and a supervisor's have in common: signing in, reading, and leaving.
import shared_state
import tasks
import server/config
import server/listener
import ./link
import ./relay { Role, Shared }
import ./track { ConnectionId }
import ./wire { Goodbye }

// However the connection ends, dropping this signs it out.
pub unique type Session {
  role: Role,
  pub readonly name: Text,
  pub readonly connection_id: ConnectionId,
} cleanup sign_out(role, name, connection_id)

// Signs in the token's owner, in place of any earlier connection of theirs, and welcomes them.
pub fn sign_in(
  edit connection: listener.Connection,
  connection_id: ConnectionId,
  role: Role,
  token: Str,
  tokens: config.Tokens,
) -> Session {
  name = link.token_owner(connection, token, tokens)
  is_admitted = shared_state.change(Shared, (state, tx) => match role {
    :driver => state.add_driver(edit tx, name, connection_id)
    :supervisor => state.add_supervisor(edit tx, name, connection_id)
  })

  if not is_admitted { fail Goodbye.already_connected }

  session = Session { role, name, connection_id }
  connection.send("welcome {session.name}\n")
  session
}

// A driver's robot is stopped and freed, and a supervisor's holds stay. This does nothing if the
// connection has been replaced, or has already signed out.
fn sign_out(role: Role, name: Str, connection_id: ConnectionId) {
  shared_state.change(Shared, (state, tx) => match role {
    :driver => state.remove_driver(edit tx, name, connection_id)
    :supervisor => state.remove_supervisor(name, connection_id)
  })
}

pub fn Session.sign_out_early(self) { sign_out(@role, @name, @connection_id) }

pub fn Session.is_replaced(self) -> Bool {
  shared_state.read(Shared, state => state.is_replaced(@role, @name, @connection_id))
}

// Returns the next line, or none if `key` is woken first and finds the connection replaced, or
// `should_pause` true. It fails if the connection had already been replaced.
pub fn Session.read_line(
  self,
  edit connection: listener.Connection,
  key: tasks.Notify,
  should_pause: concurrent nonblocking fn() -> Bool,
) -> List<u8>? {
  if @is_replaced() { fail Goodbye.replaced }
  connection.mark_idle()

  // The listener's own limit on silence is extended by part of a line, or while a driver is
  // receiving frames.
  tasks.limit_waits(
    connection.idle_timeout,
    () => connection.read_line_or(
      wire.max_short_line_size,
      key,
      () => should_pause() or @is_replaced(),
    ),
  )
}

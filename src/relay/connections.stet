// Which of a driver's or a supervisor's connections is heard: of two, it's the one that opened
// later.
part of relay

// Who may sign in on the drivers' port. Each role has names of its own.
pub type Role = driver | supervisor

// Returns the number of a driver's or supervisor's connection that has just opened.
pub fn Relay.accept(edit self) -> ConnectionId {
  claim result == old @connection_count + 1
  claim identical(self, Relay { ..old self, connection_count: result })

  @connection_count += 1
  @connection_count
}

fn Relay.heard_on(self, role: Role, name: Str) -> ConnectionId? {
  match role {
    :driver => @drivers.get(name)?.connection_id
    :supervisor => @supervisors.get(name)?.connection_id
  }
}

// Whether a connection may sign in. If it takes another's place, that's logged.
fn Relay.admit(self, edit tx: Tx, role: Role, name: Str, connection_id: ConnectionId) -> Bool {
  former = @heard_on(role, name) else return true
  if former >= connection_id { return false }
  match role {
    :driver => tx.log_after_commit("{name} replaced their connection")
    :supervisor => tx.log_after_commit("supervisor {name} replaced their connection")
  }

  true
}

// The connection that replaced this one may itself have ended since.
pub fn Relay.is_replaced(self, role: Role, name: Str, connection_id: ConnectionId) -> Bool {
  claim if role is :driver { result == (@driver_connection(name) != connection_id) }
  claim if role is :supervisor { result == (@supervisor_connection(name) != connection_id) }

  @heard_on(role, name) != connection_id
}

// What supervisors can see of the relay, and do to it.
part of relay

pub type SupervisorMessage = | ping

pub type Reply = | pong

// Returns false if that supervisor is already connected.
pub fn Relay.add_supervisor(edit self, name: Str) -> Bool {
  if @supervisors.has(name) { return false }
  @supervisors.put(name, SupervisorRow {})
  true
}

pub fn Relay.remove_supervisor(edit self, name: Str) { @supervisors.remove(name) }

pub fn Relay.hear_supervisor(self, message: SupervisorMessage) -> Reply {
  match message {
    :ping => :pong
  }
}

// The state that all connections share.
import shared_state { SharedState, Table, Visitor }
import ./motion { Drivetrain }

pub shared port Shared = SharedState<Relay>

// Each name comes from a token and has one connection at most, which bounds the tables.
pub type Relay { robots: Table<Text, Drivetrain> = Table() }

fn Relay.visit_tables(edit self, edit visitor: Visitor) { @robots.visit(edit visitor) }

pub fn new() -> SharedState<Relay> { shared_state.new(Relay {}, Relay.visit_tables) }

// Returns false if that robot is already connected.
pub fn Relay.add_robot(edit self, name: Str, drivetrain: Drivetrain) -> Bool {
  if @robots.has(name) { return false }
  @robots.put(name, drivetrain)
  true
}

pub fn Relay.remove_robot(edit self, name: Str) { @robots.remove(name) }

// The holds that supervisors have placed. They don't depend on who is connected.
import shared_state { Table, Visitor }

// What a hold covers.
pub type Scope = floor | robot(Text)

Scope is Shown {
  fn text(self) -> LogLine {
    if self is :robot(name) { "{name}" } else { "the floor" }
  }
}

pub data Hold { supervisor: Text, scope: Scope }

pub type Holds { holders: Table<Scope, List<Text>> = Table() }
  claim every scope: Scope {
    if @holders.get(scope) is some(supervisors) { supervisors.size > 0 }
  }

pub fn Holds.new() -> Holds { Holds {} }

pub fn Holds.visit(edit self, edit visitor: Visitor) { @holders.visit(edit visitor) }

pub fn Holds.has(self, supervisor: Str, scope: Scope) -> Bool {
  @holders.get(scope) is some(supervisors) and supervisors.has(supervisor)
}

pub fn Holds.cover(self, robot: Str) -> Bool {
  claim result
    == any supervisor: Text { @has(supervisor, :floor) or @has(supervisor, :robot(robot)) }

  @holders.has(:floor) or @holders.has(:robot(robot))
}

// Whether every hold is as it was in `before`, apart from that one.
pub spec fn Holds.differ_only_in(self, before: Holds, supervisor: Str, scope: Scope) -> Bool {
  every holder: Text {
    every covered: Scope {
      (holder == supervisor and covered == scope)
        or @has(holder, covered) == before.has(holder, covered)
    }
  }
}

// Places or lifts one hold.
pub fn Holds.set(edit self, supervisor: Str, scope: Scope, is_placed: Bool) {
  claim @has(supervisor, scope) == is_placed and @differ_only_in(old self, supervisor, scope)
  claim if scope is :robot(robot) {
    every other: Text { other == robot or @cover(other) == (old self).cover(other) }
  }

  var supervisors = (@holders.get(scope) else []).filter(holder => holder != supervisor)
  if is_placed { supervisors.push(supervisor) }
  if supervisors.is_empty() { @holders.remove(scope) } else { @holders.put(scope, supervisors) }
}

// Sorted by supervisor and then by robot, with a floor hold before the others.
pub fn Holds.list(self) -> List<Hold> {
  var holds = List<Hold>()
  for scope in @holders.keys() {
    for supervisor in @holders.at(scope) { holds.push(Hold { supervisor, scope }) }
  }

  holds.sort_by(hold => match hold.scope {
    :floor => (hold.supervisor[..], 0, "")
    :robot(robot) => (hold.supervisor[..], 1, robot[..])
  })

  holds
}

// Takes r1's output, as its connection would, and returns the tick in it.
fn take_tick() -> Time? {
  shared_state.change(Shared, (state, tx) => state.take_robot_output(edit tx, "r1")).tick
}

fn start_beat() {
  shared_state.change(Shared, (state, tx) => state.start_beat(edit tx))
}

// If a tick came again, held up, a view from its first hearing would pass for a fresher one.
test "a robot that signs in just before a beat isn't sent the same tick twice"
    with Shared = new(500, ["r1"]) {
  joined_at = each(0, 50)
  _ = tasks.sleep(Duration.from_ms(joined_at))
  drivetrain = Drivetrain { top_speed: 1000, braking: 1000 }
  expect shared_state.change(Shared, (state, tx) => state.add_robot(edit tx, "r1", drivetrain))
  expect take_tick() == joined_at

  start_beat()
  expect take_tick() is none
  expect not shared_state.read(Shared, state => state.has_robot_output("r1"))

  _ = tasks.sleep(50ms)
  start_beat()
  expect take_tick() == joined_at + 50
}

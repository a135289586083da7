import ./drivers_port
import ./track { Clearances, Command }

// Takes r1's output, as its connection would.
fn take_output() -> RobotOutput {
  shared_state.change(Shared, (state, tx) => state.take_robot_output(edit tx, "r1"))
}

fn take_tick() -> Time? { take_output().tick }

fn start_beat() {
  shared_state.change(Shared, (state, tx) => state.start_beat(edit tx))
}

// If a tick came again, held up, a view from its first hearing would pass for a fresher one.
test "a robot that signs in just before a beat isn't sent the same tick twice"
    with Shared = new(500, ["r1"]) {
  joined_at = each(0, 50)
  _ = tasks.sleep(Duration.from_ms(joined_at))
  drivetrain = Drivetrain { top_speed: 1000, braking: 1000 }
  expect shared_state.change(Shared, (state, tx) => state.add_robot(edit tx, "r1", drivetrain))
  expect take_tick() == joined_at

  start_beat()
  expect take_tick() is none
  expect not shared_state.read(Shared, state => state.has_robot_output("r1"))

  _ = tasks.sleep(50ms)
  start_beat()
  expect take_tick() == joined_at + 50
}

fn sign_in(driver: Str) -> ConnectionId {
  connection_id = shared_state.change(Shared, (state, _) => state.accept())
  expect shared_state.change(
    Shared,
    (state, tx) => state.add_driver(edit tx, driver, connection_id),
  )
  connection_id
}

fn ann_says(message: DriverMessage, connection_id: ConnectionId = 1) {
  shared_state.change(
    Shared,
    (state, tx) => state.hear_driver(edit tx, "ann", connection_id, message),
  )
}

// Each command comes on a connection of its own.
fn sam_says(message: SupervisorMessage) -> Reply {
  shared_state.change(Shared, (state, tx) => {
    connection_id = state.accept()
    expect state.add_supervisor(edit tx, "sam", connection_id)
    state.hear_supervisor(edit tx, "sam", connection_id, message) else panic("sam was replaced")
  })
}

fn take_notices(driver: Str, connection_id: ConnectionId = 1) -> List<Notice> {
  shared_state.change(
    Shared,
    (state, tx) => state.take_driver_output(edit tx, driver, connection_id),
  ).notices
}

fn pair_r1_with_ann() {
  drivetrain = Drivetrain { top_speed: 1000, braking: 1000 }
  expect shared_state.change(Shared, (state, tx) => state.add_robot(edit tx, "r1", drivetrain))
  expect sign_in("ann") == 1
  ann_says(:ready)
}

test "a robot that's held just after its driver is done isn't let go until it's resumed"
    with Shared = new(500, ["r1"]) {
  pair_r1_with_ann()
  ann_says(:done(none))

  scope = each(Scope.floor, Scope.robot("r1"))
  expect sam_says(:hold(scope)) is :ok
  expect take_output() is RobotOutput { orders: [:stop(:held)], is_cleared: false, .. }
  expect sam_says(:assign("r1", "ann")) is :not_stuck
  expect sam_says(:resume(scope)) is :ok
  expect take_output().is_cleared
}

test "a reassigned driver's waiting requests get no other answer, and never reach the robot"
    with Shared = new(500, ["r1"]) {
  pair_r1_with_ann()
  expect sign_in("bob") == 2
  _ = take_notices("ann")
  ann_says(:request(:stop(1)))
  expect sam_says(:assign("r1", "bob")) is :ok
  expect take_output().orders is [:stop(:new_driver)]
  expect take_notices("ann") is [:idle(:reassigned)]
}

fn hang_up(driver: Str, connection_id: ConnectionId) {
  shared_state.change(Shared, (state, tx) => state.remove_driver(edit tx, driver, connection_id))
}

test "a replaced connection can do nothing, even once its driver has left and come back"
    with Shared = new(500, ["r1"]) {
  pair_r1_with_ann()
  var newest = sign_in("ann")
  if each(true, false) {
    hang_up("ann", newest)
    expect take_notices("ann", 1) == []
    newest = sign_in("ann")
    expect sam_says(:assign("r1", "ann")) is :ok
  }

  ann_says(each(DriverMessage.release, DriverMessage.done(none), DriverMessage.ping), 1)
  expect take_notices("ann", 1) == []
  hang_up("ann", 1)
  expect take_notices("ann", newest) is [:paired("r1", _)]
  expect sam_says(:assign("r1", "ann")) is :already_driving
}

test "a replaced connection's waiting requests reach the robot, and the new one hears only its own"
    with Shared = new(500, ["r1"]) {
  pair_r1_with_ann()
  ann_says(:request(:stop(1)))
  command = Command { connection_id: 1, number: 40, frame: 9, direction: :back, speed: 1, time: 1 }
  ann_says(:request(:drive(command)))
  ann_says(:ping)
  expect sign_in("ann") == 2
  ann_says(:request(:drive(Command { ..command, connection_id: 2, number: 1 })), 2)

  expect take_output().orders is [
    :stop(:new_driver),
    :stop(:requested(1)),
    :refuse(Command { number: 40, .. }, :unknown_frame),
    :refuse(Command { number: 1, .. }, :unknown_frame),
  ]
  expect take_notices("ann", 2) is [
    :paired("r1", _),
    :ordered(:stop(:new_driver)),
    :ordered(:refuse(Command { number: 1, .. }, :unknown_frame)),
  ]
}

// How much there is of each thing that can pile up for a robot and its driver.
data Backlog { frames: Size = 1, moves: Size = 0, requests: Size = 0, answers: Size = 0 }

fn tiny_move(number: Size, connection_id: ConnectionId) -> Command {
  Command { connection_id, number, frame: 1, direction: :back, speed: 1, time: 1 }
}

fn track_with(backlog: Backlog) -> Track {
  var track = Track(Drivetrain { top_speed: 1000, braking: 1000 }, 500)
  clearances = Clearances { forward: 0, back: 5000, left: 0, right: 0 }
  frame = Frame { taken_at: 0, moves_ended: 0, direction: :back, speed: 0, clearances }
  for number in 1..=backlog.frames { expect track.add_view(View { number, frame }, 0) }
  for number in 0..backlog.moves { expect track.decide(tiny_move(number, 1), 0) is :granted(_) }
  track
}

// Each name is that of a robot and of its driver. The rows are filled in directly, for speed.
fn busy_site(names: [Text], backlog: Backlog) -> SharedState<Relay> {
  var tx = Tx.for_test()
  var relay = Relay {
    approach_speed: 500,
    robot_names: Frozen.of(Set.of(names)),
    started: Clock.monotonic(),
    frame_count: backlog.frames,
  }

  track = track_with(backlog)
  for name in names {
    relay.robots.put(name, RobotRow { robot: Robot(track), signed_in_at: Clock.monotonic() })
    relay.waiting_robots.push_back(name)
    connection_id = relay.accept()
    expect relay.add_driver(edit tx, name, connection_id)
    relay.hear_driver(edit tx, name, connection_id, :ready)
    relay.drivers.at_to_edit(name).notices = List.filled(backlog.answers, Notice.pong)
    edit robot = relay.robots.at_to_edit(name).robot
    for number in 0..backlog.requests {
      robot.submit(name, :drive(tiny_move(number, connection_id)), 0)
    }
  }

  shared_state.new(relay, Relay.visit_tables)
}

fn held_count() -> Int {
  shared_state.read(Shared, state => state.robots.count((_, row) => row.robot.is_held))
}

test "whatever has piled up, each supervisor's command fits in their connection's limits" {
  set_time_limit(120s)
  backlog = each(
    Backlog { frames: 256 },
    Backlog { moves: 256 },
    Backlog { requests: 256 },
    Backlog { answers: 512 },
    Backlog { frames: 256, moves: 256, requests: 256, answers: 512 },
  )
  names = List.filled_by(each(2, 1000), i => "n{i}")
  limits = drivers_port.options.limits
  with Shared = busy_site(names, backlog) {
    _ = sign_in("ann")
    for (message, held) in [
      (SupervisorMessage.hold(:floor), names.size),
      (SupervisorMessage.hold(:robot("n0")), names.size),
      (SupervisorMessage.assign("n1", "ann"), names.size),
      (:resume(:floor), 1),
      (:list, 1),
      (:resume(:robot("n0")), 0),
    ] {
      expect tasks.isolated(limits: limits, () => sam_says(message)) is :ok | :listing(_)
      expect held_count() == held
    }
  }
}

// A robot that brakes at 1000 mm/s², where things approach at 500 mm/s.
fn new_track() -> Track { Track(Drivetrain { top_speed: 1000, braking: 1000 }, 500) }

fn view(
  number: Size,
  taken_at: Time,
  forward: Clearance,
  moves_ended: Size = 0,
  speed: Speed = 0,
) -> View {
  clearances = Clearances { forward, back: 2000, left: 30, right: 40 }
  View { number, frame: Frame { taken_at, moves_ended, direction: :forward, speed, clearances } }
}

test "clearance is lost to a frame's age and to the speed that the robot had" {
  var track = new_track()
  seen = view(1, 100, 900, speed: 400)
  expect track.add_view(seen, 120)
  expect track.budget(seen, :forward, 301)
    == Budget { frame: 1, age: 201, clearance: 900, drift: 101, ordered: 80 }
  expect Direction.all.map(way => track.budget(seen, way, 100).clearance) == [900, 2000, 30, 40]
}

test "a frame can't go back in time, or end a move that wasn't ordered" {
  var track = new_track()
  expect track.add_view(view(1, 100, 900), 120)
  expect not track.add_view(view(2, 99, 900), 120)
  expect not track.add_view(view(2, 100, 900, moves_ended: 1), 120)
  expect track.add_view(view(2, 100, 900), 120)
}

test "only fresh views are kept, and not too many" {
  var track = new_track()
  for number in 1..=300 { expect track.add_view(view(number, number, 900), 300) }
  expect track.views.size == 256 and track.views[0].number == 45

  expect track.add_view(view(301, 700, 900), 799)
  expect track.views.map(kept => kept.number) == [299, 300, 301]
}

fn drive(frame: Size, speed: Speed, direction: Direction = :forward) -> Command {
  Command { connection_id: 1, number: 1, frame, direction, speed, time: 500 }
}

fn granted(verdict: Verdict) -> (Speed, Trim?) {
  :granted(grant) = verdict else panic("the command was refused")
  (grant.move.speed, grant.trim)
}

test "the older the frame, the lower the speed" {
  (age, speed) = each((0, 1000), (100, 966), (500, 822))
  var track = new_track()
  expect track.add_view(view(1, 0, 1000), 0)
  expect granted(track.decide(drive(1, 1000), age)).0 == speed
}

test "a driver is told what trimmed a move" {
  var track = new_track()
  expect track.add_view(view(1, 0, 1620), 0)
  expect granted(track.decide(drive(1, 4000), 0)) == (1000, :top_speed)
  expect granted(track.decide(drive(1, 618), 0)) == (618, none)
  expect granted(track.decide(drive(1, 4000), 0)) == (200, :clearance)
  expect track.decide(drive(1, 1), 0) == :refused(:no_clearance(Budget {
    frame: 1,
    age: 0,
    clearance: 1620,
    drift: 0,
    ordered: 1620,
  }))
}

test "a move counts against a later frame until the robot says that it had ended" {
  var track = new_track()
  expect track.add_view(view(1, 0, 1000), 0)
  expect granted(track.decide(drive(1, 1000), 0)) == (1000, none)

  expect track.add_view(view(2, 50, 1000), 50)
  expect track.decide(drive(2, 200), 50) is :refused(:no_clearance(_))

  expect track.add_view(view(3, 100, 1000, moves_ended: 1), 100)
  expect track.decide(drive(2, 200), 100) is :refused(:no_clearance(_))
  expect granted(track.decide(drive(3, 1000), 100)) == (1000, none)
  expect not track.add_view(view(4, 100, 1000, moves_ended: 0), 100)
}

test "an obstacle that the driver hasn't seen yet still counts" {
  var track = new_track()
  expect track.add_view(view(1, 0, 5000), 0)
  expect track.add_view(view(2, 100, 120), 100)
  :granted(grant) = track.decide(drive(1, 1000), 100) else panic("refused")
  expect grant.move.speed == 200 and grant.budget.frame == 2
}

test "a frame has to be known, and at most 500 ms old" {
  var track = new_track()
  expect track.decide(drive(5, 100), 0) == :refused(:unknown_frame)
  expect track.add_view(view(5, 0, 5000), 0)
  expect track.decide(drive(6, 100), 0) == :refused(:unknown_frame)
  expect track.decide(drive(5, 100), 500) is :granted(_)
  expect track.decide(drive(5, 100), each(501, 1 << 48)) == :refused(:stale)

  expect track.add_view(view(7, 1 << 48, 5000), 1 << 48)
  expect track.decide(drive(5, 100), 1 << 48) == :refused(:stale)
}

test "a frame that the robot never sent is unknown, unless a later one has been dropped" {
  var track = new_track()
  expect track.add_view(view(5, 0, 5000), 0)
  expect track.decide(drive(each(0, 4), 100), 0) == :refused(:unknown_frame)

  expect track.add_view(view(8, 501, 5000), 501)
  expect track.decide(drive(each(4, 5), 100), 501) == :refused(:stale)
  expect track.decide(drive(each(6, 7, 9), 100), 501) == :refused(:unknown_frame)
}

test "a robot changes direction only after it's been seen at rest" {
  var track = new_track()
  expect track.add_view(view(1, 0, 5000), 0)
  expect track.decide(drive(1, 100), 0) is :granted(_)
  expect track.decide(drive(1, 100, :back), 0) == :refused(:other_direction)

  expect track.add_view(view(2, 50, 5000, moves_ended: 1, speed: 1), 50)
  expect track.decide(drive(2, 100, :back), 50) == :refused(:other_direction)

  expect track.add_view(view(3, 100, 5000, moves_ended: 1), 100)
  expect track.decide(drive(2, 100, :back), 100) == :refused(:other_direction)
  expect track.decide(drive(3, 100, :back), 100) is :granted(_)
}

test "moves that never end can't pile up" {
  var track = new_track()
  expect track.add_view(view(1, 0, 5000), 0)
  for _ in 0..256 { expect track.decide(drive(1, 1), 0) is :granted(_) }
  expect track.decide(drive(1, 1), 0) == :refused(:too_many_moves)

  expect track.add_view(view(2, 501, 5000, moves_ended: 256), 501)
  expect track.decide(drive(2, 1), 501) is :granted(Grant { move: Move { number: 257, .. }, .. })
}

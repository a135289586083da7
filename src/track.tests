// A robot that brakes at 1000 mm/s², where things approach at 500 mm/s.
fn new_track() -> Track { Track(Drivetrain { top_speed: 1000, braking: 1000 }, 500) }

fn view(
  number: Size,
  taken_at: Time,
  forward: Clearance,
  moves_ended: Size = 0,
  speed: Speed = 0,
) -> View {
  clearances = Clearances { forward, back: 2000, left: 30, right: 40 }
  View { number, frame: Frame { taken_at, moves_ended, direction: :forward, speed, clearances } }
}

test "clearance is lost to a frame's age and to the speed that the robot had" {
  var track = new_track()
  seen = view(1, 100, 900, speed: 400)
  expect track.add_view(seen, 120)
  expect track.budget(seen, :forward, 301)
    == Budget { frame: 1, age: 201, clearance: 900, drift: 101, ordered: 80 }
  expect Direction.all.map(way => track.budget(seen, way, 100).clearance) == [900, 2000, 30, 40]
}

test "a frame can't go back in time, or end a move that wasn't ordered" {
  var track = new_track()
  expect track.add_view(view(1, 100, 900), 120)
  expect not track.add_view(view(2, 99, 900), 120)
  expect not track.add_view(view(2, 100, 900, moves_ended: 1), 120)
  expect track.add_view(view(2, 100, 900), 120)
}

test "only fresh views are kept, and not too many" {
  var track = new_track()
  for number in 1..=300 { expect track.add_view(view(number, number, 900), 300) }
  expect track.views.size == 256 and track.views[0].number == 45

  expect track.add_view(view(301, 700, 900), 799)
  expect track.views.map(kept => kept.number) == [299, 300, 301]
}

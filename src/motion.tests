test "travel is the move and then the braking, rounded up" {
  expect travel(1000, 500, 1000) == 500 + 500
  expect travel(200, 250, 2000) == 50 + 10
  expect travel(400, 0, 1000) == 80
  expect travel(1, 1, 100_000) == 1
  expect travel(0, 500, 1) == 0
  expect travel(10_000, 500, 1) == 50_005_000
}

test "a speed is trimmed to fit the room" {
  expect safe_speed(1000, 500, 1000, 1000) == 1000
  expect safe_speed(1000, 500, 1000, 999) == 999
  expect safe_speed(1000, 500, 1000, 120) == 200
  expect safe_speed(1000, 500, 1000, each(0, -1, Int.min_value())) == 0
  expect safe_speed(0, 500, 1000, 1000) == 0
}

test "the search finds what trying every speed does" (
  limit: Speed,
  time: MoveTime,
  braking: Braking,
  room: i16,
) {
  var best = 0
  for speed in 1..=limit {
    if speed * time * braking + 500 * speed * speed <= 1000 * braking * room { best = speed }
  }

  expect safe_speed(limit, time, braking, room) == best
}

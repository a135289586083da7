// Lines that many scenes expect, and ways to read what a client has heard.

pub const has_r1 = "paired r1 1000 1000\n"

pub fn paired_with(robot: Str) -> Text { "paired {robot} 1000 1000\nstopped new_driver\n" }

// Reads an age, and checks it against the time that the test has spent since it noticed the tick.
// The simulated network may add 1 ms to the tick and 1 ms to our line, and noticing takes up to 1
// ms.
pub fn checked_age(line: Str, after: Str, spent: Int) -> Int {
  age = (line.cut_text(after).1 else "").cut(' ').0.to_int() else panic("the line has no age")
  expect spent <= age <= spent + 3
  age
}

pub fn without_frames(text: Str) -> List<Text> {
  text.lines().filter(line => not line.starts_with("frame ")).map(line => copy line)
}

// Leaves out the ages and the figures, which the model doesn't know.
pub fn without_figures(text: Str) -> Text {
  text.lines()
    .map(line => match line.words().list() {
      ["sent", number, ..] => "sent {number}\n"
      ["frame", number, _, _, _, _, _, _, _, sensor_data] => "frame {number} {sensor_data}\n"
      else => "{line}\n"
    })
    .join("")
}

// Each driver has asked for a speed of their own, so the orders show whose they are.
pub fn expect_stop_between_drivers(orders: Str) {
  var moving_at = ""
  for line in orders.lines() {
    speed = if line.words().list() is ["move", _, _, asked, _, _] { asked } else { "" }
    expect speed == "" or moving_at == "" or speed == moving_at
    moving_at = copy speed
  }
}

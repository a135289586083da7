// What counts as a client's line, and what becomes of one that doesn't.
import server/scenarios
import ../main { with_relay }
import ../testing/steps { new_driver, new_pair, new_robot, new_supervisor, show }

with scenarios

test "a line may have extra spaces, leading zeros and CRLF" {
  with_relay(() => {
    var (robot, ann) = new_pair()
    frame = show(edit robot, edit ann, 5000)
    expect ann.send("drive  007 {frame} forward 100 100 \r").starts_with("sent 7 speed=100 ")
    expect robot.receive().starts_with("move 1 forward 100 100 ")
  })
}

test "a command's number may be 2^56, and no more" {
  with_relay(() => {
    var (robot, ann) = new_pair()
    frame = show(edit robot, edit ann, 5000)
    expect ann.send("drive 72057594037927936 {frame} forward 100 100")
      .starts_with("sent 72057594037927936 ")
    expect robot.receive().starts_with("move 1 forward 100 100 ")
    expect ann.send("drive 72057594037927937 {frame} forward 100 100") == "bye bad_line\n"
    expect robot.receive() == "stop driver_left\n"
  })
}

test "a line that's cut short by a hang-up clears no robot, and lifts no hold" {
  with_relay(() => {
    var (robot, ann) = new_pair()
    ann.post_part("done")
    ann.hang_up()
    expect robot.receive() == "stop driver_left\n"

    var sam = new_supervisor("sam")
    expect sam.send("hold") == "ok\n"
    sam.post_part("resume")
    sam.hang_up()
    expect new_supervisor("sam").send("list") == "robot r1 0 waiting 1\nhold sam\nend\n"
  })
}

test "a line that isn't a frame ends a robot's connection" {
  with_relay(() => {
    var robot = new_robot("r1")
    line = each(
      "",
      "ready",
      "frame 0 0 forward 0 1 1 1 1",
      "frame 0 0 forward 0 1 1 1 1 two words",
      "frame 0 0 forward 0 1 1 1 1 a\rb",
      "frame 0 0 up 0 1 1 1 1 -",
      "frame 0 0 forward 10001 1 1 1 1 -",
      "frame 0 0 forward 0 -1 1 1 1 -",
      "frame 0 0 forward 0 1 1 1 1000001 -",
      "frame 99999999999999999999 0 forward 0 1 1 1 1 -",
    )
    expect robot.send(line) == "stop closing\nbye bad_line\n"
  })
}

test "a command that's out of range ends the driver's connection" {
  with_relay(() => {
    var (robot, ann) = new_pair()
    rest =
      each("up 1 1", "back 0 1", "back -1 1", "back 10001 1", "back 1 0", "back 1 501", "back 1")
    expect ann.send("drive 1 1 {rest}") == "bye bad_line\n"
    expect robot.receive() == "stop driver_left\n"
  })
}

test "a driver's commands, and a supervisor's, are bad lines from the other" {
  with_relay(() => {
    var client = if each(true, false) {
      sam = new_supervisor("sam")
      sam.post(each("ready", "release", "done", "done r1", "stop", "drive 1 1 forward 1 1"))
      sam
    } else {
      ann = new_driver("ann")
      ann.post(each("list", "hold", "hold r1", "resume", "resume r1", "assign r1 ann"))
      ann
    }

    expect client.receive() == "bye bad_line\n"
  })
}

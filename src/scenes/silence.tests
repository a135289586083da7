// Silence from either side stops the robot.
import server/scenarios
import ../main { with_relay }
import ../testing/steps { new_pair, new_robot, show }

with scenarios

test "a robot whose frames stop is sent a stop" {
  with_relay(() => {
    var robot = new_robot("r1")
    for _ in 0..10 { expect robot.receive(300ms) + robot.send_frame(900) == "" }
    expect robot.receive(440ms) == ""
    expect robot.receive(110ms) == "stop robot_silent\n"
  })
}

test "frames that are held up on their way count as silence" {
  with_relay(() => {
    var robot = new_robot("r1"), heard = ""
    frame = "frame {robot.tick()} 0 forward 0 900 900 900 900 -"
    for _ in 0..10 { heard.add(robot.send(frame, 100ms)) }
    expect heard == "stop robot_silent\n"
  })
}

test "a driver who only pings is silent, and one who sends nothing loses the robot" {
  with_relay(() => {
    var (robot, ann) = new_pair()
    for _ in 0..4 { expect ann.send("ping", 120ms) == "pong\n" }
    expect ann.send("ping", 70ms) == "pong\nstopped driver_silent\n"
    expect robot.receive() == "stop driver_silent\n"

    var heard = ""
    for _ in 0..51 { heard.add(robot.send_frame(900) + robot.receive(192ms)) }
    expect heard == "stop driver_left\n"
    expect ann.receive().ends_with("bye silent\n")
  })
}

// The command comes before the tick that would notice the silence, so both orders leave together.
test "a command that ends a silence reaches the robot after the silence's stop" {
  with_relay(() => {
    var (robot, ann) = new_pair()
    expect robot.await_tick() + robot.receive(10ms) == ""
    expect ann.send("stop") == "stopped requested\n"
    expect robot.receive(450ms) == "stop requested\n"
    tick = robot.tick()
    frame = show(edit robot, edit ann, 5000)
    expect robot.receive(45ms) == ""
    expect ann.send("drive 1 {frame} forward 100 100").starts_with("stopped driver_silent\nsent 1 ")
    expect robot.receive() == "stop driver_silent\nmove 1 forward 100 100 {tick}\n"
  })
}

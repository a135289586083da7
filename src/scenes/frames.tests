// Ticks, and the frames that are dated by them.
import server/scenarios
import ../main { with_relay }
import ../testing/answers { checked_age, paired_with }
import ../testing/steps { new_driver, new_pair, new_robot }

with scenarios

test "a robot hears a tick every 50 ms" {
  with_relay(() => {
    var robot = new_robot("r1")
    expect robot.await_tick() == ""
    first = robot.tick()
    expect robot.receive(1025ms) == ""
    expect robot.ticks.last_items(21) == List.filled_by(21, i => first + 50 * i)
  })
}

test "a frame that can't be true ends the connection" {
  with_relay(() => {
    var robot = new_robot("r1")
    expect robot.await_tick() + robot.send_frame(900) == ""
    tick = robot.tick()
    start = each("{tick + 1} 0", "{tick - 1} 0", "{tick} 1")
    expect robot.send("frame {start} forward 0 1 1 1 1 -") == "stop closing\nbye bad_frame\n"
    expect robot.is_closed
  })
}

test "a frame reaches the robot's own driver, with its age" {
  with_relay(() => {
    var (robot, ann) = new_pair()
    var other = new_robot("r2"), bob = new_driver("bob")
    expect bob.send("ready") == "waiting\n" + paired_with("r2")
    expect other.await_tick() + other.send_frame(77) == "stop new_driver\n"
    bobs = bob.receive()
    expect bobs == "frame 1 {checked_age(bobs, "frame 1 ", 4)} forward 0 77 2000 30 40 aW1hZ2U=\n"

    expect robot.await_tick() + robot.receive(30ms) == ""
    robot.post("frame {robot.tick()} 0 left 12 1 2 3 4 data")
    anns = ann.receive()
    expect anns == "frame 2 {checked_age(anns, "frame 2 ", 30)} left 12 1 2 3 4 data\n"
    expect bob.send("drive 1 2 back 100 100") == "refused 1 unknown_frame\n"
    expect robot.receive() == ""
  })
}

test "a frame that was held up reaches the driver with its true age" {
  with_relay(() => {
    var (robot, ann) = new_pair()
    expect robot.await_tick() == ""
    frame = "frame {robot.tick()} 0 right 10000 1000000 0 0 0 -"
    expect robot.receive(400ms) == ""
    robot.post(frame)
    seen = ann.receive()
    expect seen == "frame 1 {checked_age(seen, "frame 1 ", 400)} right 10000 1000000 0 0 0 -\n"
  })
}

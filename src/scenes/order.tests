// A command that's stale or out of order isn't forwarded, whichever connection it comes on.
import server/scenarios
import ../main { with_relay }
import ../testing/answers { has_r1, paired_with, without_figures }
import ../testing/steps { new_driver, new_pair, show, start_move }

with scenarios

test "a stale or out-of-order command isn't forwarded" {
  with_relay(() => {
    var (robot, ann) = new_pair()
    first = show(edit robot, edit ann, 5000)
    expect robot.receive(300ms) == ""
    second = show(edit robot, edit ann, 5000)
    expect ann.send("stop", 250ms) == "stopped requested\n"
    expect ann.send("drive 2 {first} forward 100 100") == "refused 2 stale\n"
    expect ann.send("drive 1 {second} forward 100 100") == "refused 1 out_of_order\n"
    expect robot.receive() == "stop requested\nstop refused\nstop refused\n"
  })
}

test "a burst of commands is answered in order" {
  with_relay(() => {
    var (robot, ann) = new_pair()
    burst = List.filled_by(1000, i => "drive {i} 77 forward 100 100").join("\n")
    expect ann.send(burst, 50ms)
      == List.filled_by(1000, i => "refused {i} unknown_frame\n").join("")
    expect robot.receive() == "stop refused\n".repeat(1000)
  })
}

test "a new driver can't drive by a frame from before their pairing, however fresh" {
  with_relay(() => {
    var (robot, ann) = new_pair()
    frame = show(edit robot, edit ann, 5000)
    var bob = new_driver("bob")
    expect ann.send("release") == "idle released\n"
    expect robot.send_frame(5000) == "stop driver_left\n"
    expect bob.send("ready") == "waiting\n" + paired_with("r1")
    expect bob.send("drive 1 {frame + each(0, 1)} forward 100 100") == "refused 1 out_of_order\n"
    expect robot.receive() == "stop new_driver\nstop refused\n"

    expect show(edit robot, edit bob, 5000) == frame + 2
    expect bob.send("drive 2 {frame + 2} forward 100 100").starts_with("sent 2 ")
  })
}

test "after signing in again, a driver's numbers start afresh, and their earlier move still counts" {
  with_relay(approach_speed: "0", scenario: () => {
    var (robot, first) = new_pair()
    expect first.send("drive 40 {show(edit robot, edit first, 5000)} forward 400 500")
      .starts_with("sent 40 ")
    expect robot.receive().starts_with("move 1 forward 400 500 ")

    var ann = new_driver("ann", standing: has_r1)
    drive = "drive 1 {show(edit robot, edit ann, 1000)} forward 100 100"
    answer = ann.send(drive)
    expect answer.starts_with("sent 1 speed=100 ")
      and answer.ends_with(" ordered=280 remaining=720\n")
    expect robot.receive().starts_with("move 2 forward 100 100 ")
    expect ann.send(drive) == "refused 1 out_of_order\n"
  })
}

test "a command that's sent again on a new connection doesn't undo a stop" {
  with_relay(() => {
    var (robot, first) = new_pair()
    (tick, _) = start_move(edit robot, edit first, "forward 1000 500", number: 6)
    expect without_figures(first.send("drive 7 1 forward 50 100\nstop"))
      == "sent 7\nstopped requested\n"
    expect robot.receive() == "move 2 forward 50 100 {tick}\nstop requested\n"

    var ann = new_driver("ann", standing: has_r1)
    expect ann.send("drive 6 1 forward 1000 500") == "refused 6 out_of_order\n"
    expect robot.receive() == "stop refused\n"

    frame = show(edit robot, edit ann, 5000, ended: 2)
    expect ann.send("drive 7 {frame} forward 100 100").starts_with("sent 7 ")
    expect robot.receive().starts_with("move 3 forward 100 100 ")
  })
}

test "a new connection can't drive by a frame from before it, even if the old one never drove" {
  with_relay(() => {
    var (robot, first) = new_pair()
    expect show(edit robot, edit first, 5000) == 1 and show(edit robot, edit first, 5000) == 2
    var ann = new_driver("ann", standing: has_r1)
    expect ann.send("drive 1 2 forward 100 100") == "refused 1 out_of_order\n"
    expect robot.receive() == "stop refused\n"
  })
}

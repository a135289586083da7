// A supervisor gives a robot to a driver.
import server/scenarios { checkpoint }
import ../main { with_relay }
import ../testing/answers { paired_with }
import ../testing/steps { new_driver, new_pair, new_robot, new_supervisor, show, start_move }

with scenarios

test "an assignment takes a robot from its driver, and its earlier moves still count" {
  with_relay(approach_speed: "0", scenario: () => {
    var (robot, ann) = new_pair()
    var other = new_robot("r2"), bob = new_driver("bob"), sam = new_supervisor("sam")
    _ = start_move(edit robot, edit ann, "forward 400 500")
    since = checkpoint()
    expect sam.send("assign r1 bob") == "ok\n"
    expect since.log_lines().has(`"sam" assigned r1 to bob`)
    expect ann.receive() == "idle reassigned\n"
    expect bob.receive() == paired_with("r1")
    expect robot.receive() == "stop new_driver\n"
    expect ann.send("drive 2 1 forward 100 100") == "refused 2 not_driving\n"

    answer = bob.send("drive 1 {show(edit robot, edit bob, 1000)} forward 100 100")
    expect answer.starts_with("sent 1 speed=100 ")
      and answer.ends_with(" ordered=280 remaining=720\n")
    expect robot.receive().starts_with("move 2 forward 100 100 ")
    expect other.receive() + ann.receive() == ""
  })
}

test "an assignment passes over those in line, who keep their order" {
  with_relay(() => {
    var (robot, ann) = new_pair()
    var bob = new_driver("bob"), cy = new_driver("cy"), sam = new_supervisor("sam")
    expect bob.send("ready") + cy.send("ready") == "waiting\nwaiting\n"
    expect sam.send("assign r1 cy") == "ok\n"
    expect robot.receive() == "stop new_driver\n"
    expect cy.receive() + bob.receive() == paired_with("r1")

    expect ann.send("ready") == "idle reassigned\nwaiting\n"
    expect cy.send("release") == "idle released\n"
    expect bob.receive() + ann.receive() == paired_with("r1")
  })
}

test "a held robot isn't paired, but can be assigned, and its driver is told that it's held" {
  with_relay(() => {
    var ann = new_driver("ann"), sam = new_supervisor("sam")
    expect ann.send("ready") + sam.send("hold") == "waiting\nok\n"
    var robot = new_robot("r1")
    robot.hang_up()
    robot = new_robot("r1")
    expect robot.receive(100ms) + ann.receive() == ""

    expect sam.send("assign r1 ann") == "ok\n"
    expect ann.receive() == "paired r1 1000 1000\nheld\nstopped new_driver\n"
    expect ann.send("release\nready", 100ms) == "idle released\nwaiting\n"
    expect sam.send("resume") == "ok\n"
    expect ann.receive() == paired_with("r1")
  })
}

test "a supervisor's error is the first that applies, and stops no robot" {
  with_relay(() => {
    var (robot, ann) = new_pair()
    var other = new_robot("r2"), sam = new_supervisor("sam")
    since = checkpoint()
    for (command, error) in [
      ("assign r3 bob", "not_stuck"),
      ("assign r9 ann", "not_stuck"),
      ("assign r2 bob", "no_driver"),
      ("assign r1 sam", "no_driver"),
      ("assign r2 ann", "already_driving"),
      ("assign r1 ann", "already_driving"),
      ("hold r9", "unknown_robot"),
      ("hold ann", "unknown_robot"),
    ] {
      expect sam.send(command) == "error {error}\n"
    }

    expect robot.receive() + other.receive() + ann.receive() == ""
    expect since.log_lines() == []
  })
}

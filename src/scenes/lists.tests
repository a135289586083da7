// What a supervisor's `list` shows.
import server/scenarios
import ../main { with_relay, with_settings }
import ../testing/answers { paired_with }
import ../testing/steps { new_driver, new_pair, new_robot, new_supervisor, tokens_for }

with scenarios

test "a list has the stuck robots, the drivers and the holds, each sorted" {
  with_relay(() => {
    _robots = ["r3", "r2", "r1"].map(new_robot)
    _bob = new_driver("bob")
    var ann = new_driver("ann"), sam = new_supervisor("sam"), sue = new_supervisor("sue")
    expect ann.send("ready") == "waiting\n" + paired_with("r3")
    expect sue.send("hold r2") + sam.send("hold r1\nhold") == "ok\nok\nok\n"
    floor = "robot r1 0 waiting 2\nrobot r2 0 waiting 1\nrobot r3 0 driven ann\n"
      + "driver ann driving r3\ndriver bob idle\n"
    expect sam.send("list") == floor + "hold sam\nhold sam r1\nhold sue r2\nend\n"

    expect sam.send("resume\nlist") == "ok\n" + floor + "hold sam r1\nhold sue r2\nend\n"
    expect ann.receive() == "held\nstopped held\nresumed\n"
  })
}

test "a list counts whole seconds from a robot's signing in, whoever has had it since" {
  with_relay(() => {
    var sam = new_supervisor("sam")
    expect sam.send("list", 1500ms) == "end\n"
    var robot = new_robot("r1")
    expect robot.receive(990ms) + sam.send("list", 10ms) == "robot r1 0 waiting 1\nend\n"
    expect sam.send("list") == "robot r1 1 waiting 1\nend\n"

    var ann = new_driver("ann")
    _ = ann.send("ready\nrelease", 1s)
    expect sam.send("list") == "robot r1 2 waiting 1\ndriver ann idle\nend\n"
  })
}

test "a list is sorted bytewise" {
  names = ["b", "a9", "~", "a10", "B", "a"]
  with_settings(["SUPERVISOR_TOKENS=" + tokens_for(names)], relay => {
    expect relay.exit_code() is none
    var supervisors = names.map(new_supervisor)
    for edit supervisor in supervisors { expect supervisor.send("hold r1\nhold") == "ok\nok\n" }
    expect supervisors[0].send("list")
      == ["B", "a", "a10", "a9", "b", "~"].map(name => "hold {name}\nhold {name} r1\n").join("")
        + "end\n"
  })
}

test "a driver whose connection is ending isn't listed, and can't be given a robot" {
  with_relay(() => {
    var (robot, ann) = new_pair()
    var sam = new_supervisor("sam")
    robot.swamp_driver()
    if each(true, false) { ann.post("fly") } else { ann.stop_sending() }
    expect robot.receive() == "stop driver_left\n"

    // The relay is still trying to send her a frame.
    expect sam.send("list\nassign r1 ann") == "robot r1 0 waiting 1\nend\nerror no_driver\n"
    expect robot.receive() == ""
  })
}

// A connection never replaces one that the relay accepted after it.
import server/scenarios { checkpoint }
import ../main { with_relay }
import ../testing/answers { paired_with, without_frames }
import ../testing/client { Client }
import ../testing/steps { driver_port, new_driver, new_pair, new_supervisor, show, token }

with scenarios

// Opens a connection that says nothing for now.
fn dial_early() -> Client {
  var client = Client(driver_port)
  expect client.receive(100ms) == ""
  client
}

test "a dial that a driver has given up doesn't cost them their robot when it gets through" {
  with_relay(() => {
    var early = dial_early()
    var (robot, ann) = new_pair()
    var bob = new_driver("bob")
    expect bob.send("ready") == "waiting\n"
    frame = show(edit robot, edit ann, 5000)

    since = checkpoint()
    expect early.send("driver {token("ann")}") == "bye already_connected\n" and early.is_closed
    early.hang_up()
    expect ann.receive() + robot.receive() + bob.receive() == "" and since.log_lines() == []

    // Not even the frames so far are lost to her.
    expect ann.send("drive 1 {frame} forward 100 100").starts_with("sent 1 ")
    expect robot.receive().starts_with("move 1 ")
    expect ann.send("drive 2 {show(edit robot, edit ann, 5000)} forward 100 100")
      .starts_with("sent 2 ")
  })
}

test "a dial that a supervisor has given up doesn't lift their hold when it gets through" {
  with_relay(() => {
    var early = dial_early(), sam = new_supervisor("sam")
    expect sam.send("hold") == "ok\n"
    expect early.send("supervisor {token("sam")}\nresume") == "bye already_connected\n"
    early.hang_up()
    expect sam.send("list") == "hold sam\nend\n"
  })
}

test "an earlier connection signs in as usual while the name isn't connected" {
  with_relay(() => {
    (role, name) = each(("driver", "ann"), ("supervisor", "sam"))
    hello = "{role} {token(name)}"
    var earlier = dial_early(), later = Client(driver_port)
    if each(true, false) {
      expect earlier.send(hello) + later.send(hello) == "welcome {name}\n".repeat(2)
      expect earlier.receive() == "bye replaced\n"
    } else {
      expect later.send(hello) == "welcome {name}\n"
      later.hang_up()
      expect earlier.send("{hello}\nping") == "welcome {name}\npong\n"
    }
  })
}

test "an earlier connection gets in while a later one is ending, and outlasts it" {
  with_relay(() => {
    var earlier = dial_early()
    var (robot, later) = new_pair()
    robot.swamp_driver(count: 8, size: 250_000)
    later.post("fly")
    expect robot.receive() == "stop driver_left\n"

    expect earlier.send("driver {token("ann")}") == "welcome ann\n"
    expect earlier.send("ready") == "waiting\n" + paired_with("r1")
    expect robot.receive() == "stop new_driver\n"
    expect without_frames(later.receive(50ms)) == ["bye bad_line"]
    later.hang_up()

    frame = show(edit robot, edit earlier, 5000)
    expect earlier.send("drive 1 {frame} forward 100 100").starts_with("sent 1 ")
  })
}

// A supervisor's hold keeps a robot still until they lift it.
import tasks
import server/scenarios { checkpoint }
import ../main { with_relay }
import ../testing/answers { expect_stop_between_drivers, paired_with }
import ../testing/client { Client }
import ../testing/steps {
  driver_port, new_driver, new_pair, new_robot, new_supervisor, show, start_move, token,
}

with scenarios

test "a hold stops a moving robot, and its driver can neither move it nor clear it" {
  with_relay(() => {
    var (robot, ann) = new_pair()
    var sam = new_supervisor("sam")
    _ = start_move(edit robot, edit ann, "forward 400 500")
    expect sam.send(each("hold r1", "hold")) == "ok\n"
    expect robot.receive() == "stop held\n"
    expect ann.receive() == "held\nstopped held\n"

    drive = "drive 2 {show(edit robot, edit ann, 5000)} forward 100 100"
    expect ann.send(drive) == "refused 2 held\n"
    expect robot.receive() == "stop refused\n"
    expect ann.send(drive) == "refused 2 out_of_order\n"
    expect ann.send("done") == "error held\n"
    expect ann.send("stop") == "stopped requested\n"
    expect robot.receive() == "stop refused\nstop requested\n" and not robot.is_closed

    expect ann.send("release\nready") == "idle released\nwaiting\n"
    expect robot.receive() == "stop driver_left\n"
  })
}

test "a robot is held until its last hold is lifted, and then needs a new frame" {
  with_relay(() => {
    var (robot, ann) = new_pair()
    var sam = new_supervisor("sam"), sue = new_supervisor("sue")
    scope = each(" r1", "")
    expect sam.send("hold r1\nhold r1") + sue.send("hold{scope}") == "ok\nok\nok\n"
    expect robot.receive() == "stop held\n"
    expect ann.receive() == "held\nstopped held\n"

    expect sam.send("resume r1\nresume r1") == "ok\nerror not_holding\n"
    expect ann.send("drive 1 {show(edit robot, edit ann, 5000)} forward 100 100")
      == "refused 1 held\n"
    expect robot.receive() == "stop refused\n"

    frame = show(edit robot, edit ann, 5000)
    expect sue.send("resume{scope}") == "ok\n"
    expect ann.receive() == "resumed\n"
    expect ann.send("drive 2 {frame} forward 100 100") == "refused 2 out_of_order\n"
    expect robot.receive() == "stop refused\n"
    expect ann.send("drive 3 {show(edit robot, edit ann, 5000)} forward 100 100")
      .starts_with("sent 3 ")
    expect robot.receive().starts_with("move 1 forward 100 100 ")
    expect ann.send("done") == "idle done\n"
  })
}

test "a frame that was taken during a hold, but arrives after it, can be driven on" {
  with_relay(() => {
    var (robot, ann) = new_pair()
    var sam = new_supervisor("sam")
    expect sam.send("hold r1") + robot.await_tick() == "ok\nstop held\n"
    tick = robot.tick()
    expect ann.receive(200ms) == "held\nstopped held\n"
    expect sam.send("resume r1") + ann.receive() == "ok\nresumed\n"

    expect robot.send("frame {tick} 0 forward 0 5000 5000 5000 5000 -") == ""
    expect ann.receive().starts_with("frame 1 ")
    expect ann.send("drive 1 1 forward 100 100").starts_with("sent 1 ")
    expect robot.receive() == "move 1 forward 100 100 {tick}\n"
  })
}

test "a driver who is behind can hear `resumed`, and then a frame that's too old to drive on" {
  with_relay(() => {
    var (robot, ann) = new_pair()
    var sam = new_supervisor("sam")
    expect sam.send("hold r1") + robot.receive() == "ok\nstop held\n"
    robot.swamp_driver(count: 8, size: 250_000, gap: 10ms)
    expect sam.send("resume r1") == "ok\n"

    expect ann.receive(50ms).contains("\nresumed\nframe 8 ")
    expect ann.send("drive 1 8 forward 100 100") == "refused 1 out_of_order\n"
    expect robot.receive() == "stop refused\n"
  })
}

test "a hold outlasts its supervisor's connection, and a held robot keeps its place in line" {
  with_relay(() => {
    var sam = new_supervisor("sam"), sue = new_supervisor("sue")
    expect sam.send("hold r1") == "ok\n"
    sam.hang_up()
    _robots = ["r1", "r2", "r3"].map(new_robot)
    var ann = new_driver("ann"), bob = new_driver("bob")
    expect ann.send("ready") == "waiting\n" + paired_with("r2")
    expect sue.send("resume r1\nresume") == "error not_holding\n".repeat(2)

    sam = new_supervisor("sam")
    expect sam.send("resume\nresume r1") == "error not_holding\nok\n"
    expect bob.send("ready") == "waiting\n" + paired_with("r1")
  })
}

test "lifting a floor hold pairs those who are waiting at once, in their order" {
  with_relay(() => {
    var sam = new_supervisor("sam"), ann = new_driver("ann"), bob = new_driver("bob")
    expect sam.send("hold\nhold r2") == "ok\nok\n"
    _robots = ["r2", "r3", "r1"].map(new_robot)
    expect bob.send("ready") + ann.send("ready") == "waiting\nwaiting\n"
    expect sam.send("resume") == "ok\n"
    expect bob.receive() + ann.receive() == paired_with("r3") + paired_with("r1")
  })
}

test "the log has each hold and resume, with the supervisor's name" {
  with_relay(() => {
    var sam = new_supervisor("sam")
    since = checkpoint()
    expect sam.send("hold r1\nhold r9\nhold\nresume r9\nresume r1\nresume")
      == "ok\nerror unknown_robot\nok\nerror not_holding\nok\nok\n"
    expect since.log_lines() == [
      `"sam" placed a hold on "r1"`,
      `"sam" placed a hold on the floor`,
      `"sam" resumed "r1"`,
      `"sam" resumed the floor`,
    ]
  })
}

test "the log has a pairing's start and end, and a repeated hold, in order" {
  with_relay(() => {
    since = checkpoint()
    var (_robot, ann) = new_pair()
    expect new_supervisor("sam").send("hold r1\nhold r1\nresume r1") == "ok\nok\nok\n"
    expect ann.send("done r1").ends_with("idle done\n")
    expect since.log_lines() == [
      `"ann" is driving r1`,
      `"sam" placed a hold on "r1"`,
      `"sam" placed a hold on "r1"`,
      `"sam" resumed "r1"`,
      `"ann" is no longer driving r1: done`,
    ]
  })
}

// Drives by each frame as it comes, and by it again on hearing `resumed`. Returns all that's heard.
fn drive_eagerly(name: Str, speed: Int) -> Text {
  var driver = Client(driver_port), heard = "", frame = "0", number = 0
  driver.post("driver {token(name)}")
  for round in 0..50 {
    lines = driver.receive(20ms)
    heard.add(lines)
    for line in lines.lines() {
      if line.words().list() is ["frame", newest, ..] { frame = copy newest }
      if round < 45 and (line.starts_with("frame ") or line == "resumed") {
        number += 1
        driver.post("drive {number} {frame} forward {speed} 500")
      }
    }
  }

  heard
}

// By what a driver heard, no move was sent during a hold, or by a frame from before its end.
fn expect_holds_kept(heard: Str) {
  var is_held = false, usable = Set<Text>()
  for line in heard.lines() {
    match line.words().list() {
      ["held"] => is_held = true
      ["resumed"] | ["paired", ..] => {
        is_held = false
        usable = Set()
      }
      ["frame", number, ..] => usable.add("frame={number}")
      ["sent", _, _, frame, ..] => expect not is_held and usable.has(frame)
      else => {}
    }
  }
}

// Each driver asks for a speed of their own, so the robot's orders show whose they are.
test "however supervisors and drivers race, nothing moves a held robot or skips a stop" {
  set_time_limit(120s)
  with_relay(() => {
    var robot = new_robot("r1"), orders = ""
    (_, heard, _) = simulate(
      only: [],
      () => tasks.all(
        () => {
          for _ in 0..70 { orders.add(robot.send_frame(90_000) + robot.receive(10ms)) }
        },
        () => tasks.map(
          [("ann", 100), ("bob", 101)],
          ((name, speed)) => drive_eagerly(name, speed),
        ),
        () => tasks.map([("sam", " r1", "ann"), ("sue", "", "bob")], ((name, scope, driver)) => {
          var supervisor = Client(driver_port)
          supervisor.post("supervisor {token(name)}")
          for _ in 0..5 {
            _ = supervisor.send("hold{scope}\nassign r1 {driver}", 60ms)
            _ = supervisor.send("resume{scope}", 100ms)
          }
        }),
      ),
    )

    for lines in heard { expect_holds_kept(lines) }
    moves = orders.lines().filter(line => line.starts_with("move "))
    expect moves.size > 0 and moves.size == heard.join("").count("\nsent ")
    expect heard.join("").contains(" held\n") and heard.join("").contains("idle reassigned\n")
    expect_stop_between_drivers(orders)
  })
}

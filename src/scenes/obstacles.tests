// A frame with too little room for the move under way stops the robot.
import server/scenarios
import ../main { with_relay }
import ../testing/answers { without_frames }
import ../testing/rig { Rig }
import ../testing/steps { new_pair, start_move }

with scenarios

test "a frame with too little room for the move under way brings one stop, and driving goes on" {
  with_relay(() => {
    var (robot, ann) = new_pair()
    (tick, _) = start_move(edit robot, edit ann, "forward 1000 500")
    expect robot.send("frame {tick} 0 forward 1000 1000 0 0 0 -") == ""
    expect robot.send("frame {tick} 0 forward 1000 999 0 0 0 -") == "stop obstacle\n"
    expect robot.send("frame {tick} 0 forward 1000 0 0 0 0 -") == ""
    expect without_frames(ann.receive()) == ["stopped obstacle frame=3 clearance=999 needed=1000"]

    expect robot.send("frame {tick} 1 forward 0 5000 0 0 0 -") == ""
    expect ann.receive().starts_with("frame 5 ")
    expect ann.send("drive 2 5 forward 1000 500").starts_with("sent 2 speed=1000 ")
    expect robot.receive() == "move 2 forward 1000 500 {tick}\n"
  })
}

test "the time since a move was sent no longer needs room" {
  with_relay(() => {
    var (robot, ann) = new_pair()
    (_, sent_at) = start_move(edit robot, edit ann, "forward 1000 500")
    expect robot.receive(250ms) == ""
    expect robot.send("frame {sent_at + 200} 0 forward 1000 800 0 0 0 -") == ""
    expect robot.send("frame {sent_at + 200} 0 forward 1000 799 0 0 0 -") == "stop obstacle\n"
    expect without_frames(ann.receive()) == ["stopped obstacle frame=3 clearance=799 needed=800"]
  })
}

test "a robot that's faster than its move needs room to brake from that, until the move has ended" {
  (direction, clearances) = each(
    ("forward", "699 5000 5000 5000"),
    ("back", "5000 699 5000 5000"),
    ("left", "5000 5000 699 5000"),
    ("right", "5000 5000 5000 699"),
  )
  with_relay(() => {
    var (robot, ann) = new_pair()
    (tick, _) = start_move(edit robot, edit ann, "{direction} 400 500")
    ended = each(0, 1)
    orders = robot.send("frame {tick} {ended} {direction} 1000 {clearances} -")
    answers = without_frames(ann.receive())
    if ended == 0 {
      expect orders == "stop obstacle\n"
      expect answers == ["stopped obstacle frame=2 clearance=699 needed=700"]
    } else {
      expect orders == "" and answers == []
    }
  })
}

test "a move that was trimmed to fit isn't stopped by the wall that it was trimmed for" {
  with_relay(() => {
    var (robot, ann) = new_pair()
    var rig = Rig(robot, 800), orders = ""
    tick = rig.world.tick
    for now in 0..1200 {
      if now % 10 == 0 { rig.send_frame() }

      // Noticing the tick and sending the command take the other 3 ms.
      if now == 97 { ann.post("drive 1 1 forward 900 500") }
      orders.add(rig.run(1))
    }

    expect orders == "move 1 forward 474 500 {tick}\nstop driver_silent\n"
    expect without_frames(ann.receive())[0]
      .starts_with("trimmed 1 clearance speed=474 frame=1 age=100 ")
    expect rig.world.speed == 0 and rig.world.ahead() == 50
  })
}

// The robot needs 500 mm to brake. Its driver never lets up.
test "a robot at 1 m/s doesn't hit a box that falls 750 mm ahead, whenever it falls" {
  set_time_limit(120s)
  falls_at = 460 + 18 * each(0..25)
  with_relay(() => {
    var (robot, ann) = new_pair()
    var rig = Rig(robot, 20_000)
    for now in 0..2500 {
      if now == falls_at {
        expect rig.world.speed == 1000
        rig.world.drop_box(750)
      }

      if now % 50 == 0 { rig.send_frame() }
      if now % 450 == 10 { ann.post("drive {now} {now / 50 + 1} forward 1000 500") }
      _ = rig.run(1)
    }

    expect rig.world.ahead() < 250
  })
}

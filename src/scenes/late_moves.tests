// A move carries its frame's tick, so that a robot can refuse one that reaches it too late.
import random
import server/scenarios
import ../main { with_relay }
import ../testing/answers { without_frames }
import ../testing/rig { Rig }
import ../testing/steps { new_pair, show }

with scenarios

test "a move has the tick of the frame that its driver named, and not the latest" {
  with_relay(() => {
    var (robot, ann) = new_pair()
    expect robot.await_tick() == ""
    tick = robot.tick()
    first = show(edit robot, edit ann, 5000)
    expect robot.await_tick() == "" and robot.tick() == tick + 50
    _ = show(edit robot, edit ann, 5000)
    expect ann.send("drive 1 {first} forward 500 300").starts_with("sent 1 speed=500 ")
    expect robot.receive() == "move 1 forward 500 300 {tick}\n"
  })
}

test "a move that's held up on a slow link doesn't stir the robot, and counts as ended" {
  with_relay(() => {
    var (robot, ann) = new_pair()
    var rig = Rig(robot, 10_000)
    tick = rig.world.tick
    rig.send_frame()
    rig.line_gap = 400
    expect rig.run(400) == ""
    ann.post("drive 1 1 forward 500 500")

    // Eight ticks are ahead of it.
    expect rig.run(3000) == ""
    expect rig.run(300) == "move 1 forward 500 500 {tick}\n"
    expect without_frames(ann.receive())[0].starts_with("sent 1 speed=500 ")
    expect rig.world.frame().ends_with(" 1 forward 0 5000 5000 0 0 -")
  })
}

// The robot takes a frame whenever it hears a tick, and the driver names any of the last few. Each
// command's speed is the number of its frame, so the test knows a move's view without being told.
test "however its link slows, a robot starts just the moves whose view is at most 500 ms old" {
  set_time_limit(120s)
  seed = each(0..12)
  with_relay(() => {
    var (robot, ann) = new_pair()
    var rng = random.new(u64(seed)), rig = Rig(robot, 100_000)
    var taken_at = List<Int>(), named = 1, started = 0, skipped = 0
    for step in 0..3000 {
      if step % 250 == 0 {
        rig.line_gap = rng.below(if step % 1000 == 500 { 300 } else { 20 })
      }

      if rng.below(40) == 0 and not taken_at.is_empty() {
        named = max(named, taken_at.size - rng.below(12))
        ann.post("drive {step} {named} forward {named} 500")
      }

      tick = rig.world.tick
      last_order = rig.run(1).lines().last() else ""
      if last_order.words().list() is ["move", _, _, speed, _, _] {
        age = rig.world.now - taken_at[(speed.to_int() else panic("a bad speed")) - 1]
        expect rig.world.is_driven() == (age <= 500)
        if age <= 500 { started += 1 } else { skipped += 1 }
      }

      if rig.world.tick != tick {
        rig.send_frame()
        taken_at.push(rig.world.now)
      }
    }

    expect started > 0 and skipped > 0
  })
}

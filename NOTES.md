# Notes

## Open questions about the spec
- **Why does a frame's age cost clearance?** The spec gives no formula. The relay assumes that
  something may have been coming closer ever since the frame was taken, at `--approach-speed`
  (500 mm/s unless it's set). Someone who knows the warehouse should choose that number. It's charged
  until the command is forwarded, and not for the time that the move then takes. So a move may
  use all that remains, and something that keeps coming can reach the robot before it has stopped.
  Charging for the move and its braking too would slow every robot in a tight spot.
- **How old is stale, and how long is silence?** Both are over 500 ms here, and no move lasts longer.
- **Whose silence?** Either side's: a driver who sends no command, or a robot with no fresh frame.
- **Who may drive what?** Any driver with a token may be paired with any robot, and keeps it for as
  long as they ping.
- **Are drivers trusted to name the frame that they saw?** They are here. Frame numbers can be guessed,
  so a driver can name a newer one than they've been shown. Random numbers would prevent that.
- **Should drivers acknowledge frames?** The relay keeps no backlog of them, but a tunnel or the
  driver's own machine can. Commands on those frames are refused as stale, so on a link that's too slow
  for the frames, driving may be impossible. Only a reply to each frame would show the relay that.

## What must always hold
1. A move never allows more travel, braking included, than the clearance that remains as it's forwarded.
2. A command that's based on a stale view is never forwarded.
3. A command that's out of order never reaches a robot.
4. A robot has at most one driver, and nobody else can move it.
5. When its driver goes silent, or its frames do, a robot is sent a stop.
6. When its driver changes, a robot is sent a stop before any other move.
7. A driver gets all the speed that's safe, and is told why a command was trimmed or refused.
8. Every move carries the tick of the frame that its driver named, so a robot that does its duty never starts one on a view over 500 ms old.
9. When a frame shows less room than the move under way still needs, the robot's next order is a stop.
10. An `obstacle` stop is sent only for such a frame, and its figures are true.

## Other rules that a user would notice
- Only `drive` and `stop` end a driver's silence. `ping` keeps the connection, and the robot is still stopped.
- Silence is noticed at the next tick, so its stop may come 50 ms late. Each silence sends one stop, and the pairing goes on.
- If several stops fall due before one is sent, the robot gets one, with the latest reason. If both silences are noticed together, that's `robot_silent`. An obstacle is later than a silence that's noticed as its frame arrives.
- A robot that's released goes to the back of the line. A driver who becomes idle has to say `ready` again.
- Requests that are still waiting when a pairing ends are dropped, and `idle` is their only answer.
- A driver who reads slowly skips frames, and gets the newest once the last has left this machine. Frame numbers rise, with gaps.
- What a driver says is acted on at once, even while they're behind in reading. But once 256 answers are waiting for them, nothing more is read until those have been taken for sending.
- The relay keeps only a robot's last 256 fresh frames. Any number up to that of the last one it dropped is refused as stale, whoever's frame it was.
- A second connection under the same name is turned away, so a robot or driver whose link died may wait 10 s to get back in.
- A frame whose `TICK` or `ENDED` goes back, or is ahead of what was sent, ends the connection as `bad_frame`.
- A client that reads nothing for 5 s while the relay is waiting to write is dropped, with no `bye`.
- SIGTERM and SIGINT send each robot a stop, and a stalled driver can delay the exit by 5 s. Any other signal that ends the relay, such as SIGHUP, just closes the connections.

# Notes

## Open questions about the spec
- **Should `needed` allow for a frame that's taken between ticks?** Its clearance is up to 50 ms newer
  than its `TICK`, so that much travel counts twice. A move that was trimmed on a very fresh frame can
  then be stopped by the wall that it was trimmed for: 400 mm from one, on a frame 10 ms old, the model
  robot got `obstacle` with `clearance=387 needed=395`. That errs on the safe side. Frames that are
  taken as a tick is heard avoid it.
- **Should `left` count from when the robot started the move?** It counts from the sending. If a move
  is held up for 300 ms and arrives together with the ticks behind it, the robot may still start it,
  and has 300 ms more to go than `left` says. An obstacle within that stretch brings no stop. Only the
  robot knows the true figure, so `frame` would have to carry it.

## What must always hold
1. A move never allows more travel, braking included, than the clearance that remains as it's forwarded.
2. A command that's based on a stale view is never forwarded.
3. A command that's out of order never reaches a robot.
4. A robot has at most one driver, and nobody else can move it.
5. When its driver goes silent, or its frames do, a robot is sent a stop.
6. When its driver changes, a robot is sent a stop before any other move.
7. A driver gets all the speed that's safe, and is told why a command was trimmed or refused.
8. Every move carries the tick of the frame that its driver named, so a robot that does its duty never starts one on a view over 500 ms old.
9. When a frame shows less room than the move under way still needs, the robot's next order is a stop.
10. An `obstacle` stop is sent only for such a frame, and its figures are true.

## Other rules that a user would notice
- Only `drive` and `stop` end a driver's silence. `ping` keeps the connection, and the robot is still stopped.
- Silence is noticed at the next tick, so its stop may come 50 ms late. Each silence sends one stop, and the pairing goes on.
- If several stops fall due before one is sent, the robot gets one, with the latest reason. If both silences are noticed together, that's `robot_silent`. An obstacle is later than a silence that's noticed as its frame arrives.
- A robot that's released goes to the back of the line. A driver who becomes idle has to say `ready` again.
- Requests that are still waiting when a pairing ends are dropped, and `idle` is their only answer.
- A driver who reads slowly skips frames, and gets the newest once the last has left this machine. Frame numbers rise, with gaps.
- What a driver says is acted on at once, even while they're behind in reading. But once 256 answers are waiting for them, nothing more is read until those have been taken for sending.
- The relay keeps only a robot's last 256 fresh frames. Any number up to that of the last one it dropped is refused as stale, whoever's frame it was.
- A second connection under the same name is turned away, so a robot or driver whose link died may wait 10 s to get back in.
- A frame whose `TICK` or `ENDED` goes back, or is ahead of what was sent, ends the connection as `bad_frame`.
- A client that reads nothing for 5 s while the relay is waiting to write is dropped, with no `bye`.
- SIGTERM and SIGINT send each robot a stop, and a stalled driver can delay the exit by 5 s. Any other signal that ends the relay, such as SIGHUP, just closes the connections.

# Notes

## Open questions about the spec
None.

## What must always hold
1. A move never allows more travel, braking included, than the clearance that remains as it's forwarded.
2. A command that's based on a stale view is never forwarded.
3. A command that's out of order never reaches a robot, whichever of its driver's connections it comes on.
4. A robot has at most one driver, and nobody else can move it.
5. When its driver goes silent, or its frames do, a robot is sent a stop.
6. When its driver changes, a robot is sent a stop before any other move.
7. A driver gets all the speed that's safe, and is told why a command was trimmed or refused, unless they replace its connection first.
8. Every move carries the tick of the frame that its driver named, so a robot that does its duty never starts one on a view over 500 ms old.
9. When a frame shows less room than the move under way still needs, the robot's next order is a stop.
10. An `obstacle` stop is sent only for such a frame, and its figures are true.
11. While a robot is held, no move is forwarded to it and no driver can clear it.
12. A hold is lifted only by the supervisor who placed it.
13. No move is forwarded on a frame that reached the relay before the robot's last hold was lifted.
14. An assignment leaves each robot one driver at most, and the robot is sent a stop before any other move.
15. A driver who replaces their connection keeps their robot or their place in line, however the old connection then ends.
16. `done ROBOT` never clears any other robot.
17. A floor hold takes effect and is answered, however far behind robots and drivers are.
18. While a driver or supervisor is signed in, nothing more that an older connection of theirs says, nor its ending, has any effect.

## Other rules that a user would notice
- Only `drive` and `stop` end a driver's silence. `ping` keeps the connection, and the robot is still stopped. Signing in again doesn't end it either.
- Silence is noticed at the next tick, so its stop may come 50 ms late. Each silence sends one stop, and the pairing goes on.
- If several stops fall due before one is sent, the robot gets one, with the latest reason. If both silences are noticed together, that's `robot_silent`. An obstacle is later than a silence that's noticed as its frame arrives.
- A robot that's released goes to the back of the line. A driver who becomes idle has to say `ready` again.
- Requests that are still waiting when a pairing ends are dropped, and `idle` is their only answer.
- A driver who reads slowly skips frames, and gets the newest once the last has left this machine. Frame numbers rise, with gaps.
- What a driver says is acted on at once, even while they're behind in reading. But once 256 answers are waiting for them, nothing more is read until those have been taken for sending.
- The relay keeps only a robot's last 256 fresh frames. Any number up to that of the last one it dropped is refused as stale, whoever's frame it was.
- A second robot under the same name is turned away, so one whose link died may wait 10 s to get back in.
- Nothing more is read from a driver's connection once it's replaced. The lines and the frame that were waiting for it are dropped, and a write that's under way gets up to 5 s to finish before `bye replaced`. If it doesn't, the connection is reset, and the log may say `cleanup failed`.
- A supervisor's replaced connection still gets the answers to its commands that had taken effect, before `bye replaced`. If it isn't reading, it stays open for up to 5 s, and has no effect.
- A replaced connection's requests that were still waiting for the robot keep their turn, so a `stop` isn't lost. They're judged by that connection's own numbers and frames, and nobody hears the answers.
- A driver who signs in while their connection is already ending gets in at once, even on an earlier connection, and is idle. That isn't logged as a replacement, and the old connection keeps its own `bye`.
- A hold that comes after `done`, but before the robot has been sent `bye cleared`, keeps that back until the hold is lifted. Meanwhile the robot isn't stuck, so it can't be listed or assigned.
- A driver whose connection is ending can't be listed or assigned, even while their last lines are still being sent.
- A frame has reached the relay once the relay has read all of it. After a pairing, a hold or a replacement, a number is `out_of_order` if it's no higher than that of the robot's own last frame before then.
- `resume` with a name that isn't a robot's gets `error not_holding`.
- A supervisor's next command isn't read while the relay is waiting to write to them.
- The log records a repeated hold too, and no command that got an error.
- A frame whose `TICK` or `ENDED` goes back, or is ahead of what was sent, ends the connection as `bad_frame`.
- A client that reads nothing for 5 s while the relay is waiting to write is dropped, with no `bye`.
- SIGTERM and SIGINT send each robot a stop, and a stalled driver can delay the exit by 5 s. Any other signal that ends the relay, such as SIGHUP, just closes the connections.

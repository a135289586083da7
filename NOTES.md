# Notes

## Open questions about the spec
None.

## What must always hold
1. A move never allows more travel, braking included, than the clearance that remains as it's forwarded.
2. A command that's based on a stale view is never forwarded. Every move carries the tick of the frame that its driver named, so a robot that does its duty never starts one on a view over 500 ms old either.
3. A command that's out of order never reaches a robot, whichever of its driver's connections it comes on. That includes any on a frame that reached the relay before the robot's last hold was lifted.
4. A robot has at most one driver, and nobody else can move it. When its driver changes, by an assignment or in any other way, it's sent a stop before any other move.
5. When its driver goes silent, or its frames do, a robot is sent a stop.
6. A driver gets all the speed that's safe, and is told why a command was trimmed or refused, unless they replace its connection first.
7. When a frame shows less room than the move under way still needs, the robot's next order is a stop. An `obstacle` stop is sent only for such a frame, and its figures are true.
8. While a robot is held, no move is forwarded to it and no driver can clear it. A hold is lifted only by the supervisor who placed it.
9. A floor hold takes effect and is answered, however far behind robots and drivers are.
10. While a driver or supervisor is signed in, nothing more that an older connection of theirs says, nor its ending, has any effect. A driver who replaces their connection keeps their robot or their place in line.
11. `done ROBOT` never clears any other robot.

## Other rules that a user would notice

### Stops
- Silence is noticed at the next tick, so its stop may come 50 ms late. Each silence sends one stop, and the pairing goes on. Signing in again doesn't end a driver's silence.
- If several stops fall due before one is sent, the robot gets one, with the latest reason, even if an earlier one was a hold's. If both silences are noticed together, that's `robot_silent`. An obstacle is later than a silence that's noticed as its frame arrives.
- SIGTERM and SIGINT send each robot a stop, and no other signal does. A stalled driver can delay the exit by 5 s.

### Frames
- A frame has reached the relay once the relay has read all of it. After a pairing, a hold or a replacement, a number is `out_of_order` if it's no higher than that of the robot's own last frame before then. Another robot's higher number is `unknown_frame`.
- The relay keeps only a robot's last 256 fresh frames. Any number up to that of the last one it dropped is refused as stale, whoever's frame it was.
- A frame whose `TICK` or `ENDED` goes back, or is ahead of what was sent, ends the connection as `bad_frame`.

### Pairing
- A robot that's released goes to the back of the line. A driver who becomes idle has to say `ready` again.
- Requests that are still waiting when a pairing ends are dropped, and `idle` is their only answer.
- A driver whose connection is ending no longer counts as connected, even while their last lines are still being sent. They can't be listed or assigned. If they sign in, even on an earlier connection, they get in at once and are idle. That isn't logged as a replacement, and the old connection keeps its own `bye`.

### Holds
- A hold that comes after `done`, but before the robot has been sent `bye cleared`, keeps that back until the hold is lifted. Meanwhile the robot isn't stuck, so it can't be listed or assigned.
- `resume` with a name that isn't a robot's gets `error not_holding`.
- The log records a repeated hold too, and no command that got an error.

### Clients who read slowly
- A driver who reads slowly skips frames, and gets the newest once the last has left this machine. Frame numbers rise, with gaps.
- What a driver says is acted on at once, even while they're behind in reading. But once 256 answers are waiting for them, nothing more is read until those have been taken for sending.
- A supervisor's next command isn't read while the relay is waiting to write to them.
- A client that reads nothing for 5 s while the relay is waiting to write is dropped, with no `bye`. A driver who reads far too slowly for the frames can be dropped in the same way.

### Replaced connections
- Nothing more is read from a driver's connection once it's replaced. The lines and the frame that were waiting for it are dropped, and a write that's under way gets up to 5 s to finish before `bye replaced`. If it doesn't, the connection is reset, and the log may say `cleanup failed`.
- Its requests that were still waiting for the robot are judged by that connection's own numbers and frames, and nobody hears the answers.
- A supervisor's replaced connection still gets the answers to its commands that had taken effect, before `bye replaced`. If it isn't reading, it stays open for up to 5 s.

# Notes

## Open questions about the spec
- **Why does a frame's age cost clearance?** The spec gives no formula. The relay assumes that
  something may have been coming closer ever since the frame was taken, at `--approach-speed`
  (500 mm/s unless it's set). Someone who knows the warehouse should choose that number. It's charged
  until the command is forwarded, and not for the time that the move then takes.
- **How old is stale, and how long is silence?** Both are over 500 ms here, and no move lasts longer.
- **Whose silence?** Either side's: a driver who sends no command, or a robot with no fresh frame.
- **Who may drive what?** Any driver with a token may be paired with any robot.

## What must always hold
1. A robot is never allowed to go further, braking included, than the clearance that remains.
2. A command that's based on a stale view never reaches a robot.
3. A command that's out of order never reaches a robot.
4. A robot has at most one driver, and nobody else can move it.
5. When its driver goes silent, or its frames do, a robot is sent a stop.
6. When its driver changes, a robot is sent a stop before any other move.
7. A driver gets all the speed that's safe, and is told why a command was trimmed or refused.

# Remote Hands for Robots

When a warehouse robot gets stuck, this relay lets a remote person drive it clear. Robots and drivers
dial in over TCP, and the relay pairs them. It passes the robot's sensor *frames* to the driver, and
the driver's commands to the robot.

A driver always sees the robot a little late. So each command names the frame that it was based on,
and the relay works out how much room can still be left. It forwards the command, slows it down or
refuses it, and tells the driver why. If either side goes silent, the robot is stopped. *Supervisors*
can also sign in, to see who has whom, hold robots still and assign drivers.

It's [proved](#whats-proved) that the relay never decides on a move that's stale, out of order or too
long for the room that remains, and that a robot has one driver at most. Getting those decisions
to the robot in time is [only tested](#whats-only-tested). A robot also has [duties of its own](#robots),
and there are [limits](#limits) to read before anyone works near one.

## One rescue, from start to end

You need Stet and bash, and ports 7000 and 7001 have to be free. These commands build the relay, start
it, and play both the stuck robot r1 and its driver ann:

    stet build
    ./demo.sh tmp/main 2>tmp/demo.log

The demo prints each line that they send (`>`) and hear (`<`), apart from the ticks after the first.
The relay's log, and any error, goes to tmp/demo.log.

    robot  > robot demo-robot-token-1 1000 1000
    robot  < welcome r1
    robot  < stop connected
    robot  < tick 0
    driver > driver demo-driver-token-1
    driver < welcome ann
    driver > ready
    driver < waiting
    driver < paired r1 1000 1000
    driver < stopped new_driver
    robot  < stop new_driver
    robot  > frame 0 0 forward 0 0 400 30 30 aW1hZ2U=
    driver < frame 1 1 forward 0 0 400 30 30 aW1hZ2U=
    driver > drive 1 1 forward 300 500
    driver < refused 1 no_clearance frame=1 age=1 clearance=0 drift=1 ordered=0 remaining=-1
    robot  < stop refused
    driver > drive 2 1 back 900 500
    driver < trimmed 2 clearance speed=523 frame=1 age=1 clearance=400 drift=1 ordered=0 remaining=399
    robot  < move 1 back 523 500 0
    robot  > frame 0 1 back 0 390 10 2000 2000 aW1hZ2U=
    driver < frame 2 1 back 0 390 10 2000 2000 aW1hZ2U=
    driver > done r1
    driver < idle done
    robot  < stop driver_left
    robot  < stop closing
    robot  < bye cleared

1. The robot signs in with its token, its top speed and how hard it can brake. The relay sends it
   *ticks*, which it uses to date its frames.
2. Ann signs in and says that she's ready, so the relay pairs them.
3. The robot's first frame shows no room ahead, 400 mm behind, and 30 mm on each side.
4. Ann asks to go forward at 300 mm/s for 500 ms. There's no room, so that's refused.
5. She asks to go back at 900 mm/s. The relay trims that to 523 mm/s, so that the robot can brake in time.
6. The next frame shows that the move has ended, with open floor on both sides. (The demo doesn't wait
   for its robot to roll.) Ann says that she's done, and the relay lets the robot go.

Some figures depend on timing, and vary from run to run. One is the tick, here 0, which is repeated at
the start of each frame that the robot sends and at the end of the move. The others are the ages, here
1 ms, in `age=` and after each frame's number, and so `drift`, `remaining` and the trimmed speed.

## Running the relay

Give each robot, driver and supervisor a name and a random token of 16 bytes or more, and start the
relay with an address for robots and one for drivers and supervisors:

    export ROBOT_TOKENS=r1:$(openssl rand -hex 16),r2:$(openssl rand -hex 16)
    export DRIVER_TOKENS=ann:$(openssl rand -hex 16)
    export SUPERVISOR_TOKENS=sam:$(openssl rand -hex 16)
    tmp/main --robots 127.0.0.1:7000 --drivers 127.0.0.1:7001 --approach-speed 500

`SUPERVISOR_TOKENS` is optional. So is `--approach-speed`, which is how fast something may come toward
a robot, in mm/s. The token settings also have a JSON form, which maps each token to its name, as in
`DRIVER_TOKENS='{"TOKEN":"ann"}'`. Only that form can hold a token with a quote or a comma. A `}` in
one of its strings has to be written as `\u007d`.

Each name and token is one word of printable ASCII, and a token is at most 1,000 bytes. Two settings
may share a name, but not a token. If any of that is broken, the relay exits with 2 before it listens.
A short token brings only a warning.

The relay saves nothing, and it doesn't encrypt, so reach it through a VPN or a TLS tunnel.

**A restart lifts every hold,** since holds aren't saved either. Robots and drivers that dial back in
are paired at once, so get everyone clear of the robots before the relay is started again.

## The protocol

Both ports speak lines of printable ASCII over TCP. Numbers are whole, in mm, mm/s, mm/s² and ms. A
direction is `forward`, `back`, `left` or `right`. For a robot that turns on the spot, measure left
and right along the arc of its outermost corner. A *clearance* is the free room in one direction.

A client's line, other than a frame, is at most 1,024 bytes, not counting its line end.

Before it closes a connection, the relay sends `bye WHY`: `cleared`, `bad_line`, `bad_frame`,
`bad_token`, `already_connected` for a second robot or a sign-in that's been overtaken, `replaced` for
a driver or supervisor who has signed in again, `try_later`, `shutdown`, or `silent` after 10 s without
input.

### Robots

A robot dials in when it's stuck, and then sends frames, ten or more each second.

| It sends | |
|-|-|
| `robot TOKEN TOP_SPEED BRAKING` | First. `BRAKING` (1 to 100,000) is the least it can count on, allowing for any lag. Speeds go up to 10,000. |
| `frame TICK ENDED DIRECTION SPEED FORWARD BACK LEFT RIGHT DATA` | `TICK` is the last tick that it heard before it took the frame. `ENDED` is how many moves had run out, or been replaced or stopped. Then come how it was moving (rounded up), its four clearances (rounded down, to at most 1,000,000), and one word of sensor data, such as base64. The line may be 256 KiB. |

| It hears | |
|-|-|
| `welcome NAME` | It's in line for a driver. |
| `tick TICK` | Every 50 ms, and always higher than the last. A frame's age counts from its tick, so it includes delay on the network, and no clocks need to agree. |
| `move NUMBER DIRECTION SPEED TIME TICK` | Go at this speed for this long, in place of any earlier move, and then brake. Moves count from 1 on each connection. `TICK` is that of the frame that the driver named. |
| `stop WHY` | Brake now: `connected`, `new_driver`, `driver_left`, `driver_silent`, `robot_silent`, `requested`, `refused`, `obstacle`, `held` or `closing`. |

The relay has to trust a robot's reports, and can't reach it in time over a slow or dead link.
**So a robot must:**

- **End each move by its own timer.**
- **Start a move only if it heard the move's `TICK` at most 500 ms ago, by its own clock.** Otherwise
  it brakes, and counts the move as ended. The driver has still been told `sent` or `trimmed`.
- **Brake as soon as its connection ends.** A signal such as SIGHUP ends the relay without a `stop`.
- **Brake and hang up if it has heard nothing for 500 ms.**

### Drivers

| They send | They hear |
|-|-|
| `driver TOKEN`, first | `welcome NAME`, and then where they stand if they're dialing back in |
| `ready` | `waiting`, and in their turn `paired ROBOT TOP_SPEED BRAKING`. Or `error already_driving` |
| `drive NUMBER FRAME DIRECTION SPEED TIME`, with a `NUMBER` and `FRAME` of 0 to 2^56, a `SPEED` of 1 to 10,000 and a `TIME` of 1 to 500 | `sent NUMBER speed=… FIGURES`, `trimmed NUMBER WHY speed=… FIGURES` or `refused NUMBER WHY` |
| `stop`, which needs no frame | `stopped requested`, or `error not_driving` |
| `release`, to give the robot back or leave the line | `idle released` |
| `done ROBOT`, once that robot is clear | `idle done`, and the robot hears `bye cleared`. Or `error not_driving` if it isn't theirs, or `error held` |
| `done`, for whichever robot they have | The same. **Prefer `done ROBOT`,** which can't clear another robot (see Limits) |
| `ping`, to stay connected | `pong` |
| | `frame FRAME AGE DIRECTION SPEED FORWARD BACK LEFT RIGHT DATA` |
| | `stopped WHY`, when the relay stops the robot |
| | `stopped obstacle frame=… clearance=… needed=…`, with the figures of the frame that showed it |
| | `paired ROBOT TOP_SPEED BRAKING` at any time that they have no robot, if a supervisor assigns one |
| | `held` and `resumed`, as their robot becomes held and stops being held |
| | `idle robot_left`, `idle reassigned`, or `idle backlog` if 256 requests are waiting for a robot that isn't reading |

A frame's `AGE` is its age as the relay begins to send it, without its time on the way to the driver.
`FIGURES` are `frame=… age=… clearance=… drift=… ordered=… remaining=…`, for the frame that left less
room. A command is trimmed by `top_speed` or by `clearance`. A refusal of the robot's own driver also
stops the robot.

| Refused as | Because |
|-|-|
| `stale` | The frame is over 500 ms old or is no longer kept, or the command waited that long. |
| `out_of_order` | Its number isn't above every earlier one in this pairing on this connection, or its frame is from before the pairing, before the robot's last hold was lifted, before this connection replaced another, or before the last forwarded command's. |
| `held` | The robot is held, and the command isn't out of order. |
| `no_clearance FIGURES` | No speed fits. |
| `other_direction` | The robot was moving another way in that frame or the latest, or has been told to since. Wait for a frame that shows it at rest. |
| `unknown_frame` | This robot sent no such frame. |
| `too_many_moves` | 256 moves are still counted against recent frames. |
| `not_driving` | The driver has no robot. |

**Dialing back in.** A driver who signs in while their name is connected takes that connection's place
at once, even if it isn't reading. The old one is sent `bye replaced`, if it can be, and is closed.
After `welcome NAME`, the new one hears where they stand:

- With a robot, `paired ROBOT TOP_SPEED BRAKING`, then `held` if it's held, and then the frames as they
  arrive. It's the same pairing, so the robot hears nothing of this, and a move under way goes on.
- In line, `waiting`. They keep their place.
- Otherwise nothing more. A robot or a place that they had already lost doesn't come back.

The new connection's first `drive` may have any number, but needs a frame that reached the relay after
the replacement. It hears no answers to the old one's commands. The log records each replacement, with
the driver's name.

A connection never replaces one that the relay accepted after it. It gets `bye already_connected`, and
changes nothing. If the name isn't connected, it signs in as usual.

### Supervisors

They use the drivers' port, with the same limits. Their commands are answered in turn, and an error
changes nothing. Each role's commands are a `bad_line` from the other, apart from `ping`.

| They send | They hear |
|-|-|
| `supervisor TOKEN`, first | `welcome NAME` |
| `list` | The lines below, and then `end` |
| `hold ROBOT`, for any robot in `ROBOT_TOKENS`, connected or not | `ok`, even if it's repeated. Or `error unknown_robot` |
| `hold`, for a floor hold, which covers every robot | `ok` |
| `resume ROBOT` or `resume`, to lift that one hold of their own | `ok`, or `error not_holding` |
| `assign ROBOT DRIVER` | `ok`, or the first that applies of `error not_stuck`, `error no_driver` and `error already_driving` |
| `ping`, to stay connected | `pong` |

A list is one instant's stuck robots, connected drivers and holds. Each group is sorted bytewise by its
names, with a supervisor's floor hold before their others. `SECONDS` is the time since the robot signed
in, rounded down, and `PLACE` counts from 1 in its line.

    robot NAME SECONDS waiting PLACE
    robot NAME SECONDS driven DRIVER
    driver NAME idle
    driver NAME waiting PLACE
    driver NAME driving ROBOT
    hold SUPERVISOR
    hold SUPERVISOR ROBOT

**A robot is held** while any hold covers it. Holds outlast its connection and the supervisor's.

- When a connected robot becomes held, it's sent `stop held` at once, ahead of any waiting command. Its
  driver hears `held`, and then `stopped held`.
- The pairing and the frames go on, but each `drive` is refused, and `done` gets `error held`.
- It keeps its place in line, and pairing passes over it.
- When its last hold is lifted, its driver hears `resumed` and needs a frame that reaches the relay
  after that. If it has no driver, it can be paired.

**An assignment** pairs a stuck robot with a connected driver who has none, whether idle or in line.
Everyone else keeps their order. Any former driver hears `idle reassigned`, and the rest is as for any
new pairing. A held robot can be assigned, and its new driver hears `held` straight after `paired`.

**A supervisor who signs in again** takes their connection's place at once, as a driver does, unless
the relay accepted that one later. The new one hears `welcome NAME`, and no answers to the old one's
commands. Their holds stay, and are still theirs to lift.

The log records each hold, resume, assignment and replacement, with the supervisor's name.

## The safe speed

A move holds a speed for a time, and then the robot brakes. The relay forwards the highest speed, up
to the one that was asked for and the robot's top speed, whose travel fits in what remains:

    travel    = speed × time + speed² / (2 × braking)
    remaining = clearance − drift − ordered

- `clearance` is what the frame reported in that direction.
- `drift` is the frame's age × `--approach-speed`: how much closer something may have come.
- `ordered` is the braking distance at the speed in the frame, and the whole travel of each move that
  hadn't ended by then, including those that were still on their way to the robot.

This is worked out as the move is sent, for both the frame that the driver named and the latest one,
and the smaller result counts.

## Obstacles

A move is under way if it's the last move or stop that the robot was sent, and a frame's `ENDED` is
below its number. Each such frame, stale or not, has to show this much clearance in the move's direction:

    needed = speed × left + v² / (2 × braking)

- `speed` is the move's, and `v` is the greater of that and the frame's speed.
- `left` is the move's time, less any time from its sending to the frame's `TICK`, and at least 0.
- The sum is rounded up to whole mm. No drift is charged.

If it shows less, the robot is sent `stop obstacle` at once, ahead of any waiting command. A move gets
one such stop at most. The pairing goes on, and later commands are judged as usual.

## Limits

- A frame is stale once it's over 500 ms old, and no move lasts longer than that.
- Over 500 ms of silence from either side stops the robot: a driver with no `drive` or `stop`, or a
  robot with no fresh frame.
- `--approach-speed` is 500 mm/s unless it's set, and is charged only until a command is forwarded.
  So a move may use all that remains, and something that keeps coming can reach the robot before it
  has stopped.
- A frame's clearance is up to 50 ms newer than its `TICK`, so `needed` counts that much travel twice.
  A move that was trimmed on a very fresh frame can then be stopped by the wall that it was trimmed
  for. That errs on the safe side, and frames that are taken as a tick is heard avoid it.
- `left` counts from when a move was sent. If the move is held up for 300 ms and the robot still starts
  it, it has 300 ms more to go than `left` says, and an obstacle within that stretch brings no stop.
- Any driver may be paired with any robot, and keeps it for as long as they ping, unless a supervisor
  assigns it to another.
- Whoever has a driver's or a supervisor's token can take over their connection, and their robot or
  their holds with it. A console shouldn't redial by itself after `bye replaced`, or two of them will
  keep replacing each other.
- The relay knows only the order in which connections reached it, and not the order in which they were
  dialed. If a dial that was given up is itself held up, as a tunnel may do, and opens after the next
  one, it still replaces that.
- A full drivers' port says `bye try_later` to a supervisor too, and to a driver who dials back in.
- A robot doesn't replace its own connection, so one whose link died may wait 10 s to get back in.
- Plain `done` clears whichever robot the driver has when it arrives. If they lose theirs and are
  assigned another while it's on its way, it clears one that they haven't seen. `done ROBOT` can't.
- `ok` means that a hold is in place, and not that the robot is at rest. Its stop still has to reach it,
  behind any move that was already sent. A robot that isn't connected isn't stopped at all.
- A frame that was taken during a hold, but arrives after it, can be driven on.
- A driver who is behind in reading can hear `resumed` and then a frame from during the hold. A command
  on it is `out_of_order`.
- Only its own supervisor can lift a hold, so one who has gone home leaves it until a restart.
- Nothing else is done while a list is made. That takes under 100 ms for 100,000 holds.
- The same goes for a floor hold, which takes about 50 ms for 3,000 robots that have each sent 256
  frames. While it's placed or lifted, the relay needs memory for a copy of all that's waiting.
- Drivers are trusted to name the frame that they saw. Frame numbers can be guessed.
- Drivers don't acknowledge frames. The relay keeps no backlog of them, but a tunnel or the driver's
  own machine can. Commands on old frames are refused as stale, so driving may be impossible on a link
  that's too slow for the frames.

## What's proved

Here a *request* is a driver's `drive` or `stop`, and an *order* is a `move` or `stop` for a robot.

The proofs cover what the relay decides, from the lines and times that it's given. Reading the sockets
and the clock, and sending each line promptly to the right client, are only tested. The proofs assume
the claims of Stet's libraries, and don't cover what a robot does with its orders.

### Each move

These claims are in src/robot.stet, src/sequence.stet and src/track.stet.

- A move's travel, with braking, fits in the clearance that remains on its side, in both the named frame
  and the latest, counting every move that those frames don't report as ended.
- Its frame is at most 500 ms old, and reached the relay during this pairing and after the robot's
  last hold was lifted. Its number is above that of every earlier command in the pairing on the same
  connection, and its frame is no earlier than the last forwarded one's.
- Order holds across connections too. Its frame reached the relay after every request on an older
  connection of this pairing, and after that connection was replaced.
- It has the direction and time that were asked for, the tick of the frame that was named, and the
  highest speed that's safe, up to the one that was asked for and the robot's top speed.

### Stops and answers

These claims are in the same files.

- After a change of driver, or when the driver's last request or the latest frame becomes over 500 ms
  old, the next order is a stop.
- When a frame shows less room than the move under way needs, by the formula above, the next order is
  a stop. An `obstacle` stop falls due only for such a frame, and a move gets one at most.
- While a pairing lasts, its requests are answered once each, in turn. A command that's in order, on
  time and safe at some speed is forwarded, unless the robot is held, 256 moves are still counted, or
  the robot has sent 256 newer frames.
- The reason that's given for a trim, a refusal or a stop is true, and so are the figures. Only
  `stop closing` is left to the tests. An old frame number may be called `stale` even if it was another robot's.
- If several reasons for a refusal are true, `out_of_order` comes first, and then `held`. The proofs
  don't say which of the others is given.

### Who has whom

These claims are in src/relay.stet and src/relay/, and hold after every change.

- Robots and drivers agree about who has whom. So a robot has at most one driver, and a driver at most one robot.
- The robots in line are exactly those that are stuck and have no driver. A driver in line has no robot.
- A request on a driver's newest connection goes to their own robot, or is refused as `not_driving` if
  they have none, or ends the pairing if 256 are waiting. Neither a driver's words nor their leaving
  touch another's robot.
- `done ROBOT` clears that robot if it's the driver's own and isn't held, and never clears any other.
- A robot is sent any stop that's due first, and then an order for each waiting request, in turn. So a
  driver's `stop` is never lost behind a move, or put ahead of it.
- A frame that's waiting for a driver is the latest from the robot that they have now.
- A robot's moves are judged by the top speed and braking that it signed in with, and by the relay's
  approach speed.
- Each tick on a robot's connection is above the last, and a frame that's dated after the last is rejected.

### Dialing back in

These claims are in src/relay/.

- A driver's or supervisor's sign-in is turned away just if they're already connected on a later
  connection, and then nothing changes.
- A driver who signs in again keeps their robot or their place in line. All that changes for their robot
  is which frames can be named, and no line, other robot or other driver is touched.
- The new connection starts with just where they stand. Lines that were still waiting for the old one
  are dropped, so a driver can miss a line such as `stopped obstacle`.
- From then on, they're told of each order that their robot is sent, unless it answers the old connection.
- A supervisor who signs in again changes nothing but which of their connections is heard.
- Once a connection is replaced, nothing more that it says has any effect, and nor does its ending. It's
  given no more frames or answers. But a driver's requests that were already waiting keep their turn,
  and can still move or stop the robot.

### Holds and assignments

These claims are in src/holds.stet, src/relay.stet and src/relay/.

- While a hold covers a robot, its orders have no move, it isn't told that it's clear, and nothing that
  a driver says clears it. Pairing from the line passes over it.
- When a connected robot becomes held, its next order is a stop.
- `hold` and `resume` place or lift just the hold that's named, for the supervisor who asked. Nothing
  else changes a hold.
- `assign` gets the first error that applies. If none does, the driver gets the robot, its next order
  is a stop, its earlier moves still count, and no other robot that has a driver is touched.
- Each command on a supervisor's newest connection gets an answer, and changes nothing unless that's `ok`.

### Lines

These claims are in src/wire.stet.

- A line is accepted just when it has the form above and its numbers are in range, and each word is
  read as written.
- When orders, answers or a list are written as lines, none is left out or reordered, and each has
  its own numbers, direction and reason.

A few things aren't proved, but are checked on every call: time doesn't go back, a named frame isn't
from the future, a name that's taken from a waiting line is in that line, and a connection's number was
given out.

## What's only tested

Most tests run the whole relay on a simulated network and clock, and two scripts run it on real sockets.
They check these things, none of which is proved:

- Names and tokens are checked, and only their owners can sign in. The proved code is given the right
  approach speed, robots' names and time, and what was read from each line.
- Each line goes to the right socket at once, and the relay looks for silence every 50 ms.
- A driver who is behind in reading is still heard at once, loses no answer, and skips to the newest frame.
- Connections are numbered in the order that they reached the relay, and each signs in once and passes
  on its own number. A replaced one is sent `bye replaced` and closed.
- A robot is stopped when its connection or its driver's ends. The limits on time and line length are
  kept, and the reasons in `bye` and `idle` lines and a driver's `error` lines are right.
- A hold takes effect and is answered on a busy site. Each supervisor's command is tried on 1,000
  pairs with every backlog at its limit, and a floor hold on real sockets while the relay itself is behind.
- Those who have waited longest are paired first, and without delay. Three robots and three
  drivers come, go and drive at random, and each has to hear just what a plain model says. So do two
  supervisors, who hold, resume, assign and list meanwhile, and drivers and supervisors who dial back in.
- A list has the right lines in the right order, drivers hear `held` and `resumed`, and the log is as described.
- The formula for the safe speed fits a robot that moves. A model robot with a reckless driver and a
  slow network gets within 20 mm of two walls, and hits neither.
- A robot that does its duties never starts a move on a view over 500 ms old. The model robot
  starts just the moves that are on time, on links of changing speed, and brakes at a SIGHUP.
- An `obstacle` stop comes in time. At 1 m/s, with a frame every 50 ms and no delay, the model
  robot misses a box that falls 750 mm ahead, at each of 25 timings.

To run the proofs, use `stet prove --thorough`, and for the tests, `stet test --thorough --scripts`.
AGENTS.md says where each part of the code and its tests are.

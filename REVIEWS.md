# Reviews

## 2027-01-07, at 014ba10: no bug found

### What I tried
All of it was on the built relay, over loopback sockets.

- **Speeds.** 7,200 random commands, with the lowest and highest top speed, braking and approach speed.
  Each speed, `remaining` and `move` line matched a separate calculation from README.md's formula.
- **Lines and settings.** The longest lines and one byte more, CRLF, odd spacing and numbers, odd names
  and tokens, and a `done` or `resume` that's cut short by a hang-up, which does nothing.
- **Several at once.** For 30 s, four drivers and two supervisors fought over three robots, with 3,141
  replacements and 37,000 moves. No held robot got a move, and a stop came between any two drivers' moves.
- **Bad links.** Clients that are silent, trickle, read slowly or send 5,000 commands at once. Replaced
  connections that reset, never read or go on saying `done r1`: the driver kept the robot each time.
- **Size.** 2,000 robots with 2,000 drivers, and a list of 98,000 holds. Ticks stayed under 100 ms apart.
- **The process.** More strangers than it has file descriptors, a log that nobody reads, SIGTERM, SIGINT
  and SIGHUP during a move, and a restart.

### For the owner to decide
I saw each of these. None breaks a written rule, but each could hurt someone. The worst come first.

1. **A restart lifts every hold.** sam says `hold r1`, and the relay restarts. r1 and ann dial back in,
   and her first command moves it at 1 m/s. README.md warns of this, but an automatic restart gives
   nobody time to get clear. Should holds be saved, or the relay start with the floor held?
2. **`hold` says `ok` for a robot that's about to drive off.** r1's link is slow, and ann says `done r1`.
   sam's `hold r1` gets `ok`, and r1 then reads `bye cleared`. Should the answer say that r1 isn't connected?
3. **A supervisor whose link dies can't place a hold for up to 10 s.** Signing in again gets
   `bye already_connected`, as the ticket asks. Should they replace their connection, as drivers do?
4. **A frame that was taken during a hold can be driven on after it.** r1 takes a frame 300 ms before
   `resume r1`, and it arrives just after. A command on it is sent at 1 m/s. Should the rule go by the
   frame's `TICK`, and not by its arrival?
5. **A late move can get no `obstacle` stop.** 350 ms after `move 1 forward 1000 500` is sent, a frame
   shows 1 m/s and 750 mm ahead, and brings no stop. If the move has only just arrived, it needs 1000 mm.
   Should `left` allow for that?
6. **A move may use all of the room.** With 600 mm ahead, `forward 1000 500` is trimmed to 698, which
   takes 593 mm. That leaves 7 mm for someone who keeps walking closer during its 1.2 s. Should the
   approach speed be charged until the robot is at rest?
7. **Plain `done` can clear a robot that its driver has never seen.** After `assign r1 bob` and
   `assign r2 ann`, ann's `done` clears r2. Should the plain form go, once consoles use the named one?
8. **Nobody can lift an absent supervisor's hold.** sue's `resume r1` gets `error not_holding`. The way
   out is a restart, which lifts everyone's holds, as in 1. Should there be an override?
9. **A second console with a driver's token takes their robot,** even during a move, and the robot isn't
   stopped. That's as the ticket asks. Is it still wanted where people share a token?
10. **A driver who dials back in can miss why their robot stopped.** ann isn't reading, r1 gets
    `stop obstacle`, and she signs in again. Neither connection hears `stopped obstacle`. Should the new one?
11. **A command number over 2^56 costs a driver their robot.** `drive 1799356232000000000 …`, numbered by
    a clock in ns, gets `bye bad_line`. The ticket's "any number" names no limit. Is this one acceptable?
12. **The first frame after `resumed` can be too old to use.** If ann is behind in reading, she hears
    `resumed` and then a frame from during the hold. A command on it is `out_of_order`. That's safe, but
    she can't tell the frame from a new one. Should it be dropped?

## 2027-01-07, at 628620d: one bug

### The bug: a floor hold fails when many drivers are behind, and no robot is stopped

**Input.** sam is signed in, and ann is driving rx. 200 more robots are paired with 200 more drivers.
Each of those robots sends ten frames of 50 KB a second. Their drivers stop reading, but each goes on
sending `drive N 1 forward 100 100` 50 times a second, with a rising `N`. After 4 s, which is before any
of them is dropped, sam says `hold`. Then rx sends a fresh frame, and ann says `drive 1 FRAME forward 1000 500` on it.

**The right answer.** sam hears `ok`, all 201 robots are sent `stop held`, and ann hears `refused 1 held`.
README.md gives a floor hold no answer but `ok`, and NOTES.md allows a driver 256 waiting answers.

**What it did,** in three runs of three. sam's connection was reset, with no answer and no `bye`. No robot
was sent `stop held`, and rx was sent `move 1 forward 1000 500`. sam signed in again, `list` showed no
hold, and a second `hold` was reset too. `hold rx` still worked. The log says
`task stopped: Memory (its limit is 5459 KB, …)`. If the drivers keep reading, the same load gets `ok`.

It also happened with:
- 100 such pairs at 60 commands a second, 300 at 30, and 500 at 20. With 60 drivers, each 256 commands behind, it didn't.
- No drivers at all: 300 robots each send 256 small fresh frames at once, and sam says `hold`. With 200
  robots it didn't. If the floor was held before those frames, `resume` is reset, and the hold stays.

### What else I tried
All of it was on the built relay, over loopback sockets, and none of it showed a bug.

- **Floor holds and resumes under steady load,** with up to 5,500 robots, or 2,000 pairs, dialing in.
- **One client that floods** with frames, pings, lists or wrong tokens. Another robot's `obstacle` and
  `held` stops, and its driver's dialing back in, each took under 5 ms.
- **A four-minute run** of ten pairs, with 72,000 frames of 250 KB. No command was refused, and memory stayed at 5 MB.
- **Settings.** The JSON form, empty names and tokens, two tokens for one name, and tokens that look like URLs.
- **Supervisors** who hang up straight after a command, or follow it with too long a line. The command
  took effect each time. 20,000 holds and resumes in a burst were all logged.

### For the owner to decide
I saw each of these too. They're numbered on from the list above, and the worst come first.

13. **An overloaded relay keeps a supervisor out.** 500 pairs dial in, to send 100 frames and 100 commands
    a second each, which is more than its one core can take. sam's sign-in got no answer in 12 s, and some
    robots heard no tick for as long. A supervisor who was already in was still answered at similar loads.
    Should README.md give a capacity, and tell supervisors to stay connected?
14. **A full drivers' port keeps a supervisor out.** With `STET_MEMORY=256M`, it holds 62 connections.
    Once 62 drivers are in, sam gets `bye try_later`, and so does one of them who dials back in. Should
    room be kept for both?
15. **A dial that was given up can cost a driver their robot.** ann opens a connection, but its sign-in is
    held up. She dials again, and carries on with r1. Then the first one's `driver TOKEN` and its close
    arrive. Her live connection hears `bye replaced`, and r1 goes to bob. Should a connection be able to
    replace one that was opened after it?
16. **A driver who reads slowly can be dropped as if they read nothing.** r1 sends ten frames of 50 KB a
    second, and ann pings and reads 20 KB a second. After 7 s she's reset, with no `bye`. At 50 KB a second
    she stays. She couldn't drive at either rate, but should she be told why?
17. **The relay starts with a token that can never sign in:** one with a space or an `é`, or of 1,200
    bytes. Its robot gets `bye bad_line`, and only finds that out once it's stuck. Should the relay refuse
    such a token, as it does such a name?

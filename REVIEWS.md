# Reviews

## 2027-01-07, at 014ba10: no bug found

### What I tried
All of it was on the built relay, over loopback sockets.

- **Speeds.** 7,200 random commands, with the lowest and highest top speed, braking and approach speed.
  Each speed, `remaining` and `move` line matched a separate calculation from README.md's formula.
- **Lines and settings.** The longest lines and one byte more, CRLF, odd spacing and numbers, odd names
  and tokens, and a `done` or `resume` that's cut short by a hang-up, which does nothing.
- **Several at once.** For 30 s, four drivers and two supervisors fought over three robots, with 3,141
  replacements and 37,000 moves. No held robot got a move, and a stop came between any two drivers' moves.
- **Bad links.** Clients that are silent, trickle, read slowly or send 5,000 commands at once. Replaced
  connections that reset, never read or go on saying `done r1`: the driver kept the robot each time.
- **Size.** 2,000 robots with 2,000 drivers, and a list of 98,000 holds. Ticks stayed under 100 ms apart.
- **The process.** More strangers than it has file descriptors, a log that nobody reads, SIGTERM, SIGINT
  and SIGHUP during a move, and a restart.

### For the owner to decide
I saw each of these. None breaks a written rule, but each could hurt someone. The worst come first.

1. **A restart lifts every hold.** sam says `hold r1`, and the relay restarts. r1 and ann dial back in,
   and her first command moves it at 1 m/s. README.md warns of this, but an automatic restart gives
   nobody time to get clear. Should holds be saved, or the relay start with the floor held?
2. **`hold` says `ok` for a robot that's about to drive off.** r1's link is slow, and ann says `done r1`.
   sam's `hold r1` gets `ok`, and r1 then reads `bye cleared`. Should the answer say that r1 isn't connected?
3. **A supervisor whose link dies can't place a hold for up to 10 s.** Signing in again gets
   `bye already_connected`, as the ticket asks. Should they replace their connection, as drivers do?
4. **A frame that was taken during a hold can be driven on after it.** r1 takes a frame 300 ms before
   `resume r1`, and it arrives just after. A command on it is sent at 1 m/s. Should the rule go by the
   frame's `TICK`, and not by its arrival?
5. **A late move can get no `obstacle` stop.** 350 ms after `move 1 forward 1000 500` is sent, a frame
   shows 1 m/s and 750 mm ahead, and brings no stop. If the move has only just arrived, it needs 1000 mm.
   Should `left` allow for that?
6. **A move may use all of the room.** With 600 mm ahead, `forward 1000 500` is trimmed to 698, which
   takes 593 mm. That leaves 7 mm for someone who keeps walking closer during its 1.2 s. Should the
   approach speed be charged until the robot is at rest?
7. **Plain `done` can clear a robot that its driver has never seen.** After `assign r1 bob` and
   `assign r2 ann`, ann's `done` clears r2. Should the plain form go, once consoles use the named one?
8. **Nobody can lift an absent supervisor's hold.** sue's `resume r1` gets `error not_holding`. The way
   out is a restart, which lifts everyone's holds, as in 1. Should there be an override?
9. **A second console with a driver's token takes their robot,** even during a move, and the robot isn't
   stopped. That's as the ticket asks. Is it still wanted where people share a token?
10. **A driver who dials back in can miss why their robot stopped.** ann isn't reading, r1 gets
    `stop obstacle`, and she signs in again. Neither connection hears `stopped obstacle`. Should the new one?
11. **A command number over 2^56 costs a driver their robot.** `drive 1799356232000000000 …`, numbered by
    a clock in ns, gets `bye bad_line`. The ticket's "any number" names no limit. Is this one acceptable?
12. **The first frame after `resumed` can be too old to use.** If ann is behind in reading, she hears
    `resumed` and then a frame from during the hold. A command on it is `out_of_order`. That's safe, but
    she can't tell the frame from a new one. Should it be dropped?

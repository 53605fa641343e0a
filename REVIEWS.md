# Reviews
These describe the commits that they name. The ticket "Loops and limits hurt innocent stations" has
since answered both, apart from the cost of a trunk for all networks. README.md and NOTES.md say
what holds today.

## 2027-01-07, a second review, of commit db97848
Three more bugs were found, and none of them needs a limit. The code hasn't changed since the review
below, so its two bugs stand. Times are simulated unless they're said to be measured, and the
settings are the defaults.

*The loop* is a switch with four `access(10)` ports. Ann is on port 0, and Bob is on port 1. Ports 2
and 3 are cabled together, with a delay of 1 ms, and frames that arrive together are handled in the
order that they were sent.

### Bugs
**1. In a loop of cables, an ordinary request and reply get the replier's own port suspended, and
the loop is left running.**
- Input: the loop, with an empty table. Ann sends Bob a frame at 0 ms, and he replies at 1.5 ms. He
  sends her four more, at 2.0, 2.1, 2.2 and 2.3 s. Nobody broadcasts.
- Right answer: port 1 isn't suspended, and any port that is belongs to the loop. SPEC.md has the
  *offending* port suspended. README.md says that a storm dies out without a station's port being
  suspended "if the tables have room and no suspension ends meanwhile". Here the table holds 2 of
  1,024, and there has been no suspension. NOTES.md only allows this blame after a full table, or as
  a suspension ends.
- What it did: Bob's reply is `:forwarded(2)`, and comes back on port 3 every millisecond. His frame
  at 2.3 s is `:bounced`, and port 1 is suspended. No port of the loop is, and four frames are still
  going round after 10 minutes. Ann gets none of them by 290 s, and 1.2 million copies by the end.
  If Bob goes on sending every 100 ms, his port is suspended five times in a row, and the loop is
  first cut at 303.5 s.
- It isn't a rare timing. In 2,000 random networks of 1 to 4 switches, with one or two loops and
  unequal delays, a request, its reply and five later frames got a station's port suspended in 139.
  With 30 requests among four stations it was 17, and with 30 broadcasts it was none.

**2. A flush while a broadcast is in a loop gets its sender's own port suspended.**
- Input: the loop. Ann broadcasts at 0 ms, `flush()` is called at 0.5 ms, and she broadcasts again
  at 3.5 ms.
- Right answer: only a port of the loop is suspended, for the same reasons as in bug 1. Without the
  flush, that's port 2, at 3 ms. README.md tells users to flush when a link changes, which is just
  when a loop is likely.
- What it did: her second frame is `:bounced`, and port 0 is suspended for a minute. Port 2 follows
  at 6 ms.

**3. A small one: changing one port can cost more than making the switch again.**
- Input: 65,536 `access(1)` ports and an empty table. Port 5 becomes a trunk for all 4,094 networks.
- Right answer: NOTES.md says that this "mustn't cost as much as making a switch with many ports
  again". README.md gives at most 0.1 ms for a change on a switch of this size.
- What it did: in six runs it took a measured 18 to 29 ms. Making the switch took 6 to 8 ms, or 15
  to 17 ms with that trunk already in it. A second such trunk took 0.1 ms.

### For the owner to decide
Each of these follows from a rule in NOTES.md, and each was seen.
1. **Stopping a storm can leave its sender unreachable for five minutes.** In the loop, Ann
   broadcasts once and then only listens. Port 2 is suspended at 3 ms, but she stays located on
   port 3, whose cable leads only to port 2. Bob sends her a frame every 2 s, and the first that she
   gets is at 300 s, when she has aged out. Until then they're lost, or once the suspension has
   ended, they circle. She then gets 120,000 copies of his 200 frames. If he instead sends one at
   61 s and four from 63 s, 100 ms apart, his own port is suspended, as in bug 1. Should a bounce
   make a station's location unknown, if it's away from its home?
2. **One forged frame can have a station's traffic flooded for good.** Three stations are on port 1,
   which is then given a limit of 1. Port 2 has a limit of 0, and sends one frame with the first
   one's address. That station goes on sending every second, but an hour later it's still unknown,
   so port 2 gets a copy of each frame for it. Nothing is suspended. Should a port at its limit take
   back a station that's at home there?
3. **Guests can decide which port is suspended in the staff's network.** On the ticket's switch, the
   trunk has a limit of 2, and two addresses in network 20 use it up. With Dan behind the trunk,
   the impostor of the last review's bug 2 then gets the trunk suspended in network 10. Without
   those two guests, it's the impostor's port. That's against the spirit of rule 8. Should a trunk's
   limit be for each network?

### Tried, with nothing wrong
All of this was run from projects that import the package.
- Four importers release: a simulator with a queue of timed events, one that makes changes and sets
  limits, one that must not panic and reads frames from a list of switches, and a chain of 50
  switches whose `send` recurses.
- The longest and shortest periods, a `max_moves` of 0 and of 65,535, the end of time, a switch with
  no ports, ports with no networks or with one listed three times, and changing a copy of a switch.
- With a million stations, the one frame at which they all age out took a measured 0.3 s. So did the
  one at 300 s when all had been heard again. A flush or a suspension in another network took 4 ms.

An importer also builds as a JavaScript, a Wasm and a Python library, but those weren't run.

## 2027-01-07, of commit 0de4907
Two bugs were found. In both, a limit gets an innocent port suspended. Times are simulated unless
they're said to be measured, and the settings are the defaults.

### Bugs
**1. In a loop of cables, a limit gets a station's own port suspended.**
- Input: four `access(10)` ports. Port 1 has a limit of 1, and Bob is located on it. Ports 2 and 3
  are then cabled together, with a delay of 1 ms. Dan, who is also on port 1, broadcasts twice. So
  the switch gets a broadcast from Dan's address on port 1 at 0 ms, on 3 and then 2 at each of 1, 2
  and 3 ms, and then on port 1 at 3 ms.
- Right answer: only a port of the loop is suspended, as happens without the limit (port 2, at
  3 ms). README.md says that a storm dies out without a station's port being suspended if the table
  has room, and here it holds 2 of 1,024. The ticket says that Dan's frame is "still passed on as
  usual", and that Bob is "heard as usual". NOTES.md only allows this blame after a full table, or
  as a suspension ends.
- What it did: Dan's second frame is `:bounced`, and port 1 is suspended for a minute. Bob is
  forgotten, and his next frame is `:dropped(:suspended)`. The storm goes on until port 2 is
  suspended too, at 6 ms.

**2. An impostor gets a limited port suspended, and keeps its own.**
- Input: the ticket's switch. Port 1 has a limit of 1, and Bob broadcasts on it at 0 s. Dan
  broadcasts on it every second from 0 s to 59 s. From 60 s, eight broadcasts with Dan's address
  come 1 ms apart, by turns on ports 2 and 1, port 2 first.
- Right answer: port 1 isn't suspended. Without the limit, the seventh frame gets port 2 suspended.
  SPEC.md has the *offending* port suspended, and README.md said "never the station's, whether or
  not either port is at its limit". NOTES.md lets an impostor win by using the address first, or
  twice a settle time apart while its owner is silent, and this one did neither.
- What it did: the eighth frame is `:bounced` on port 1, which cuts off Bob and Dan for a minute.
  Port 2 isn't suspended, and Dan's address is located there.

### For the owner to decide
Each of these follows from a rule or a gap in NOTES.md or README.md, and each was seen.
1. **Limits can leave a storm running for ever, with an empty table.** In bug 1's loop, give ports
   1, 2 and 3 a limit of 0, and let Dan broadcast once. After 10 minutes it's still going round, and
   nothing is suspended. Should an address that wasn't learned be watched for bouncing?
2. **Two limited ports can fill the table** (NOTES.md's open question). With limits of 1 and 0,
   2,000 addresses sent on one port and then the other take all 1,024 places, and Ann can't be
   learned. Every port's count is 0, so the counts don't show who did it.
3. **One of those two ports can be innocent.** Port 2 has a limit of 8, and sees a new visitor each
   minute. Port 1 has a limit of 0, and each minute sends a frame from every visitor's address so
   far. None ages out, so after 1,100 minutes the table holds 1,024 in place of 6. Flushing port 1
   or taking it down frees no place at once. Should a port that can't learn a station keep it alive?
4. **A station that moves to a port at its limit never gets a home there.** Dan moves from port 2 to
   port 1, which is at its limit, and talks there for an hour. An impostor on port 2 then takes
   turns with him, and port 1 is suspended. Without the limit, it's port 2.
5. **A limit only protects its own switch.** In the ticket's case 7, a second switch on the trunk
   learns 1,024 of the guest's addresses, and is full.
6. Older gaps, which are as described:
   - A storm was still going after 10 minutes when the table had no room, and when the frame went
     only one way round.
   - An impostor who answers a station that sends every 2 s is never suspended, and gets its frames.
     With one more frame a second later, it becomes the home, and can get the real port suspended.
   - 65,536 addresses that were chosen to collide took a measured 3.5 s to learn, and 5 ms on a port
     with a limit of 8.
   - With a million stations, suspending trunks in all 4,094 networks took a measured 13 s.

### Tried, with nothing wrong
All of this was run from projects that import the package, apart from bench/main.stet.
- 2 million random frames and changes with no limits, on this code and on the code from before
  limits (f84aa51). Every outcome, byte sent, location and suspension was the same.
- The same with limits coming and going. Each count always matched `locate`, and a port at its limit
  never gained a station or added one to the table.
- Limits of 0, the largest Int and -1 (a panic). 65,536 limited ports with 2 million addresses
  (2.3 s). A million stations moving to a port with a limit of 0 (0.3 s). Addresses in 105 steps.
- bench/main.stet, four times before limits and four times after. The best times were about the same
  with 1,024 stations, and 6 to 28% slower with larger tables, on a noisy machine.
- slow/importers.sh passes.

A program inside this package doesn't build if its `send` calls another switch's `receive`
(`other-route`). The same program builds and runs in a project that imports the package.

# Reviews

## 2027-01-07, of commit 0de4907
Two bugs were found. In both, a limit gets an innocent port suspended. Times are simulated unless
they're said to be measured, and the settings are the defaults.

### Bugs
**1. In a loop of cables, a limit gets a station's own port suspended.**
- Input: four `access(10)` ports. Port 1 has a limit of 1, and Bob is located on it. Ports 2 and 3
  are then cabled together, with a delay of 1 ms. Dan, who is also on port 1, broadcasts twice. So
  the switch gets a broadcast from Dan's address on port 1 at 0 ms, on 3 and then 2 at each of 1, 2
  and 3 ms, and then on port 1 at 3 ms.
- Right answer: only a port of the loop is suspended, as happens without the limit (port 2, at
  3 ms). README.md says that a storm dies out without a station's port being suspended if the table
  has room, and here it holds 2 of 1,024. The ticket says that Dan's frame is "still passed on as
  usual", and that Bob is "heard as usual". NOTES.md only allows this blame after a full table, or
  as a suspension ends.
- What it did: Dan's second frame is `:bounced`, and port 1 is suspended for a minute. Bob is
  forgotten, and his next frame is `:dropped(:suspended)`. The storm goes on until port 2 is
  suspended too, at 6 ms.

**2. An impostor gets a limited port suspended, and keeps its own.**
- Input: the ticket's switch. Port 1 has a limit of 1, and Bob broadcasts on it at 0 s. Dan
  broadcasts on it every second from 0 s to 59 s. From 60 s, eight broadcasts with Dan's address
  come 1 ms apart, by turns on ports 2 and 1, port 2 first.
- Right answer: port 1 isn't suspended. Without the limit, the seventh frame gets port 2 suspended.
  SPEC.md has the *offending* port suspended, and README.md said "never the station's, whether or
  not either port is at its limit". NOTES.md lets an impostor win by using the address first, or
  twice a settle time apart while its owner is silent, and this one did neither.
- What it did: the eighth frame is `:bounced` on port 1, which cuts off Bob and Dan for a minute.
  Port 2 isn't suspended, and Dan's address is located there.

### For the owner to decide
Each of these follows from a rule or a gap in NOTES.md or README.md, and each was seen.
1. **Limits can leave a storm running for ever, with an empty table.** In bug 1's loop, give ports
   1, 2 and 3 a limit of 0, and let Dan broadcast once. After 10 minutes it's still going round, and
   nothing is suspended. Should an address that wasn't learned be watched for bouncing?
2. **Two limited ports can fill the table** (NOTES.md's open question). With limits of 1 and 0,
   2,000 addresses sent on one port and then the other take all 1,024 places, and Ann can't be
   learned. Every port's count is 0, so the counts don't show who did it.
3. **One of those two ports can be innocent.** Port 2 has a limit of 8, and sees a new visitor each
   minute. Port 1 has a limit of 0, and each minute sends a frame from every visitor's address so
   far. None ages out, so after 1,100 minutes the table holds 1,024 in place of 6. Flushing port 1
   or taking it down frees no place at once. Should a port that can't learn a station keep it alive?
4. **A station that moves to a port at its limit never gets a home there.** Dan moves from port 2 to
   port 1, which is at its limit, and talks there for an hour. An impostor on port 2 then takes
   turns with him, and port 1 is suspended. Without the limit, it's port 2.
5. **A limit only protects its own switch.** In the ticket's case 7, a second switch on the trunk
   learns 1,024 of the guest's addresses, and is full.
6. Older gaps, which are as described:
   - A storm was still going after 10 minutes when the table had no room, and when the frame went
     only one way round.
   - An impostor who answers a station that sends every 2 s is never suspended, and gets its frames.
     With one more frame a second later, it becomes the home, and can get the real port suspended.
   - 65,536 addresses that were chosen to collide took a measured 3.5 s to learn, and 5 ms on a port
     with a limit of 8.
   - With a million stations, suspending trunks in all 4,094 networks took a measured 13 s.

### Tried, with nothing wrong
All of this was run from projects that import the package, apart from bench/main.stet.
- 2 million random frames and changes with no limits, on this code and on the code from before
  limits (f84aa51). Every outcome, byte sent, location and suspension was the same.
- The same with limits coming and going. Each count always matched `locate`, and a port at its limit
  never gained a station or added one to the table.
- Limits of 0, the largest Int and -1 (a panic). 65,536 limited ports with 2 million addresses
  (2.3 s). A million stations moving to a port with a limit of 0 (0.3 s). Addresses in 105 steps.
- bench/main.stet, four times before limits and four times after. The best times were about the same
  with 1,024 stations, and 6 to 28% slower with larger tables, on a noisy machine.
- slow/importers.sh passes.

A program inside this package doesn't build if its `send` calls another switch's `receive`
(`other-route`). The same program builds and runs in a project that imports the package.

# Notes

## Open questions
- Should a frame that circles only one way be stopped? In a loop through several switches, one that
  floods a frame and one that forwards it can keep it going, while each hears its sender on one port
  alone. Nothing bounces, and after the settle time the sender is located in the loop, so frames for
  it are lost until it sends again. About 1 in 1,000 of the tests' random networks with loops does
  this. The switch can't tell it from a station that has moved, so it's left as the ticket has it.
- May a change cost more than making the switch again, if it brings in thousands of new networks? A
  rule below says not, but on 65,536 ports it does (README.md, Speed). No ticket has covered it.

## Rules that must always hold
1. A frame never leaves by the port that it entered.
2. A frame never crosses into another virtual network, on this switch or the next one.
3. A frame for a known station leaves by at most one port: the one where it was last heard.
4. A full table causes flooding, and never misdelivery. A silent station gives up its place.
5. An address in the table that keeps bouncing gets the offending port suspended, and never the one
   where it's at home. A port carries nothing in or out in a network where it's suspended.
6. A frame arrives as it was sent, apart from its tag.
7. Handling a frame never allocates, however many suspensions there are, and no frame, however
   malformed, crashes the switch.
8. No frame of one network gets a port suspended in another, or makes the switch forget another
   network's station before its time.
9. After any changes, in any order, no frame enters or leaves by a port that's down or isn't now in
   its network, and no station is located or at home on such a port.
10. A change disturbs nothing else: no other port's state, membership or suspensions, and no station
    but those that it flushes or that its port gives up.
11. Every rule about frames holds on a changed switch as on a new one. Of the changes, only a new
    membership may allocate.
12. However many addresses it makes up, a port that's at or over its limit adds no station to the
    table.
13. A port's count is always the number of stations that are located or at home on it, each once, in
    all of its networks. It never rises while the port is at or over its limit.
14. A switch that's never given a limit answers as if there were no such thing as limits.

## Other rules
- The same address in two networks is two stations.
- The networks share one table. When it's full, it takes no new stations and pushes none out.
- An address that doesn't fit in the table isn't watched for bouncing, so its broadcast can go round
  a loop for as long as the table stays full. If a place then comes free, it's learned from an echo,
  and its real port may be blamed.
- The hash has no secret, so addresses that are chosen to collide can make a lookup visit every
  station.
- A frame that's dropped teaches nothing, unless it's dropped because its station is on its own
  port.
- A frame's own faults come first, on every port: too short, a group source, two tags, a wrong
  network, in that order. Then comes its port being down, and then its being suspended.
- A frame whose source is a broadcast or multicast address is dropped. The address 0 is a station's
  like any other.
- Every broadcast or multicast is flooded, including those for bridge protocols such as spanning
  tree, so that switches on either side can still see a loop.
- A port accepts a tag for any of its networks, even the one that it sends untagged. A tag for
  network 0 only gives a priority, and the frame counts as untagged.
- A frame keeps its priority wherever it leaves with a tag. One that came without a tag gets 0.
- A network that's both in a trunk's list and its native one leaves untagged.
- A frame with two tags is dropped, since stripping the first would put it in the second's network.
  Only 0x8100 marks a tag, so 0x88a8 is an ordinary EtherType.
- A frame can be any size from its header up, and isn't padded.
- A hurried move counts as a move, and can get its port suspended. The station's further frames
  there aren't moves. Until one locates it, it's treated as on a port that's at its limit, so it's
  forgotten if its home gives it up.
- A frame that teaches nothing, such as one that bounces, doesn't break a station's silence.
- A bouncing address's home port is spared, and a port that takes it away is the offender. That
  holds even if an impostor has become the home, by using the address first, or for the maximum age
  while its owner was silent.
- The thresholds are settings, with the defaults that README.md gives. Any pause of `settle_time`
  starts the count of moves again, so slower bouncing isn't caught. By default, an impostor who
  answers each frame of a station that sends less than once a second is never suspended.
- A suspension ends by itself, even if the loop is still there. A broadcast that's on its way just
  then may go only one way round, and circle until another gets the loop cut. Meanwhile it looks
  like a station that has moved, so if its sender is silent for the maximum age, its real port may
  later be blamed.
- The frame that gets a port suspended is dropped. Its station stays where it was, and its count of
  moves starts again.
- A port is suspended only in the network where the address bounced, for tagged and untagged frames
  alike. It may be suspended in any number of its networks, and each lasts from its own start.
- That network's stations on the port are forgotten. One that was last heard there but has its home
  elsewhere keeps that home, and its place in the table. It counts as unknown until it's heard
  again, and that counts as a move. One that's at home there, but was last heard elsewhere, stays
  as it is, and still counts for the suspended port.
- Memory for suspensions grows only with the networks that each port carries.
- A port is never suspended in a network that it doesn't carry. Resuming it in a network where it
  isn't suspended does nothing.
- A change to a port, or a flush, takes effect at once, as of the switch's latest time.
- Ports start up. Taking one down or bringing it up twice changes nothing. Neither time, resuming
  nor a new membership brings a port up, and its suspensions run on while it's down.
- A port gives up its stations in every network when it goes down, in each network that it loses,
  and where it's flushed. Then:
  - One that's at home there, and was last heard there or has no known location, is forgotten.
  - One that was last heard there, but is at home elsewhere, loses only its location.
  - One that's at home there, but is located on another port, gets that port as its home. Its count
    of moves and its times stay.
- A port's suspension ends in a network that it loses, and doesn't come back if it regains it. In
  one that it keeps, stations and suspensions stay, even if it changes between tagged and untagged.
- Flushing the table or a network forgets every station there, even one whose location is unknown.
  Flushing a port in a network that it doesn't carry does nothing. No flush starts or ends a
  suspension.
- Changing one port mustn't cost as much as making a switch with many ports again. It may visit
  every station.
- A port that's at or over its limit hears the stations that are located or at home on it as usual.
  It passes on any other sender's frames, but doesn't learn that sender.
  - A new address stays out of the table, and so isn't watched for bouncing.
  - A station in the table loses its location, so frames for it are flooded. It keeps its place and
    its home, and doesn't age out while it's heard. A frame that it sends to itself goes nowhere.
  - Its arrival counts as a move, and can get the port suspended. Its further frames there don't,
    and nor does being learned there once there's room.
  - The port only becomes its home once it has learned it, but the maximum age runs from its
    arrival.
- A trunk's networks share its limit, so one of them can use it all up.
- Room on a port comes free as soon as a station is neither located nor at home there, so one that
  moves away keeps it until it has a new home or is forgotten. Whoever sends next gets it.
- Setting a limit forgets nobody, and reserves no places in the table. A port keeps its limit through
  every other change and through suspensions, and can be given one while it's down.
- Limits and counts mustn't make frames much slower, however large the table is.

# Notes

## Open questions
None.

## Rules that must always hold
1. A frame never leaves by the port that it entered.
2. A frame never crosses into another virtual network, on this switch or the next one.
3. A frame for a known station leaves by at most one port: the one where it was last heard.
4. A full table causes flooding, and never misdelivery. A silent station gives up its place.
5. An address in the table that keeps bouncing gets the offending port suspended, and never the one
   where it's at home. A port carries nothing in or out in a network where it's suspended.
6. A frame arrives as it was sent, apart from its tag.
7. Handling a frame never allocates, however many suspensions there are, and no frame, however
   malformed, crashes the switch.
8. No frame of one network gets a port suspended in another, or makes the switch forget another
   network's station before its time.

## Other rules
- The same address in two networks is two stations.
- The networks share one table. When it's full, it takes no new stations and pushes none out.
- An address that doesn't fit in the table isn't watched for bouncing, so its broadcast can go round
  a loop for as long as the table stays full. If a place then comes free, it's learned from an echo,
  and its real port may be blamed.
- The hash has no secret, so addresses that are chosen to collide can make a lookup visit every
  station.
- A frame that's dropped teaches nothing, unless it's dropped because its station is on its own port.
- A frame's own faults come first, on every port: too short, a group source, two tags, a wrong
  network, in that order. Only a frame with none of those is dropped as suspended.
- A frame whose source is a broadcast or multicast address is dropped. The address 0 is a station's
  like any other.
- Every broadcast or multicast is flooded, including those for bridge protocols such as spanning
  tree, so that switches on either side can still see a loop.
- A port accepts a tag for any of its networks, even the one that it sends untagged. A tag for
  network 0 only gives a priority, and the frame counts as untagged.
- A frame keeps its priority wherever it leaves with a tag. One that came without a tag gets 0.
- A network that's both in a trunk's list and its native one leaves untagged.
- A frame with two tags is dropped, since stripping the first would put it in the second's network.
  Only 0x8100 marks a tag, so 0x88a8 is an ordinary EtherType.
- A frame can be any size from its header up, and isn't padded.
- A bouncing address's home port is spared, and a port that takes it away is the offender. That
  holds even if an impostor has become the home, by using the address first, or twice a settle time
  apart while its owner was silent.
- The thresholds are settings, with the defaults that README.md gives. Any pause of `settle_time`
  starts the count of moves again, so slower bouncing isn't caught. By default, an impostor who
  answers each frame of a station that sends less than once a second is never suspended.
- A suspension ends by itself, even if the loop is still there. A broadcast that's on its way just
  then may go only one way round, and circle until another gets the loop cut. Meanwhile it looks
  like a station that has moved, so its sender's real port may later be blamed.
- The frame that gets a port suspended is dropped. Its station stays where it was, and its count of
  moves starts again.
- A port is suspended only in the network where the address bounced, for tagged and untagged frames
  alike. It may be suspended in any number of its networks, and each lasts from its own start.
- That network's stations on the port are forgotten. One that was last heard there but has its home
  elsewhere keeps that home, and its place in the table. It counts as unknown until it's heard
  again, and that counts as a move.
- Memory for suspensions grows only with the networks that each port carries.
- A port is never suspended in a network that it doesn't carry. Resuming it in a network where it
  isn't suspended does nothing.

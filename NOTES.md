# Notes

## Rules that must always hold
These hold after any frames and changes, in any order.

1. A frame never leaves by the port that it entered.
2. A frame never crosses into another virtual network, on this switch or the next one.
3. A frame for a known station leaves by at most one port: the one where it was last heard.
4. A full table causes flooding, and never misdelivery. A silent station gives up its place.
5. A frame arrives as it was sent, apart from its tag.
6. An address in the table that keeps bouncing gets the offending port suspended, and never the one
   where it's at home.
7. No frame enters or leaves by a port that's down, or isn't now in its network, or is suspended
   there. No station is located or at home on a port that's down or isn't now in its network.
8. No frame of one network gets a port suspended in another, or makes the switch forget another
   network's station before its time.
9. A change disturbs nothing else: no other port's state, membership or suspensions, and no station
   but those that it flushes or that its port gives up.
10. A port's count is always the number of stations that are located or at home on it, each once, in
    all of its networks. While the port is at or over its limit, its count never rises and it adds
    no station to the table, however many addresses it makes up.
11. No frame, however malformed, crashes the switch.
12. Handling a frame never allocates, however many suspensions there are. Of the changes, only a new
    membership may.

## Other rules
SPEC.md and README.md give the rest.

### Frames and tags
- A frame's own faults are reported in this order: too short, a group source, two tags, a wrong
  network.
- A frame can be any size from its header up, and isn't padded.
- The address 0 is a station's like any other.
- Every broadcast or multicast is flooded, including those for bridge protocols such as spanning
  tree, so that switches on either side can still see a loop.
- A port accepts a tag for any of its networks, even the one that it sends untagged. A tag for
  network 0 only gives a priority, and the frame counts as untagged.
- A frame that came without a tag gets a priority of 0 where it leaves with one.
- A network that's both in a trunk's list and its native one leaves untagged.
- Only 0x8100 marks a tag, so 0x88a8 is an ordinary EtherType.

### The table and moves
- A frame that's dropped teaches nothing and doesn't break its sender's silence, unless it's dropped
  because its station is on its own port.
- A frame that bounces doesn't break that silence either. Its sender stays where it was, and its
  count of moves starts again.
- Arriving on a port is one move, even if the frame is hurried or the port is at its limit. Being
  located there later isn't another.
- A station that's heard but not located doesn't age out, and a frame that it sends to itself goes
  nowhere. It's forgotten if its home gives it up.

### Suspensions
- A port may be suspended in any number of its networks, and each suspension lasts from its own
  start.
- A station that's at home on a suspended port, but was last heard elsewhere, stays as it is, and
  still counts for that port.

### Changes and limits
- Ports start up. Taking one down or bringing it up twice changes nothing.
- In a network that a port keeps, its stations and its suspension stay, even if it changes between
  tagged and untagged. A suspension doesn't come back if the port loses a network and regains it.
- Flushing a port in a network that it doesn't carry does nothing.
- A limit reserves no places in the table, and room that comes free goes to whoever sends next. A
  port can be given a limit while it's down.

### Speed
- Changing one port may visit every station. Apart from that, it mustn't cost as much as making a
  switch with many ports again, unless it brings in thousands of new networks.
- Limits and counts mustn't make frames much slower, however large the table is.

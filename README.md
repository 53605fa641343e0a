# netswitch
This package is a learning Ethernet switch, for programs that simulate a network. You give it each
frame and the time, and it tells you which ports the frame leaves by. It reads no clock, file or
socket by itself.

The switch learns where stations are from their source addresses, floods frames for unknown ones,
and forgets those that fall silent. It keeps virtual networks (802.1Q VLANs) apart, and adds and
strips tags on the trunk cables that they share. If an address keeps jumping between ports, it
suspends the offending port, in that network alone. While it runs, you can take ports down, move
them to other networks, limit how many stations they learn and flush its table.

## Passing frames through a switch
Add the package to your project with `stet add PATH local/netswitch`, where PATH is this folder.
Then put this program in src/main.stet, and run it with `stet run`.

```stet
import local/netswitch { Switch, access, frame, trunk }

const ann = 0x02_00_00_00_00_0a
const bob = 0x02_00_00_00_00_0b

fn main() {
  // Ports 0 and 1 are in network 10, port 2 is in network 20, and port 3 carries both.
  var switch = Switch([access(10), access(10), access(20), trunk([10, 20])])

  // Bob is unknown, so this leaves by port 1, and by port 3 with a tag.
  _ = switch.receive(0, frame(to: bob, from: ann, payload: "hello"), 0s, (port, outgoing) => {
    Console.print("port {port}: {outgoing.size()} bytes")
  })

  // Ann is known now, so the reply only leaves by port 0.
  _ = switch.receive(1, frame(to: ann, from: bob, payload: "hi"), 1ms, (port, outgoing) => {
    Console.print("port {port}: {outgoing.size()} bytes")
  })
}
```

It prints these lines. The frame on port 3 is longer because of its tag.

```text
port 1: 19 bytes
port 3: 23 bytes
port 0: 16 bytes
```

demo/main.stet is a longer story, with a guest and an impostor. To see it, run
`stet build demo/main.stet -o tmp/demo && tmp/demo` in this folder. tests/cabling.tests shows how to
cable several switches together.

## Settings
To change a setting, pass a `Settings` when you make the switch, as in
`Switch(ports, Settings { capacity: 4096 })`.

| Setting | Default | What it means |
|-|-|-|
| `capacity` | 1,024 | The table holds this many stations, at 144 to 272 bytes each, all taken at the start. |
| `max_age` | 5m | A station that's silent for this long is forgotten. It's also how long the switch remembers which port a station moved from. |
| `max_moves` | 5 | A station may move from port to port this many times in a row before a port is suspended. |
| `settle_time` | 1s | Staying on a port for this long starts a station's count of moves again. It's also how long the switch waits before it trusts a move. |
| `suspension_time` | 1m | A port that's suspended in a network carries nothing in or out there for this long. |

## How it decides
**Locations and homes.** A station is one address in one network. Its *location* is the port where
frames for it go, and if that's unknown, they're flooded to every other port of the network. Its
*home* is the switch's best guess at its real port, and starts as the first port to learn the
address. Another port becomes the home once it has learned the station, and still hears it `max_age`
after it arrived. So a re-plugged station keeps its old home for `max_age`.

**Moves.** A frame that's accepted on a station's home locates it there at once. On another port it
might be an echo from a loop, so it only locates the station if it brings it there after
`settle_time` of silence, or comes at least `settle_time` after it arrived. Any other frame there is
*hurried*, and leaves the station's location unknown.

**Bouncing.** Once a station has moved `max_moves` times in a row, a frame that would move it to any
port but its home *bounces*. That frame is dropped, and its port is suspended in that network.

**Changes.** A change takes effect at once, as of the switch's latest time. When a port *gives up*
its stations, those with no other port are forgotten. One that's at home elsewhere only loses its
location, and one that's located elsewhere gets that port as its home.

**Ports' limits.** A port's *count* is the number of stations that are located or at home on it. A
port whose count is at or over its limit learns no more stations, but still passes their frames on.
If a station in the table moves to such a port, its location becomes unknown. It keeps its place and
its home, and is still watched for bouncing. A station that moves away keeps its room on its home
until it has a new one or is forgotten.

NOTES.md has the finer rules.

## Calls
| Call | What it does |
|-|-|
| `Switch(ports, settings)` | Makes a switch of up to 65,536 ports, each an `access(vlan)` or a `trunk(vlans, native)`. |
| `receive(port, bytes, now, send)` | Calls `send` for each port that the frame leaves by. Returns `:forwarded(port)`, `:flooded`, `:dropped(reason)`, or `:bounced` if the frame got its port suspended in its network. |
| `advance_to(now)` | Lets time pass without a frame. |
| `locate(vlan, address)`, `station_count()` | Read the table. |
| `station_count_on(port)` | Says how many stations are located or at home on a port, each once, in all of its networks together. |
| `set_station_limit(port, limit)`, `station_limit(port)` | Set or read a port's limit, which is 0 or more stations, or `none`. Ports start with `none`. |
| `is_suspended(port, vlan)`, `resume(port, vlan)` | Read or end a port's suspension in one network. |
| `is_suspended(port)`, `resume(port)` | Ask whether a port is suspended in any network, or end all of its suspensions. |
| `take_down(port)`, `bring_up(port)`, `is_down(port)` | Pull a port's cable, plug it back in, or ask which it is. A port that goes down gives up its stations, and carries nothing in or out. Its suspensions run on. |
| `set_membership(port, membership)` | Gives a port other networks. In each that it loses, it gives up its stations and its suspension ends. |
| `carries(port, vlan)`, `untagged_on(port)` | Read a port's membership, even if it's down. |
| `flush()`, `flush(vlan)` | Forget every station, or all those of one network. |
| `flush_port(port)`, `flush_port(port, vlan)` | Make a port give up its stations, in every network or in one. |
| `frame(to, from, payload)`, `parse(bytes)` | Build and read frames, for your stations. |

`send` gets a `Frame` that borrows the incoming bytes. Keep it with `bytes()`, or copy it to your
own buffer with `write_to`. Frames have no preamble or checksum. `now` is the time since the
simulation began. A time that goes backward, or a port that the switch doesn't have, is a panic.

## What can go wrong
Suspension stops a storm in a loop of cables, if its sender is in the table and the frame goes both
ways round, in less than `settle_time` and `max_age`. But it isn't a spanning tree: stations get
duplicates first, and it often cuts more cables than it had to, which splits the network until the
suspensions end.

- The home port is spared, even if an impostor has become the home. It can do that by using the
  address first, or by using it for `max_age` while its owner is silent.
- A flush, a full table or a limit can make the wrong port a station's first home, and so get its
  real port suspended. That happens if the first frame that's learned is an echo or an impostor's.
- A re-plugged station keeps its old home for `max_age`. If its address bounces meanwhile, its new
  port is the one that's suspended.
- A frame can circle one way through several switches. Nothing then bounces, so it isn't stopped.
  After `settle_time` its sender is located in the loop, and frames for it are lost until it sends
  again. If it stays silent for `max_age`, the loop becomes its home.
- Bouncing that's slower than `settle_time` isn't caught. By default, an impostor who answers each
  frame of a station that sends less than once a second is never suspended.
- A suspension ends by itself, even if the loop is still there. A broadcast that's on its way just
  then may go only one way round, and circle until another gets the loop cut.
- Taking a port down tells no other switch, so take down both ends of a cable, and flush the rest.
- An address that a full table or a port's limit keeps out of the table isn't watched for bouncing,
  so its storm may never end. If a place then comes free, it's learned from an echo.
- The networks share the table, so one of them can fill it. Limits on its ports prevent that, since
  every station counts for its home. But any port that keeps using an address stops it from ageing
  out, and so keeps its room on its home taken.
- A limit only protects its own switch. The next one still learns every address that's passed on.
- The hash has no secret, so addresses that are chosen to collide can make a lookup visit every
  station.

## Speed and memory
These times are medians, measured on one core of an x86-64 virtual machine. bench/main.stet times
60-byte frames between random stations, including their copy to a buffer. bench/changes.stet times
the rest, on a switch of 65,536 ports whose table is full. A row with several calls gives the
slowest.

| Stations in the table | 1,024 | 65,536 | 1,048,576 |
|-|-|-|-|
| A frame for a known station, with or without limits | 27 ns | 43 ns | 115 ns |
| A frame that gets a port suspended | 0.01 ms | 1.2 ms | 34 ms |
| Taking a port down, flushing it or giving it a new membership | 0.02 ms | 1.2 ms | 41 ms |
| Flushing the table | 0.02 ms | 2.0 ms | 65 ms |
| Making the switch | 4.0 ms | 7.6 ms | 8.4 ms |

A flood takes 8 ns for each port that it leaves by. A suspension, a flush, a new membership and
taking a port down each visit every station in the table once, and no other port.

A membership that brings in thousands of new networks may cost more than making the switch. On
65,536 ports, the first trunk for all 4,094 networks takes 9 to 13 ms.

Room for suspensions is taken when a port is given its membership. That's about 64 bytes for each
port, and 24 for each network that it carries.

## What's proved
These hold for any ports, settings and bytes, after any earlier frames and changes.

A station is *known* while `locate` gives a port for it. A frame is *sound* if it has a whole
header, one station's source address and at most one tag, and enters a port that's up and carries
its network. The port mustn't be suspended in that network, already or by this frame.

**What leaves.** These are about the port and the bytes that `send` gets (`relay` in proved.stet).
- A frame never leaves by the port that it entered, or twice by another. The lowest port is first.
- It only leaves by a port of its own network, and with the tag, or the lack of one, that means
  that network on that port.
- Its addresses, EtherType and payload are unchanged. So is its priority, if it leaves with a tag.
- A port carries nothing in or out while it's down, or in a network where it's suspended, tagged or
  not.
- A frame for a known station leaves by no port but that station's.
- A sound frame that isn't addressed to its own sender does leave by its station's port, unless it
  entered there. If its destination isn't known, it leaves by every other port of its network that
  is up and isn't suspended there.
- The outcome says truly what left, and a frame is only dropped for the reason that's given. Its
  own faults come first, then its port being down, and then its port's suspension.
- If `send` fails, so does `receive`, and nothing more is sent. It fails for no other reason.

**The table** (`receive` and `advance_to` in netswitch.stet).
- After a sound frame, its sender is known to be on that frame's port. But a new sender stays
  unknown if the table is full. One that wasn't located or at home on that port is unknown if the
  port is at or over its limit, or the frame is hurried.
- A station's frame on its home never bounces, and a sound one always locates it there.
- No frame adds or moves any other station, such as the same address in another network.
- A station is forgotten when it has been silent for `max_age` or its port is suspended in its
  network, and otherwise only by one of the changes below. Its place is then free. But if the
  suspended port wasn't its home, it keeps its place and its home, and only where it is now is
  forgotten.

**Ports' limits** (`receive` and `set_station_limit`, `Stations` in stations.stet, and census.stet).
- A port's count is always the number of stations that are located or at home on it, each once.
- No frame or change raises the count of a port that's at or over its limit. Such a port adds no
  station to the table, and no station becomes located on it unless it's at home there.
- Ports start with no limit. Only `set_station_limit` changes one, and it changes nothing else.
- `station_limit` and `station_count_on` answer truly. None of the three calls allocates, or panics
  on a port that the switch has.

**Bouncing** (`receive`, `hear` in station.stet, and `fight` in proved.stet).
- A port is suspended exactly when it tries to take a station in the table that isn't at home there,
  and that has already moved `max_moves` times in a row. That holds for a port at its limit too.
- The suspension is in that station's network. It lasts for `suspension_time`, or until the port is
  resumed or loses that network.
- A frame from the port where a station was last heard isn't a move, unless that port has since been
  suspended in the station's network or has given the station up.
- A frame starts, ends or lengthens no suspension in any other network. The stations there keep
  their locations, homes and counts of moves until they age out. But one network can still use up
  the table, or a trunk's limit, so that another's new stations aren't learned.
- `resume` ends just the suspensions that it's asked to, and `is_suspended` answers truly. No port
  is suspended in a network that it doesn't carry.
- Until a station is forgotten or its home gives it up, its home only changes if it's heard on
  another port twice, at least `max_age` apart, and nowhere else in between, and is then
  located there. Suspending another port never costs it that home.
- Say that an address in the table jumps to another port with every frame, faster than `settle_time`
  and `max_age`. One of those ports is blamed within `max_moves + 2` frames, and never its home,
  even if they're at their limits.

**Changes** (`Switch`, `take_down`, `bring_up`, `set_membership` and the flushes in netswitch.stet).
- No station is ever located or at home on a port that's down, or isn't now in its network.
- A change forgets or alters just the stations that it flushes or that its port gives up. Those that
  stay keep their counts of moves and their times.
- It leaves every other port's state, membership and suspensions alone.
- Only `take_down` and `bring_up` change whether a port is down, and only `set_membership` changes
  its networks. No change starts a suspension, and one only ends where its port loses the network.
- `is_down`, `carries` and `untagged_on` answer truly.
- No change panics on a port that the switch has, and only `set_membership` allocates.

**Safety.** No frame makes `receive` panic or loop forever. It never allocates or frees memory,
however many suspensions there are, unless your `send` does.

### Where the proofs stop
- The terms that the claims use are defined in wire.stet, rules.stet and station.stet. A mistake in
  those would be in the proofs too, so the tests' plain version of the switch shares none of them.
- The claims about `send` are proved for one that passes each frame's bytes to cables that may
  refuse it. Yours may still panic, or never return.
- They're about one switch. A frame stays in its network on the next one if both ends of the cable
  have the same membership. Nothing can tell if you cable `access(10)` to `access(20)`.
- The rules about bouncing spare a station's home, which is only the switch's best guess at its real
  port. When the guess is wrong, an impostor or a loop of cables can get the real port suspended,
  which cuts off all of its stations in that network. "What can go wrong", above, says how.
- Making a switch can panic or run out of memory, if its `capacity` is huge or its ports carry a
  huge number of networks. 65,536 trunks of 4,094 networks each take 6.4 GB. `set_membership` can
  run out of memory too.

## What's checked at run time
That you give a switch at most 65,536 ports, name only ports that it has, never turn time back, keep
networks, addresses, limits and settings in range, and give `write_to` enough room. Each of those is
a panic.

## What's only tested
- Whole networks: what stations receive in random networks of switches, and that a backup link takes
  over after a flush. No port has a limit in these tests.
- Storms in random networks with loops, if the tables have room, no port has a limit, nothing is
  flushed or changed, and no suspension ends meanwhile:
  - A storm of broadcasts dies out.
  - Requests, replies and broadcasts get no station's port suspended.
  - Stations on one switch still reach each other, unless a frame from the receiver comes back to
    that switch `settle_time` or more after it last sent.
- That ports which all have limits never hold more of the table than those add up to.
- That changing all 65,536 ports of a switch with an empty table takes less than 10 seconds.
- That a million addresses on a port with a limit of 500,000 take less than 10 seconds.
- That over many frames, each network works just as it would with the switch to itself, if the
  table has room and no port has a limit. A trunk's networks share its limit.
- That a port only has room for suspensions in the networks that it carries.
- Building a frame with `frame`, and reading one's `ethertype` and `payload`.
- That addresses which are numbered in steps spread out over the table, so that lookups stay short.
  Ones that are chosen to collide don't.

The tests also compare the switch with a plain version on random traffic and changes, run a table of
a million stations, suspend all but one of 65,536 ports, release the example above in a project of
its own and compare what it prints, and prove a small importer that must not panic.

# netswitch
A learning Ethernet switch for simulated networks. It learns where stations are from their source
addresses, floods frames for unknown ones, and forgets those that fall silent. It keeps virtual
networks (802.1Q VLANs) apart, adds and strips tags on trunks, and suspends a port that keeps
taking an address away from where it lives. You give it the frames and the time, and it reaches
nothing by itself.

Add it to your project with `stet add PATH local/netswitch`, where PATH is this folder.

```stet
import local/netswitch { Switch, access, frame, trunk }

const ann = 0x02_00_00_00_00_0a
const bob = 0x02_00_00_00_00_0b

fn main() {
  // Ports 0 and 1 are in network 10, port 2 is in network 20, and port 3 carries both.
  var switch = Switch([access(10), access(10), access(20), trunk([10, 20])])

  // Bob is unknown, so this leaves by port 1, and by port 3 with a tag.
  _ = switch.receive(0, frame(to: bob, from: ann, payload: "hello"), 0s, (port, outgoing) => {
    Console.print("port {port}: {outgoing.size()} bytes")
  })

  // Ann is known now, so the reply only leaves by port 0.
  _ = switch.receive(1, frame(to: ann, from: bob, payload: "hi"), 1ms, (port, outgoing) => {
    Console.print("port {port}: {outgoing.size()} bytes")
  })
}
```

demo/main.stet is a longer story, with a guest and an impostor. To see it, run
`stet build demo/main.stet -o tmp/demo && tmp/demo`. tests/network.tests shows how to cable several
switches together.

| Call | What it does |
|-|-|
| `Switch(ports, settings)` | Makes a switch of up to 65,536 ports, each an `access(vlan)` or a `trunk(vlans, native)`. |
| `receive(port, bytes, now, send)` | Calls `send` for each port that the frame leaves by. Returns `:forwarded(port)`, `:flooded`, `:dropped(reason)`, or `:bounced` if the frame got its port suspended. |
| `advance_to(now)` | Lets time pass without a frame. |
| `locate(vlan, address)`, `station_count()` | Read the table. |
| `is_suspended(port)`, `resume(port)` | Read or end a suspension. |
| `frame(to, from, payload)`, `parse(bytes)` | Build and read frames, for your stations. |

`send` gets a `Frame` that borrows the incoming bytes. Keep it with `bytes()`, or copy it to your
own buffer with `write_to`. Frames have no preamble or checksum. `now` is the time since the
simulation began. A time that goes backward, or a port that the switch doesn't have, is a panic.

| Setting | Default | What it means |
|-|-|-|
| `capacity` | 1,024 | The stations that the table holds, at 144 to 272 bytes each, all taken at the start. |
| `max_age` | 5m | A station that's silent for this long is forgotten. |
| `max_moves` | 5 | A station may move this often in a row. Then a port that takes it from its home is suspended. |
| `settle_time` | 1s | Staying put for this long starts the count again. A port where the station is still heard by then becomes its home, which starts as the port where it was first heard. |
| `suspension_time` | 1m | How long a suspended port carries nothing in or out. |

Suspension stops a storm in a loop of cables, but it isn't a spanning tree: stations get duplicates
first, and it may cut more cables than it had to. NOTES.md has the finer rules.

## Speed
bench/main.stet times 60-byte frames between random stations, including their copy to a buffer. On
one x86-64 core, a frame took about 16 ns with 1,024 stations, 30 ns with 65,536 and 70 ns with a
million. A flood took 7 ns for each port. Suspending a port visits every station in the table.

## What's proved
- A frame never leaves by the port that it entered.
- A frame for a station that the table finds leaves by at most one port, which is the table's. That
  the table has the right port is only tested.
- A frame is only sent on as part of the network that its tag or its port gives it. The record of
  each port's networks, and the tag that's written, are only tested.
- Nothing leaves when a frame is reported as dropped or bounced.
- The bounce rule never blames the port that it has recorded as a station's home, or one before
  `max_moves` moves have been counted. Choosing the home and counting the moves are only tested.
- Reading a header never panics, and only refuses bytes that end inside it.
- Handling a frame never allocates or frees memory, unless your `send` does.

## What's checked on every frame
A frame only leaves by a port that belongs to its network and isn't suspended. The switch would
panic before it sent one by any other.

## What's only tested
Learning, ageing, a full table, flooding to every port that should get it, tags, suspension, and
that the rest of the switch doesn't panic. The tests compare it with a plain version on random
traffic, check what stations receive in random networks of switches with and without loops, and run
a table of a million stations.

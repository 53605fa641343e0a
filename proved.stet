// This file is only here for its proofs.

import ./netswitch { Outcome, Port, Switch }
import ./segments
import ./station { MoveSettings, Station }
import ./wire

pub data NoRoom {}

// Stands for any caller's cables. It may refuse a frame, and then `send` fails.
pub port Cables {
  carry(exit: Port, bytes: [u8]) -> Bool
}

// A claim on `receive` can't name the calls of `send`. So the rules about what leaves are stated
// here, of the port and the bytes that a caller really gets.
pub fn relay(edit switch: Switch, port: Port, bytes: [u8], now: Duration) -> Outcome {
  spec vlan = (old switch).network_of(port, bytes)
  spec is_sound =
    (old switch).refusal(port, bytes, now) is none and not (old switch).bounces(port, bytes, now)

  require port < switch.port_count(), now >= switch.now

  // No frame crashes the switch, or keeps it busy forever.
  claim never panics
  claim terminates

  // These two only tie the cables to the flood's loop, for the proofs of the claims below.
  claim before Cables.carry(_, _) {
    every Cables.carry(earlier, _) returned _ { segments.visit_port(earlier) returned _ }
  }

  claim if succeeds {
    every exit: Port {
      not Switch.transmit(exit: exit) returned _ or Cables.carry(exit) called
    }
  }

  // A frame never leaves by the port that it entered, or twice by any other. The lowest comes
  // first.
  claim before Cables.carry(exit, _) { exit != port }
  claim before Cables.carry(exit, _) {
    every Cables.carry(earlier, _) returned _ { earlier < exit }
  }

  // It only leaves by a port of its own network. A port with the same membership at the far end of
  // the cable puts it in that network too.
  claim before Cables.carry(exit, sent) {
    vlan is not none and (old switch).network_of(exit, sent) == vlan
  }

  // It arrives as it was sent, apart from its tag.
  claim before Cables.carry(_, sent) { wire.is_same_frame(sent, bytes) }

  // It has a tag unless its network is that port's untagged one, and a tag keeps its priority.
  claim before Cables.carry(exit, sent) {
    wire.has_tag(sent) == ((old switch).ports().get(exit)?.untagged != vlan)
  }

  claim before Cables.carry(_, sent) {
    if wire.has_tag(sent) { wire.priority(sent) == wire.priority(bytes) }
  }

  // A port carries nothing in or out in a network where it's suspended.
  claim before Cables.carry(exit, _) {
    vlan is some(id)
      and not (old switch).is_suspended_in(port, id, now)
      and not (old switch).is_suspended_in(exit, id, now)
  }

  // A port that's down carries nothing in or out.
  claim before Cables.carry(exit, _) { (old switch).is_up(port) and (old switch).is_up(exit) }

  // A frame for a known station only leaves by the port where that station was last heard.
  claim before Cables.carry(exit, _) {
    if wire.is_whole(bytes)
        and vlan is some(id)
        and (old switch).recall(id, wire.destination(bytes), now)?.location() is some(known) {
      exit == known
    }
  }

  // A sound frame reaches its station's port. If the station isn't known, as when the table was too
  // full to take it, the frame reaches every other working port of its network.
  claim if succeeds
      and is_sound
      and vlan is some(id)
      and wire.destination(bytes) != wire.source(bytes) {
    known = (old switch).recall(id, wire.destination(bytes), now)?.location()
    every exit in 0..switch.port_count() {
      is_wanted = if known is not none {
        known == exit
      } else {
        (old switch).is_up_in(exit, id) and not (old switch).is_suspended_in(exit, id, now)
      }

      if is_wanted and exit != port { Cables.carry(exit) called }
    }
  }

  // It leaves by just the ports that its outcome says, and `receive` claims which outcome it gets.
  claim if succeeds and result is :dropped(_) | :bounced { Cables.carry never called }
  claim if succeeds and result is :forwarded(exit) {
    Cables.carry.calls.size == 1 and Cables.carry(exit) called
  }

  claim if succeeds and result is :flooded and vlan is some(id) {
    every exit in 0..switch.port_count() {
      if exit != port and switch.is_up_in(exit, id) and not switch.is_suspended_in(exit, id, now) {
        Cables.carry(exit) called
      }
    }
  }

  // It only fails if a cable refuses the frame, and then it sends no more.
  claim fails == Cables.carry returned false
  claim before Cables.carry(_, _) { not Cables.carry returned false }

  switch.receive(port, bytes, now, (exit, outgoing) => {
    if not Cables.carry(exit, outgoing.bytes()) { fail NoRoom {} }
  })
}

// The claim can't go on `receive` itself, where it would also forbid a caller's `send` to allocate.
pub fn receive_into(
  edit switch: Switch,
  port: Port,
  bytes: [u8],
  now: Duration,
  edit buffer: [u8],
) {
  claim never allocates
  claim never frees

  _ = switch.receive(port, bytes, now, (_, outgoing) => {
    if outgoing.size() > buffer.size { fail NoRoom {} }
    outgoing.write_to(edit buffer)
  })
}

// A station's address is heard on each of `ports` in turn. Every frame is a move, within the settle
// time of the one before. Returns the first port that's blamed. `may_learn` says whether each
// turn's port is under its limit.
pub fn fight(
  edit station: Station,
  ports: [Port],
  gaps: [Duration],
  settings: MoveSettings,
  may_learn: [Bool],
) -> Port? {
  proved require every turn, port in ports {
    if turn == 0 { station.last_port() != port } else { ports[turn - 1] != port }
  }

  require gaps.all(gap => 0s <= gap < settings.settle_time)
  require gaps.size == ports.size, may_learn.size == ports.size, settings.max_age > 0s

  // Its home is never blamed, and another of those ports soon is.
  claim if result is some(blamed) { blamed != (old station).home and ports.has(blamed) }
  claim if ports.size >= Int(settings.max_moves) + 2 { result is not none }

  for turn, port in ports {
    invariant station.home == (old station).home
    invariant station.last_port()
      == if turn == 0 { (old station).last_port() } else { some(ports[turn - 1]) }
    invariant turn == 0
      or station.moves >= min(turn, 0xffff) and station.arrived_at == station.heard_at
    invariant turn <= Int(settings.max_moves) + Int(station.last_port() == Port(station.home))

    if not station.hear(port, station.heard_at + gaps[turn], settings, may_learn[turn]) {
      return port
    }
  }

  none
}

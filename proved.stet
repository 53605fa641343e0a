// This file is only here for its proofs.

import ./netswitch { Port, Switch }
import ./station { MoveLimit, Station }

pub data NoRoom {}

// The claim can't go on `receive` itself, where it would also forbid a caller's `send` to allocate.
// This `send` can fail, so that the claims of `receive` are proved for one that does too.
pub fn receive_into(
  edit switch: Switch,
  port: Port,
  bytes: [u8],
  now: Duration,
  edit buffer: [u8],
) {
  claim never allocates
  claim never frees

  _ = switch.receive(port, bytes, now, (_, outgoing) => {
    if outgoing.size() > buffer.size { fail NoRoom {} }
    outgoing.write_to(edit buffer)
  })
}

// An intruder and a station on its own port take turns to use the station's address, each within
// the settle time of the other. Returns the first port that's blamed.
pub fn fight(edit station: Station, intruder: Port, gaps: [Duration], limit: MoveLimit) -> Port? {
  proved require station.port() == station.own_port(limit) and station.port() != intruder
  require gaps.all(gap => 0s <= gap < limit.settle_time)

  // The station's own port is never blamed, and the intruder's soon is.
  claim result is none or result == intruder
  claim if gaps.size >= Int(limit.max_moves) + 2 { result == intruder }

  own = station.port()
  for turn, gap in gaps {
    invariant station.own_port(limit) == own
      and station.port() == if turn % 2 == 0 { own } else { intruder }
    invariant turn == 0 or station.moves >= turn and station.arrived_at == station.heard_at
    invariant turn <= Int(limit.max_moves) + Int(turn % 2 == 0)

    port = if turn % 2 == 0 { intruder } else { own }
    if not station.hear(port, station.heard_at + gap, limit) { return port }
  }

  none
}

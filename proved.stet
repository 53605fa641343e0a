// This file is only here for its proofs.

import ./netswitch { Port, Switch }

// The claim can't go on `receive` itself, where it would also forbid a caller's `send` to allocate.
pub fn receive_into(
  edit switch: Switch,
  port: Port,
  bytes: [u8],
  now: Duration,
  edit buffer: [u8],
) {
  claim never allocates
  claim never frees

  _ = switch.receive(port, bytes, now, (_, outgoing) => outgoing.write_to(edit buffer))
}

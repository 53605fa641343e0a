// This file is only here for its proofs.

import ./netswitch { Port, Switch }

pub data NoRoom {}

// The claim can't go on `receive` itself, where it would also forbid a caller's `send` to allocate.
// This `send` can fail, so that the claims of `receive` are proved for one that does too.
pub fn receive_into(
  edit switch: Switch,
  port: Port,
  bytes: [u8],
  now: Duration,
  edit buffer: [u8],
) {
  claim never allocates
  claim never frees

  _ = switch.receive(port, bytes, now, (_, outgoing) => {
    if outgoing.size() > buffer.size { fail NoRoom {} }
    outgoing.write_to(edit buffer)
  })
}

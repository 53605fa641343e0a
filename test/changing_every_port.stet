// Moves each port of a switch of 65,536 to another network, and takes nearly all of them down.

import netswitch { Port, Switch, access, broadcast, frame }

const port_count = 1 << 16

fn main() {
  start = Clock.monotonic()
  var switch = Switch(List.filled(port_count, access(10)))
  for port in 0..port_count { switch.set_membership(port, access(4094)) }
  for port in 1..port_count - 1 { switch.take_down(port) }

  var exits = List<Port>()
  _ = switch.receive(0, frame(broadcast, 2, ""), 0s, (port, _) => exits.push(port))
  if exits != [65_535] { panic("the broadcast left by {exits}") }

  elapsed = Clock.monotonic() - start
  if elapsed >= 10s { panic("it took {elapsed}") }
}

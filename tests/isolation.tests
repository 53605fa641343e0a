// Checks that a network can't tell what the others on its switch are doing. It says nothing about
// how the switch decides, so it shares no mistake with the plain version in model.tests.

import netswitch { Address, Membership, Settings, Switch, Vlan, frame }
import random
import ./helpers { handle }

const vlans: List<Vlan> = [1, 2, 4094]
const addresses: List<Address> = [2, 4, 6]

fn random_port(edit rng: random.Rng) -> Membership {
  Membership { untagged: vlans.get(rng.below(4)), tagged: vlans.filter(_ => rng.below(3) > 0) }
}

// The same few addresses are used on every port and in every network, so they often bounce.
test "each network works as if it had the switch to itself, if the table has room" (seed: u32) {
  var rng = random.new(seed), now = 0s
  ports = List.filled_by(2 + rng.below(4), _ => random_port(edit rng))
  settings = Settings {
    capacity: vlans.size * addresses.size,
    max_age: (1 + rng.below(40)) * 1s,
    max_moves: u16(rng.below(4)),
    settle_time: (1 + rng.below(6)) * 1s,
    suspension_time: (1 + rng.below(10)) * 1s,
  }

  var together = Switch(ports, settings), alone = vlans.map(_ => Switch(ports, settings))
  for _ in 0..200 {
    now += Int(rng.below(4) == 0) * 1s
    (port, network) = (rng.below(ports.size), rng.below(vlans.size))
    vlan = vlans[network]
    tag: Vlan? = if ports[port].untagged == vlan and rng.below(2) == 0 { none } else { vlan }
    bytes = frame(addresses[rng.below(3)], addresses[rng.below(3)], "", tag)
    expect handle(edit together, port, bytes, now) == handle(edit alone[network], port, bytes, now)
    for address in addresses {
      expect together.locate(vlan, address) == alone[network].locate(vlan, address)
    }
  }
}

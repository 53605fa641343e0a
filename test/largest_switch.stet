// Suspends every port that it can on a switch of 65,536, in every network that the port carries.
// Each port then keeps those suspensions through a new membership.

import netswitch { Outcome, Port, Settings, Switch, Vlan, access, broadcast, frame, trunk }

const port_count = 1 << 16
const trunk_count = 64

// The trunks come first and carry all 4,094 networks. The other ports have one each.
fn networks_of(port: Port) -> List<Vlan> {
  if port < trunk_count { List.filled_by(4094, at => Vlan(at + 1)) } else { [1 + port % 4094] }
}

fn send(edit switch: Switch, port: Port, vlan: Vlan) -> Outcome {
  switch.receive(port, frame(broadcast, 2, "", vlan), 0s, (_, _) => {})
}

fn main() {
  ports = List.filled_by(port_count, port => {
    if port < trunk_count { trunk(networks_of(port)) } else { access(networks_of(port)[0]) }
  })

  // One address is at home on port 0 in each network, so any other port that uses it is suspended.
  var switch = Switch(ports, Settings { capacity: 4094, max_moves: 0 })
  for port in 0..port_count {
    for vlan in networks_of(port) {
      expected: Outcome = if port == 0 { :flooded } else { :bounced }
      if send(edit switch, port, vlan) != expected { panic("port {port}, network {vlan}") }
    }
  }

  for port in 1..port_count {
    switch.set_membership(port, trunk(networks_of(port), native: 1))
    for vlan in networks_of(port) {
      if not switch.is_suspended(port, vlan) { panic("port {port} is in use in {vlan}") }
      switch.resume(port, vlan)
    }

    if switch.is_suspended(port) { panic("port {port} is still suspended") }
  }
}

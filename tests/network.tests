// Checks what the stations of a whole network see, without looking at how any switch decides. The
// tests of networks with loops are in storms.tests.

import netswitch { Address, Membership, Port, Settings, Switch, Vlan, access, broadcast, trunk }
import random
import ./cabling { Arrival, Host, Network, Socket }

pub fn address_of(host: Int) -> Address { 0x02_00_00_00_00_00 + u64(host) }

// A random tree of switches with hosts in three networks. Each extra cable closes a loop.
pub fn random_network(
  edit rng: random.Rng,
  capacity: Size,
  extra_cables: Int,
  delay: Duration = 0s,
) -> Network {
  count = 1 + rng.below(4)
  var ports = List.filled(count, List<Membership>()), cables = List<(Socket, Socket)>()
  for cable in 1..count + extra_cables {
    ends = if cable < count {
      [cable, rng.below(cable)]
    } else {
      [rng.below(count), rng.below(count)]
    }

    membership = if rng.below(2) == 0 { trunk([1, 2, 3]) } else { trunk([2, 3], native: 1) }
    a = plug(edit ports, ends[0], membership)
    b = plug(edit ports, ends[1], membership)
    cables.push((a, b))
  }

  hosts = List.filled_by(9, _ => {
    vlan: Vlan = 1 + rng.below(3)
    switch = rng.below(count)
    Host { socket: plug(edit ports, switch, access(vlan)), vlan }
  })

  var network = Network { switches: ports.map(each => Switch(each, Settings { capacity })), hosts }
  for (a, b) in cables { network.connect(a, b, delay) }
  network
}

fn plug(edit ports: [List<Membership>], switch: Int, membership: Membership) -> Socket {
  ports[switch].push(membership)
  Socket { switch, port: ports[switch].size - 1 }
}

// Lists each switch, port and network that has a suspension.
pub fn suspensions_in(network: Network, vlans: [Vlan]) -> List<(Int, Port, Vlan)> {
  var found = List<(Int, Port, Vlan)>()
  for at, switch in network.switches {
    for port in 0..switch.port_count() {
      for vlan in vlans {
        if switch.is_suspended(port, vlan) { found.push((at, port, vlan)) }
      }
    }
  }

  found
}

test "a frame reaches its station once, unchanged, whatever the tables' size" (seed: u32) {
  var rng = random.new(seed), now = 0s
  var network = random_network(edit rng, capacity: each(0, 2, 9), extra_cables: 0)
  for _ in 0..30 {
    now += rng.below(60) * 1s
    (from, to) = (rng.below(9), rng.below(9))
    bytes = netswitch.frame(address_of(to), address_of(from), "hello")
    arrivals = network.deliver(from, bytes, now)

    vlan = network.hosts[from].vlan
    is_reachable = to != from and network.hosts[to].vlan == vlan
    expect arrivals.count(each => each.host == to) == Int(is_reachable)
    for each in arrivals {
      expect each.host != from and network.hosts[each.host].vlan == vlan and each.bytes == bytes
    }
  }
}

test "once a station is known, nobody else sees its frames" (seed: u32) {
  var rng = random.new(seed)
  var network = random_network(edit rng, capacity: 9, extra_cables: 0)
  for host in 0..9 {
    _ = network.deliver(host, netswitch.frame(broadcast, address_of(host), ""), 0s)
  }

  for from, sender in copy network.hosts {
    for to in 0..9 {
      if to == from or network.hosts[to].vlan != sender.vlan { continue }
      arrivals = network.deliver(from, netswitch.frame(address_of(to), address_of(from), ""), 0s)
      expect arrivals.map(each => each.host) == [to]
    }
  }
}

test "no stack of tags gets a frame into another network" (seed: u32) {
  var rng = random.new(seed)
  var network = random_network(edit rng, capacity: 9, extra_cables: 0)
  for _ in 0..30 {
    from = rng.below(9)
    var bytes = concat([broadcast.be_bytes()[2..], address_of(from).be_bytes()[2..]])
    for _ in 0..rng.below(4) { bytes.put_be32(u32(0x8100_0000 + rng.below(4))) }
    bytes.put_be16(0x0800)
    for each in network.deliver(from, bytes, 0s) {
      expect network.hosts[each.host].vlan == network.hosts[from].vlan
    }
  }
}

test "a backup link takes over once the switch that points the old way is flushed" {
  (a, b, c) = (0, 1, 2)
  (ann, cat) = (0, 1)
  hosts = [a, c].map(switch => Host { socket: Socket { switch, port: 0 }, vlan: 10 })
  switches = List.filled(3, Switch([access(10), trunk([10]), trunk([10])]))
  var network = Network { switches, hosts }
  for (from, to) in [(a, b), (b, c), (c, a)] {
    network.connect(Socket { switch: from, port: 1 }, Socket { switch: to, port: 2 })
  }

  backup: List<(Int, Port)> = [(c, 1), (a, 2)]
  for (switch, port) in backup { network.switches[switch].take_down(port) }
  _ = network.deliver(cat, netswitch.frame(broadcast, address_of(cat), ""), 0s)

  network.switches[b].take_down(1)
  network.switches[c].take_down(2)
  for (switch, port) in backup { network.switches[switch].bring_up(port) }
  request = netswitch.frame(address_of(cat), address_of(ann), "hello")
  expect network.deliver(ann, request, 1s) == []
  expect network.switches[b].locate(10, address_of(ann)) == 2

  network.switches[a].flush(10)
  reply = netswitch.frame(address_of(ann), address_of(cat), "hi")
  expect network.deliver(ann, request, 2s) == [Arrival { host: cat, bytes: request }]
  expect network.deliver(cat, reply, 2s) == [Arrival { host: ann, bytes: reply }]
  expect suspensions_in(network, [10]) == []
}

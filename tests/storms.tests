// Networks with loops. Where the cables take time, stations can send while earlier frames are still
// circling.

import netswitch { Address, Outcome, Settings, Switch, access, broadcast, frame, parse, trunk }
import random
import ./cabling { Host, Network, Socket }
import ./network { address_of, random_network, suspensions_in }

const ann = 0
const bob = 1

// The payload is the time, which tells a host's frames apart.
fn message(from: Int, to: Address, now: Duration) -> List<u8> {
  frame(to, address_of(from), "{now}")
}

fn Network.send_message(edit self, from: Int, to: Address, now: Duration) -> Outcome {
  @send(from, message(from, to, now), now)
}

data Bounce { at: Duration, socket: Socket }

fn Network.bounces(self) -> List<Bounce> {
  @history
    .filter(((_, outcome)) => outcome == :bounced)
    .map(((entry, _)) => Bounce { at: entry.at, socket: entry.socket })
}

fn on_port(port: Int) -> Socket { Socket { switch: 0, port } }

// Ann is on port 0, Bob is on port 1, and ports 2 and 3 are joined by a cable that takes 1 ms.
fn the_loop(settings: Settings = Settings {}) -> Network {
  hosts = [0, 1].map(port => Host { socket: on_port(port), vlan: 10 })
  var network = Network { switches: [Switch(List.filled(4, access(10)), settings)], hosts }
  network.connect(on_port(2), on_port(3), delay: 1ms)
  network
}

// How many copies of one frame have come out at a host.
fn Network.copies_at(self, host: Int, bytes: [u8]) -> Int {
  @arrivals.count(each => each.host == host and each.bytes == bytes)
}

// A random network with loops, whose cables take from 0.1 to 5 ms.
fn random_loops(edit rng: random.Rng) -> Network {
  extra_cables = 1 + rng.below(3)
  var network = random_network(edit rng, capacity: 9, extra_cables)
  for _, edit cable in network.cables { cable.delay = (1 + rng.below(50)) * 100us }
  network
}

// Who sends a frame to whom, or to everyone if `to` is none.
data Talk { from: Int, to: Int?, at: Duration }

fn Talk.address(self) -> Address { @to.map(host => address_of(host)) else broadcast }

// The hosts of one network talk, and often answer at once. It ends before any suspension does.
fn random_talk(edit rng: random.Rng, network: Network) -> List<Talk> {
  all = List.filled_by(network.hosts.size, host => host)
  hosts = all.filter(host => network.hosts[host].vlan == network.hosts[0].vlan)
  var talk = List<Talk>(), at = 0s
  for _ in 0..20 {
    at += [500us, 1500us, 4ms, 100ms, 100ms, 1100ms][rng.below(6)]
    (from, to) = (hosts[rng.below(hosts.size)], hosts[rng.below(hosts.size)])
    if talk.last() is some(request) and request.to is some(replier) and rng.below(3) > 0 {
      talk.push(Talk { from: replier, to: request.from, at })
    } else {
      talk.push(Talk { from, to: if from == to { none } else { to }, at })
    }
  }

  talk
}

// Whether one of a host's frames has come round to its switch a settle time after it sent its last.
// That's just how it would look if the host had moved.
fn Network.has_late_echo(self, host: Int) -> Bool {
  own = @hosts[host].socket
  heard = @history
    .map(((entry, _)) => entry)
    .filter(each => each.socket.switch == own.switch)
    .filter(each => parse(each.bytes)?.source() == address_of(host))
  sent = heard.last_where(each => each.socket == own) else return false
  heard.any(each => each.at - sent.at >= Settings {}.settle_time)
}

// Returns how many frames were left unchecked, because their station had had a late echo.
fn expect_neighbors_to_meet(seed: u32) -> Int {
  var rng = random.new(seed), unchecked = 0
  var network = random_loops(edit rng)
  hosts = copy network.hosts
  for talk in random_talk(edit rng, network) {
    _ = network.send_message(talk.from, talk.address(), talk.at)
    to = talk.to else continue
    if hosts[talk.from].socket.switch != hosts[to].socket.switch { continue }
    if network.has_late_echo(to) {
      unchecked += 1
    } else {
      expect network.copies_at(to, message(talk.from, talk.address(), talk.at)) == 1
    }
  }

  unchecked
}

// # Cutting one loop

test "replies that go into a loop get the loop cut, and not their sender's port" {
  var network = the_loop()
  _ = network.send_message(ann, address_of(bob), 0s)
  expect network.send_message(bob, address_of(ann), 1500us) == :flooded
  network.advance_to(5500us)
  expect network.in_flight == []

  later = [2000ms, 2100ms, 2200ms, 2300ms]
  for now in later {
    expect network.send_message(bob, address_of(ann), now) == :flooded
  }

  network.advance_to(10m)
  for now in later {
    expect network.copies_at(ann, message(bob, address_of(ann), now)) == 1
  }

  expect network.bounces() == [Bounce { at: 4500us, socket: on_port(2) }]
  expect network.in_flight == []
}

test "a station can be reached after its broadcast's storm has been stopped" {
  var network = the_loop()
  _ = network.send_message(ann, broadcast, 0s)
  network.advance_to(1s)
  expect network.bounces() == [Bounce { at: 3ms, socket: on_port(2) }]
  expect network.switches[0].locate(10, address_of(ann)) is none
  expect network.switches[0].station_count() == 1

  // It's flooded to port 3 too, whose cable comes out at port 2.
  expect network.send_message(bob, address_of(ann), 2s) == :flooded
  expect network.in_flight.map(each => each.socket) == [on_port(2)]
  expect network.send_message(ann, address_of(bob), 3s) == :forwarded(1)
  expect network.copies_at(ann, message(bob, address_of(ann), 2s)) == 1
  expect network.switches[0].locate(10, address_of(ann)) == 0
}

test "a loop of trunks is cut in each network by that network's own storm" {
  ports = [access(10), access(20), trunk([10, 20]), trunk([10, 20])]
  hosts: List<Host> = [
    Host { socket: Socket { switch: 0, port: 0 }, vlan: 10 },
    Host { socket: Socket { switch: 0, port: 1 }, vlan: 20 },
  ]

  var network = Network { switches: [Switch(ports), Switch(ports)], hosts }
  for port in [2, 3] {
    network.connect(Socket { switch: 0, port }, Socket { switch: 1, port })
  }

  _ = network.deliver(0, frame(broadcast, address_of(0), ""), 0s)
  expect suspensions_in(network, [10, 20]) == [(0, 2, 10)]
  _ = network.deliver(1, frame(broadcast, address_of(1), ""), 1s)
  expect suspensions_in(network, [10, 20]) == [(0, 2, 10), (0, 2, 20)]
}

// # A loop can become a station's home

test "a flush during a storm can make the loop a station's home, and get its own port suspended" {
  var network = the_loop()
  _ = network.send_message(ann, broadcast, 0s)
  network.advance_to(500us)
  network.switches[0].flush()
  expect network.send_message(ann, broadcast, 3500us) == :bounced
  network.advance_to(1s)
  expect network.bounces()
    == [Bounce { at: 3500us, socket: on_port(0) }, Bounce { at: 6ms, socket: on_port(2) }]
}

test "a full table can make the loop a station's home" {
  var network = the_loop(Settings { capacity: 1 })

  // Bob has the only place, until just before Ann's first echo.
  _ = network.send_message(bob, address_of(bob), 500us)
  _ = network.send_message(ann, broadcast, 5m)
  expect network.send_message(ann, broadcast, 5m + 3500us) == :bounced
}

test "a limit can make the loop a station's home" {
  var network = the_loop()
  network.switches[0].set_station_limit(0, 0)
  _ = network.send_message(ann, broadcast, 0s)
  expect network.send_message(ann, broadcast, 3500us) == :bounced
}

// # Random loops

test "a storm in a loop of cables dies out, and no station's port is suspended" (seed: u32) {
  var rng = random.new(seed)
  var network = random_network(edit rng, capacity: 9, extra_cables: each(1, 2))
  for host in 0..9 {
    _ = network.deliver(host, frame(broadcast, address_of(host), ""), 0s)
  }

  expect network.cables.any((end, _) => network.switches[end.switch].is_suspended(end.port))
  for host in network.hosts {
    expect not network.switches[host.socket.switch].is_suspended(host.socket.port)
  }
}

test "no station's port is suspended when they all talk during a storm" (seed: u32) {
  var rng = random.new(seed)

  // The cables take time, so that the echoes of many frames are on their way at once.
  var network = random_network(edit rng, capacity: 9, extra_cables: each(2, 4, 6), delay: 1ms)
  for tick in 1..=10 {
    for host in 0..9 {
      if rng.below(3) > 0 { continue }
      _ = network.send(host, frame(broadcast, address_of(host), ""), tick * 1ms)
    }
  }

  network.advance_to(999ms)
  expect network.in_flight == []
  for host in network.hosts {
    expect not network.switches[host.socket.switch].is_suspended(host.socket.port)
  }
}

test "whatever stations send in a network with loops, only cables get suspended" (seed: u32) {
  var rng = random.new(seed)
  var network = random_loops(edit rng)
  for talk in random_talk(edit rng, network) {
    _ = network.send_message(talk.from, talk.address(), talk.at)
  }

  for bounce in network.bounces() { expect network.cables.has(bounce.socket) }
}

// Suspensions may split the network, but they can't come between the stations of one switch.
test "stations on one switch reach each other, during a storm and after it" (seed: u32) {
  _ = expect_neighbors_to_meet(seed)
}

test "a late echo is rare, though a frame can circle one way through several switches" {
  expect List.filled_by(200, seed => expect_neighbors_to_meet(u32(seed))).sum() == 0
  expect expect_neighbors_to_meet(2_867_272_470) > 0
}

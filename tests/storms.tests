// Runs networks that have loops, over cables that take time, so that stations can send while
// earlier frames are still circling.

import netswitch { Address, Outcome, Settings, Switch, access, broadcast, frame }
import random
import ./network { Arrival, Host, Network, Socket, address_of, random_network }

// A frame that's on a cable, and where and when it comes out.
data InFlight { at: Duration, socket: Socket, bytes: List<u8> }

data Heard { at: Duration, socket: Socket, from: Address }
data Bounce { at: Duration, socket: Socket }

data Run {
  network: Network,
  delays: Map<Socket, Duration> = Map(),  // Of the cable from each socket, if that isn't 1 ms.
  in_flight: List<InFlight> = [],         // In the order of arrival, and then of sending.
  heard: List<Heard> = [],
  arrivals: List<Arrival> = [],
  bounces: List<Bounce> = [],
}

fn Run.handle(edit self, socket: Socket, bytes: [u8], now: Duration) -> Outcome {
  var sent = List<(Socket, List<u8>)>()
  outcome = @network.switches[socket.switch].receive(socket.port, bytes, now, (port, outgoing) => {
    sent.push((Socket { ..socket, port }, outgoing.bytes()))
  })

  from = netswitch.parse(bytes)?.source() else panic("hosts send whole frames")
  @heard.push(Heard { at: now, socket, from })
  if outcome == :bounced { @bounces.push(Bounce { at: now, socket }) }
  for (exit, outgoing) in sent {
    if @network.cables.get(exit) is some(far_end) {
      at = now + (@delays.get(exit) else 1ms)
      position = @in_flight.partition_point(each => each.at <= at)
      @in_flight.insert(position, InFlight { at, socket: far_end, bytes: outgoing })
    }

    if @network.hosts.find_where(each => each.socket == exit) is some(host) {
      @arrivals.push(Arrival { host, bytes: outgoing })
    }
  }

  outcome
}

fn Run.advance_to(edit self, now: Duration) {
  while @in_flight.first()?.at is some(at) and at <= now {
    next = @in_flight.remove(0)
    _ = @handle(next.socket, next.bytes, at)
  }

  for edit switch in @network.switches { switch.advance_to(now) }
}

// The payload is the time, which tells a host's frames apart.
fn message(from: Int, to: Address, now: Duration) -> List<u8> {
  frame(to, address_of(from), "{now}")
}

fn Run.send(edit self, from: Int, to: Address, now: Duration) -> Outcome {
  @advance_to(now)
  socket = @network.hosts[from].socket
  @handle(socket, message(from, to, now), now)
}

const ann = 0
const bob = 1

fn on_port(port: Int) -> Socket { Socket { switch: 0, port } }

// Ann is on port 0, Bob is on port 1, and ports 2 and 3 are cabled together.
fn the_loop(settings: Settings = Settings {}) -> Run {
  Run {
    network: Network {
      switches: [Switch(List.filled(4, access(10)), settings)],
      cables: Map.of_pairs([(on_port(2), on_port(3)), (on_port(3), on_port(2))]),
      hosts: [Host { socket: on_port(0), vlan: 10 }, Host { socket: on_port(1), vlan: 10 }],
    },
  }
}

// How many copies of one frame have come out at a host.
fn Run.copies_at(self, host: Int, bytes: [u8]) -> Int {
  @arrivals.count(each => each.host == host and each.bytes == bytes)
}

test "replies that go into a loop get the loop cut, and not their sender's port" {
  var run = the_loop()
  _ = run.send(ann, address_of(bob), 0s)
  expect run.send(bob, address_of(ann), 1500us) == :flooded
  run.advance_to(5500us)
  expect run.in_flight == []

  later = [2000ms, 2100ms, 2200ms, 2300ms]
  for now in later { expect run.send(bob, address_of(ann), now) == :flooded }
  run.advance_to(10m)
  for now in later {
    expect run.copies_at(ann, message(bob, address_of(ann), now)) == 1
  }

  expect run.bounces == [Bounce { at: 4500us, socket: on_port(2) }]
  expect run.in_flight == []
}

test "a station can be reached after its broadcast's storm has been stopped" {
  var run = the_loop()
  _ = run.send(ann, broadcast, 0s)
  run.advance_to(1s)
  expect run.bounces == [Bounce { at: 3ms, socket: on_port(2) }]
  expect run.network.switches[0].locate(10, address_of(ann)) is none
  expect run.network.switches[0].station_count() == 1

  // It's flooded to port 3 too, whose cable comes out at port 2.
  expect run.send(bob, address_of(ann), 2s) == :flooded
  expect run.in_flight.map(each => each.socket) == [on_port(2)]
  expect run.send(ann, address_of(bob), 3s) == :forwarded(1)
  expect run.copies_at(ann, message(bob, address_of(ann), 2s)) == 1
  expect run.network.switches[0].locate(10, address_of(ann)) == 0
}

test "a flush during a storm can make the loop a station's home, and get its own port suspended" {
  var run = the_loop()
  _ = run.send(ann, broadcast, 0s)
  run.advance_to(500us)
  run.network.switches[0].flush()
  expect run.send(ann, broadcast, 3500us) == :bounced
  run.advance_to(1s)
  expect run.bounces
    == [Bounce { at: 3500us, socket: on_port(0) }, Bounce { at: 6ms, socket: on_port(2) }]
}

test "a full table can make the loop a station's home" {
  var run = the_loop(Settings { capacity: 1 })

  // Bob has the only place, until just before Ann's first echo.
  _ = run.send(bob, address_of(bob), 500us)
  _ = run.send(ann, broadcast, 5m)
  expect run.send(ann, broadcast, 5m + 3500us) == :bounced
}

test "a limit can make the loop a station's home" {
  var run = the_loop()
  run.network.switches[0].set_station_limit(0, 0)
  _ = run.send(ann, broadcast, 0s)
  expect run.send(ann, broadcast, 3500us) == :bounced
}

// A random network with loops, whose cables take from 0.1 to 5 ms.
fn random_run(edit rng: random.Rng) -> Run {
  extra_cables = 1 + rng.below(3)
  network = random_network(edit rng, capacity: 9, extra_cables)
  delays = Map.of(network.cables.keys(), socket => (socket, (1 + rng.below(50)) * 100us))
  Run { network, delays }
}

// Who sends a frame to whom, or to everyone if `to` is none.
data Talk { from: Int, to: Int?, at: Duration }

fn Talk.address(self) -> Address { @to.map(host => address_of(host)) else broadcast }

// The hosts of one network talk, and often answer at once. It ends before any suspension does.
fn random_talk(edit rng: random.Rng, network: Network) -> List<Talk> {
  all = List.filled_by(network.hosts.size, host => host)
  hosts = all.filter(host => network.hosts[host].vlan == network.hosts[0].vlan)
  var talk = List<Talk>(), at = 0s
  for _ in 0..20 {
    at += [500us, 1500us, 4ms, 100ms, 100ms, 1100ms][rng.below(6)]
    (from, to) = (hosts[rng.below(hosts.size)], hosts[rng.below(hosts.size)])
    if talk.last() is some(request) and request.to is some(replier) and rng.below(3) > 0 {
      talk.push(Talk { from: replier, to: request.from, at })
    } else {
      talk.push(Talk { from, to: if from == to { none } else { to }, at })
    }
  }

  talk
}

test "whatever stations send in a network with loops, only cables get suspended" (seed: u32) {
  var rng = random.new(seed)
  var run = random_run(edit rng)
  for talk in random_talk(edit rng, run.network) {
    _ = run.send(talk.from, talk.address(), talk.at)
  }

  for bounce in run.bounces { expect run.network.cables.has(bounce.socket) }
}

// Whether one of a host's frames has come round to its switch a settle time after it sent its last.
// That's just how it would look if the host had moved.
fn Run.has_late_echo(self, host: Int) -> Bool {
  own = @network.hosts[host].socket
  heard = @heard.filter(each => each.socket.switch == own.switch and each.from == address_of(host))
  sent = heard.last_where(each => each.socket == own) else return false
  heard.any(each => each.at - sent.at >= Settings {}.settle_time)
}

// Returns how many frames were left unchecked, because their station had had a late echo.
fn expect_neighbors_to_meet(seed: u32) -> Int {
  var rng = random.new(seed), unchecked = 0
  var run = random_run(edit rng)
  hosts = copy run.network.hosts
  for talk in random_talk(edit rng, run.network) {
    _ = run.send(talk.from, talk.address(), talk.at)
    to = talk.to else continue
    if hosts[talk.from].socket.switch != hosts[to].socket.switch { continue }
    if run.has_late_echo(to) {
      unchecked += 1
    } else {
      expect run.copies_at(to, message(talk.from, talk.address(), talk.at)) == 1
    }
  }

  unchecked
}

// Suspensions may split the network, but they can't come between the stations of one switch.
test "stations on one switch reach each other, during a storm and after it" (seed: u32) {
  _ = expect_neighbors_to_meet(seed)
}

test "a late echo is rare, though a frame can circle one way through several switches" {
  expect List.filled_by(200, seed => expect_neighbors_to_meet(u32(seed))).sum() == 0
  expect expect_neighbors_to_meet(2_867_272_470) > 0
}

// Compares the switch with a plain version, which searches lists and works on raw bytes. It shares
// only the types of its settings and its answers with the real one.

import netswitch { Membership, Outcome, Settings, Switch, Vlan }
import random

data Heard { port: Int, at: Duration }

// `moves` has the times of the moves that count against it.
data Known {
  vlan: Int,
  address: List<u8>,
  first: Heard,
  last: Heard,
  home: Int,
  moves: List<Duration>,
  is_cut_off: Bool = false,  // The port of its last frame has since been suspended, or given it up.
  is_learned: Bool = true,   // The port of its last frame had it already, or learned it then.
}

fn Known.location(self) -> Int? {
  if @is_cut_off or not @is_learned { none } else { @last.port }
}

data Suspension { port: Int, vlan: Int, at: Duration }

data Handled { outcome: Outcome, sent: List<(Int, List<u8>)> = [] }

data Plain {
  ports: List<Membership>,
  settings: Settings,
  known: List<Known> = [],
  suspensions: List<Suspension> = [],
  down: List<Int> = [],
  limits: Map<Int, Int> = Map(),
}

fn Plain.carries(self, port: Int, vlan: Int) -> Bool {
  @ports[port].tagged.any(id => id == vlan) or (@ports[port].untagged is some(id) and id == vlan)
}

fn Plain.is_suspended(self, port: Int, vlan: Int) -> Bool {
  @suspensions.any(each => each.port == port and each.vlan == vlan)
}

fn Plain.find(self, vlan: Int, address: [u8]) -> Int? {
  @known.find_where(each => each.vlan == vlan and each.address == address)
}

fn Plain.count_on(self, port: Int) -> Int {
  @known.count(each => each.location() == port or each.home == port)
}

// Returns false if the port is to be suspended.
fn Plain.learn(edit self, vlan: Int, address: [u8], heard: Heard) -> Bool {
  is_at_limit = @limits.get(heard.port) is some(limit) and @count_on(heard.port) >= limit
  at = @find(vlan, address) else {
    if not is_at_limit and @known.size < @settings.capacity {
      @known.push(Known { vlan, address, first: heard, last: heard, home: heard.port, moves: [] })
    }

    return true
  }

  edit known = @known[at]
  var is_after_silence = false
  if known.is_cut_off or heard.port != known.last.port {
    if known.moves.all(move => move + @settings.settle_time <= heard.at) { known.moves.clear() }
    if heard.port != known.home and known.moves.size >= @settings.max_moves {
      known.moves.clear()
      return false
    }

    known.moves.push(heard.at)
    known.first = heard
    is_after_silence = known.last.at + @settings.settle_time <= heard.at
  }

  has_stayed = known.first.at + @settings.settle_time <= heard.at
  is_counted = heard.port == known.home or known.location() == heard.port
  known.is_learned = is_counted or (is_after_silence or has_stayed) and not is_at_limit
  known.last = heard
  known.is_cut_off = false
  if known.is_learned and known.first.at + @settings.max_age <= heard.at { known.home = heard.port }

  true
}

fn Plain.give_up(edit self, port: Int, vlan: Int) {
  @known.retain(each => {
    not (each.vlan == vlan
      and each.home == port
      and (each.location() is none or each.last.port == port))
  })

  for edit each in @known {
    if each.vlan != vlan { continue }
    if each.last.port == port { each.is_cut_off = true }
    if each.home == port { each.home = each.last.port }
  }
}

fn Plain.set_membership(edit self, port: Int, membership: Membership) {
  carried = vlans.filter(vlan => @carries(port, vlan))
  @ports[port] = membership
  for vlan in carried {
    if @carries(port, vlan) { continue }
    @give_up(port, vlan)
    @suspensions.retain(each => each.port != port or each.vlan != vlan)
  }
}

fn Plain.receive(edit self, port: Int, bytes: [u8], now: Duration) -> Handled {
  @known.retain(each => now < each.last.at + @settings.max_age)
  @suspensions.retain(each => now < each.at + @settings.suspension_time)

  has_tag = bytes.be16(12) == 0x8100
  if bytes.size < (if has_tag { 18 } else { 14 }) {
    return Handled { outcome: :dropped(:too_short) }
  }

  tag = if has_tag { Int(bytes[14]) * 256 + bytes[15] } else { 0 }
  body = if has_tag { bytes[16..] } else { bytes[12..] }
  if bytes[6] % 2 == 1 { return Handled { outcome: :dropped(:group_source) } }
  if body.be16(0) == 0x8100 { return Handled { outcome: :dropped(:nested_tag) } }

  vlan = if tag % 4096 != 0 { tag % 4096 } else { @ports[port].untagged else -1 }
  if not @carries(port, vlan) { return Handled { outcome: :dropped(:wrong_vlan) } }
  if @down.has(port) { return Handled { outcome: :dropped(:down) } }
  if @is_suspended(port, vlan) { return Handled { outcome: :dropped(:suspended) } }
  if not @learn(vlan, bytes[6..12], Heard { port, at: now }) {
    @suspensions.push(Suspension { port, vlan, at: now })
    @known.retain(each => each.vlan != vlan or each.last.port != port or each.home != port)
    for edit each in @known {
      if each.vlan == vlan and each.last.port == port { each.is_cut_off = true }
    }

    return Handled { outcome: :bounced }
  }

  // A known station's frame may only go where it was last heard, and for its sender that's here.
  if bytes[..6] == bytes[6..12] and @find(vlan, bytes[6..12]) is not none {
    return Handled { outcome: :dropped(:same_port) }
  }

  target = if @find(vlan, bytes[..6]) is some(at) { @known[at].location() } else { none }
  if target == port { return Handled { outcome: :dropped(:same_port) } }

  var sent = List<(Int, List<u8>)>()
  for exit, membership in @ports {
    if exit == port or not @carries(exit, vlan) or @is_suspended(exit, vlan) { continue }
    if @down.has(exit) { continue }
    if target is some(only) and exit != only { continue }
    new_tag = u32(0x8100_0000 + tag / 4096 * 4096 + vlan).be_bytes()
    is_untagged = membership.untagged is some(id) and id == vlan
    sent.push((exit, concat([bytes[..12], new_tag[..if is_untagged { 0 } else { 4 }], body])))
  }

  Handled { outcome: if target is some(exit) { :forwarded(exit) } else { :flooded }, sent }
}

// Gives both the same frame, and returns what they did with it.
fn compare(
  edit switch: Switch,
  edit plain: Plain,
  port: Int,
  bytes: [u8],
  now: Duration,
) -> Outcome {
  var sent = List<(Int, List<u8>)>()
  outcome = switch.receive(port, bytes, now, (exit, frame) => sent.push((exit, frame.bytes())))
  expect Handled { outcome, sent } == plain.receive(port, bytes, now)
  compare_state(switch, plain)
  outcome
}

fn compare_state(switch: Switch, plain: Plain) {
  expect switch.station_count() == plain.known.size
  for known in plain.known {
    address = concat([[u8(0), 0], known.address]).be64(0) else panic("an address has six bytes")
    expect switch.locate(known.vlan, address) == known.location()
  }

  for each in 0..plain.ports.size {
    expect switch.station_count_on(each) == plain.count_on(each)
    expect switch.station_limit(each) == plain.limits.get(each)
    expect switch.untagged_on(each) == plain.ports[each].untagged
    expect switch.is_down(each) == plain.down.has(each)
    expect switch.is_suspended(each) == vlans.any(vlan => plain.is_suspended(each, vlan))
    for vlan in vlans {
      expect switch.carries(each, vlan) == plain.carries(each, vlan)
      expect switch.is_suspended(each, vlan) == plain.is_suspended(each, vlan)
    }
  }
}

const vlans: List<Vlan> = [1, 2, 4094]

fn random_port(edit rng: random.Rng) -> Membership {
  Membership {
    untagged: if rng.below(4) == 0 { none } else { vlans[rng.below(2)] },
    tagged: vlans.filter(_ => rng.below(2) == 0),
  }
}

// Mostly sound frames among a few stations, so that they often meet.
fn random_frame(edit rng: random.Rng, stations: Int) -> List<u8> {
  var bytes = List<u8>()
  for _ in 0..2 {
    bytes.extend([if rng.below(20) == 0 { u8(3) } else { 2 }, 0, 0, 0, 0, u8(rng.below(stations))])
  }

  for _ in 0..[0, 0, 0, 0, 0, 1, 1, 1, 1, 2][rng.below(10)] {
    bytes.put_be16(0x8100)
    bytes.put_be16(u16(rng.below(16) * 4096 + [0, 1, 1, 2, 2, 3, 4094, 4095][rng.below(8)]))
  }

  bytes.extend([8, 0, u8(rng.below(256))])
  if rng.below(20) == 0 { bytes.truncate(rng.below(bytes.size)) }
  bytes
}

// Makes the same random change to both.
fn change_both(edit rng: random.Rng, edit switch: Switch, edit plain: Plain) {
  port = rng.below(plain.ports.size)
  vlan: Vlan? = vlans.get(rng.below(4))
  match rng.below(9) {
    0 => {
      switch.flush(vlan)
      plain.known.retain(each => vlan is some(id) and each.vlan != id)
    }
    1 => {
      switch.take_down(port)
      plain.down.push(port)
      for id in vlans { plain.give_up(port, id) }
    }
    2..=4 => {
      switch.bring_up(port)
      plain.down.retain(each => each != port)
    }
    5 | 6 => {
      membership = random_port(edit rng)
      switch.set_membership(port, membership)
      plain.set_membership(port, membership)
    }
    else => {
      switch.flush_port(port, vlan)
      for id in vlans {
        if vlan is none or vlan == id { plain.give_up(port, id) }
      }
    }
  }

  compare_state(switch, plain)
}

fn limit_both(edit rng: random.Rng, edit switch: Switch, edit plain: Plain) {
  port = rng.below(plain.ports.size)
  if rng.below(5) == 0 {
    switch.set_station_limit(port, none)
    _ = plain.limits.swap_remove(port)
  } else {
    limit = rng.below(4)
    switch.set_station_limit(port, limit)
    plain.limits[port] = limit
  }
}

// Runs a random switch on random traffic and changes, and returns the outcomes.
fn compare_on_random_traffic(seed: u32, has_limits: Bool) -> List<Outcome> {
  var rng = random.new(seed)
  ports = List.filled_by(2 + rng.below(5), _ => random_port(edit rng))
  settings = Settings {
    capacity: [0, 1, 2, 4, 8, 16][rng.below(6)],
    max_age: (1 + rng.below(40)) * 1s,
    max_moves: u16(rng.below(6)),
    settle_time: (1 + rng.below(6)) * 1s,
    suspension_time: (1 + rng.below(6)) * 1s,
  }

  var switch = Switch(ports, settings), plain = Plain { ports, settings }, now = 0s
  stations = 1 + rng.below(12)
  change_percent = [0, 3, 10, 50][rng.below(4)]
  List.filled_by(200, _ => {
    now += [0s, 0s, 0s, 0s, 0s, 1s, 1s, 4s][rng.below(8)]
    port = rng.below(ports.size)
    if rng.below(30) == 0 {
      switch.resume(port)
      plain.suspensions.retain(each => each.port != port)
    }

    if rng.below(15) == 0 {
      vlan = vlans[rng.below(vlans.size)]
      switch.resume(port, vlan)
      plain.suspensions.retain(each => each.port != port or each.vlan != vlan)
    }

    while rng.below(100) < change_percent { change_both(edit rng, edit switch, edit plain) }
    if has_limits and rng.below(8) == 0 { limit_both(edit rng, edit switch, edit plain) }

    bytes = random_frame(edit rng, stations)
    compare(edit switch, edit plain, port, bytes, now)
  })
}

test "the switch agrees with the plain version on random traffic" (seed: u32) {
  expect compare_on_random_traffic(seed, has_limits: false).size == 200
}

test "the switch agrees with the plain version while limits come and go" (seed: u32) {
  expect compare_on_random_traffic(seed, has_limits: true).size == 200
}

test "the random traffic reaches every outcome" {
  has_limits = each(false, true)
  outcomes = List.filled_by(20, seed => compare_on_random_traffic(u32(seed), has_limits)).flatten()
  expect outcomes.has(:forwarded(1)) and outcomes.has(:flooded) and outcomes.has(:bounced)
  for reason in netswitch.Reason.all { expect outcomes.has(:dropped(reason)) }
}

test "the switch agrees with the plain version on any bytes" (frames: List<(Bool, List<u8>)>) {
  ports = [netswitch.access(1), netswitch.trunk([1, 2]), netswitch.trunk([1], native: 2)]
  var switch = Switch(ports), plain = Plain { ports, settings: Settings {} }
  for (on_trunk, bytes) in frames {
    _ = compare(edit switch, edit plain, if on_trunk { 2 } else { 0 }, bytes, 0s)
  }
}

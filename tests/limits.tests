// Ports' counts and limits. The tests of a station that moves to a port at its limit are in
// moves.tests.

import netswitch { Settings, StationLimit, Switch, access, broadcast, frame }
import random
import ./helpers {
  ann, bob, cat, counts, dan, eve, gil, handle, hear, office, one_network, sam, take_turns,
  with_three_stations,
}

// # Counts

test "a port's count covers all of its networks, and follows moves, flushes and ageing" {
  var switch = with_three_stations()
  expect counts(switch) == [1, 0, 0, 0, 2, 0]
  hear(edit switch, sam, 0, at: 1s)
  expect counts(switch) == [2, 0, 0, 0, 2, 0]
  switch.flush(20)
  expect counts(switch) == [2, 0, 0, 0, 1, 0]
  switch.advance_to(301s)
  expect counts(switch) == [0, 0, 0, 0, 0, 0]
}

test "a station whose location is unknown counts for its home alone" {
  var switch = Switch(office)
  hear(edit switch, bob, 1)
  hear(edit switch, bob, 2, at: 1s)
  switch.take_down(2)
  expect switch.station_count() == 1 and counts(switch) == [0, 1, 0, 0, 0, 0]
  hear(edit switch, bob, 1)
  expect counts(switch) == [0, 1, 0, 0, 0, 0]
}

test "a suspended port still counts a station that's at home there and was last heard elsewhere" {
  var switch = Switch(one_network)
  hear(edit switch, bob, 1)
  hear(edit switch, bob, 2, at: 1s)
  take_turns(edit switch, ann, [0, 1], gap: 0s)
  expect switch.is_suspended(1) and counts(switch) == [1, 1, 1, 0]
}

test "a station that moves away keeps its room, until its home gives it up" {
  var switch = Switch(one_network)
  switch.set_station_limit(1, 1)
  hear(edit switch, bob, 1)
  hear(edit switch, bob, 2, at: 1s)
  hear(edit switch, cat, 1, at: 2s)
  expect switch.locate(10, cat) is none
  switch.flush_port(1)
  expect switch.locate(10, bob) == 2 and counts(switch) == [0, 0, 1, 0]
  hear(edit switch, cat, 1, at: 3s)
  expect switch.locate(10, cat) == 1
}

// # A port at its limit

test "a port at its limit passes on a new sender's frames, but doesn't learn it" {
  var switch = Switch(office)
  expect switch.station_limit(1) is none and switch.station_count_on(1) == 0
  switch.set_station_limit(1, 2)
  for station in [bob, cat, dan] {
    handled = handle(edit switch, 1, frame(broadcast, station, "hi"))
    expect handled.outcome == :flooded and handled.ports() == [0, 2, 4, 5]
  }

  expect switch.station_count_on(1) == 2 and switch.station_count() == 2
  switch.advance_to(1s)
  expect handle(edit switch, 0, frame(bob, ann, "hi")).outcome == :forwarded(1)
  flood = handle(edit switch, 0, frame(dan, ann, "hi"))
  expect flood.outcome == :flooded and flood.ports() == [1, 2, 4, 5]
  expect handle(edit switch, 1, frame(ann, dan, "hi")).outcome == :forwarded(0)
  expect switch.locate(10, dan) is none
}

test "a port at its limit still hears its own stations, and has room as soon as one ages out" {
  var switch = Switch(office)
  switch.set_station_limit(1, 1)
  for (now, station) in [(0s, bob), (200s, bob), (499s, cat)] {
    hear(edit switch, station, 1, at: now)
  }

  expect switch.locate(10, cat) is none
  expect handle(edit switch, 1, frame(broadcast, cat, "hi"), at: 500s).outcome == :flooded
  expect switch.locate(10, cat) == 1 and switch.locate(10, bob) is none
  expect switch.station_count_on(1) == 1
}

test "a trunk's networks share its limit, and flushing one makes room for another" {
  var switch = Switch(office)
  switch.set_station_limit(4, 2)
  hear(edit switch, sam, 4, vlan: 10)
  hear(edit switch, sam, 4, vlan: 20)
  expect switch.station_count_on(4) == 2
  hear(edit switch, gil, 4, vlan: 20)
  expect switch.locate(20, gil) is none
  switch.flush_port(4, 10)
  expect switch.station_count_on(4) == 1
  hear(edit switch, gil, 4, vlan: 20)
  expect switch.locate(20, gil) == 4 and switch.station_count_on(4) == 2
}

// # Setting a limit

test "a limit below a port's count forgets nobody, and can be taken away or raised" {
  var switch = Switch(office)
  for station in [bob, cat, dan] { hear(edit switch, station, 1) }
  switch.set_station_limit(1, 1)
  for station in [bob, cat, dan] { expect switch.locate(10, station) == 1 }
  expect switch.station_count_on(1) == 3

  for now in [1s, 200s, 301s] {
    for station in [bob, cat] { hear(edit switch, station, 2, at: now) }
    hear(edit switch, dan, 1)
  }

  expect counts(switch) == [0, 1, 2, 0, 0, 0]
  hear(edit switch, eve, 1)
  expect switch.locate(10, eve) is none

  limit: StationLimit? = each(none, 2, Int.max_value())
  switch.set_station_limit(1, limit)
  hear(edit switch, eve, 1)
  expect switch.station_limit(1) == limit
  expect switch.locate(10, eve) == 1 and switch.station_count_on(1) == 2
}

test "a port that's down can be given a limit, and keeps it through other changes" {
  var switch = Switch(office)
  switch.take_down(1)
  switch.set_station_limit(1, 0)
  switch.set_membership(1, access(20))
  switch.bring_up(1)
  switch.flush()
  expect switch.station_limit(1) == 0
  flood = handle(edit switch, 1, frame(broadcast, bob, "hi"))
  expect flood.outcome == :flooded and flood.ports() == [3, 4, 5] and switch.station_count() == 0
}

test "a limit reserves no places in the table" {
  var switch = Switch(office, Settings { capacity: 1 })
  switch.set_station_limit(1, 1)
  hear(edit switch, ann, 0)
  hear(edit switch, bob, 1)
  expect counts(switch) == [1, 0, 0, 0, 0, 0]
}

// # Limits protect the table

test "a guest with a limit can't crowd the staff out of the table" {
  var switch = Switch(office)
  switch.set_station_limit(3, 8)
  for n in 0..2000 {
    expect handle(edit switch, 3, frame(broadcast, 0x06_00_00_00_00_00 + u64(n), "hi")).ports()
      == [4, 5]
  }

  expect switch.station_count() == 8
  for port in 0..office.size { expect not switch.is_suspended(port) }
  switch.advance_to(1s)
  flood = handle(edit switch, 0, frame(bob, ann, "hi"))
  expect flood.outcome == :flooded and flood.ports() == [1, 2, 4, 5]
  expect handle(edit switch, 1, frame(ann, bob, "hi")).outcome == :forwarded(0)
  expect handle(edit switch, 0, frame(bob, ann, "hi")).outcome == :forwarded(1)
}

test "two limited ports can't fill the table by passing addresses between them" {
  var switch = Switch(one_network)
  for port in [1, 2] { switch.set_station_limit(port, 1) }
  for n in 0..2000 {
    for port in [1, 2] { hear(edit switch, 0x06_00_00_00_00_00 + u64(n), port) }
  }

  expect switch.station_count() == 2 and counts(switch) == [0, 1, 1, 0]
  hear(edit switch, ann, 0)
  expect switch.locate(10, ann) == 0
}

// This checks what limits are for, without looking at how the switch counts.
test "limited ports never hold more of the table than their limits add up to" (seed: u32) {
  var rng = random.new(seed), now = 0s
  settings = Settings { max_age: (1 + rng.below(20)) * 1s, suspension_time: 2s }
  var switch = Switch(one_network, settings)
  limits = List.filled_by(one_network.size, _ => rng.below(3))
  for port, limit in limits { switch.set_station_limit(port, limit) }
  for _ in 0..200 {
    now += [0s, 0s, 1ms, 1s][rng.below(4)]
    if rng.below(20) == 0 { switch.flush_port(rng.below(one_network.size)) }
    bytes = frame(broadcast, u64(rng.below(12)), "")
    _ = switch.receive(rng.below(one_network.size), bytes, now, (_, _) => {})
    expect switch.station_count() <= limits.sum()
    for port, limit in limits { expect switch.station_count_on(port) <= limit }
  }
}

// Which stations the table holds, and for how long.

import netswitch { Settings, Switch, access, broadcast, frame }
import ./helpers { ann, bob, cat, dropped, every_vlan, handle, hear, office, one_network }

const end_of_time = (1 << 60) * 1us

// # Learning

test "each network learns on its own" {
  var switch = Switch(office)
  hear(edit switch, bob, 3)
  expect handle(edit switch, 0, frame(bob, ann, "hi")).ports() == [1, 2, 4, 5]
  hear(edit switch, bob, 1)
  expect switch.locate(10, bob) == 1 and switch.locate(20, bob) == 3
}

test "one address is a different station in each of the 4,094 networks" {
  var switch = Switch(every_vlan.map(vlan => access(vlan)), Settings { capacity: 4094 })
  for port in 0..4094 { hear(edit switch, ann, port) }
  for port, vlan in every_vlan { expect switch.locate(vlan, ann) == port }
}

test "addresses that differ in one bit are different stations" {
  var switch = Switch(office)
  other = ann ^ (u64(1) << each(0..48))
  hear(edit switch, ann, 0)
  expect switch.locate(10, other) is none
  expect handle(edit switch, 1, frame(other, cat, "hi")).outcome == :flooded
}

test "a frame that's refused teaches nothing" {
  var switch = Switch(office)
  _ = handle(edit switch, 0, each(frame(bob, ann, "hi", vlan: 20), frame(bob, broadcast, "hi")))
  expect switch.station_count() == 0
}

test "a frame that's dropped because its station is on its own port still teaches" {
  var switch = Switch(one_network)
  hear(edit switch, bob, 1)
  expect handle(edit switch, 1, frame(bob, cat, "hi"), at: 1s) == dropped(:same_port)
  expect switch.locate(10, cat) == 1 and switch.station_count_on(1) == 2
  expect handle(edit switch, 0, frame(cat, ann, "hi"), at: 2s).outcome == :forwarded(1)
}

// # A full table

test "a full table floods for new stations, and still follows the ones that it has" {
  var switch = Switch(office, Settings { capacity: 1 })
  hear(edit switch, ann, 0)
  hear(edit switch, bob, 1)
  switch.advance_to(1s)
  expect handle(edit switch, 2, frame(bob, ann, "hi")).ports() == [0, 1, 4, 5]
  expect handle(edit switch, 1, frame(ann, bob, "hi")).ports() == [2]
  expect switch.station_count() == 1
}

test "a silent station gives up its place in a full table" {
  var switch = Switch(office, Settings { capacity: 1 })
  hear(edit switch, ann, 0)
  hear(edit switch, bob, 1, at: 5m)
  expect switch.locate(10, bob) == 1
}

// # Ageing

test "a station is forgotten as soon as it has been silent for max_age" {
  var switch = Switch(office)
  hear(edit switch, bob, 1)
  expect handle(edit switch, 0, frame(bob, ann, "hi"), at: 5m - 1us).outcome == :forwarded(1)
  expect handle(edit switch, 0, frame(bob, ann, "hi"), at: 5m).outcome == :flooded
  expect switch.station_count() == 1
}

test "a station that keeps talking is kept, and the silent one behind it isn't" {
  var switch = Switch(office)
  hear(edit switch, ann, 0)
  hear(edit switch, bob, 1, at: 1m)
  hear(edit switch, ann, 0, at: 4m)
  switch.advance_to(6m)
  expect switch.locate(10, ann) == 0 and switch.locate(10, bob) is none
  switch.advance_to(9m)
  expect switch.station_count() == 0
}

test "a frame that bounces doesn't break its station's silence" {
  var switch = Switch(one_network, Settings { max_moves: 0 })
  hear(edit switch, bob, 1)
  expect handle(edit switch, 2, frame(broadcast, bob, "hi"), at: 299s).outcome == :bounced
  expect switch.locate(10, bob) == 1
  switch.advance_to(300s)
  expect switch.station_count() == 0 and switch.is_suspended(2)
}

test "ageing is exact at the end of time" {
  var switch = Switch(office, Settings { max_age: end_of_time })
  hear(edit switch, ann, 0)
  hear(edit switch, bob, 1, at: 1us)
  switch.advance_to(end_of_time)
  expect switch.locate(10, ann) is none and switch.locate(10, bob) == 1
}

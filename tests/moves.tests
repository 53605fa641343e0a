// Where a station is located and at home once it has moved, and which port is blamed if it bounces.

import netswitch { Switch, broadcast, frame }
import ./helpers {
  ann, bob, cat, counts, dan, dropped, handle, hear, office, one_network, take_turns,
}

// Bob is on port 1 at 0 s, and then talks on port 2 every second.
fn after_bob_is_replugged(last_second: Int) -> Switch {
  var switch = Switch(one_network)
  hear(edit switch, bob, 1)
  for second in 1..=last_second { hear(edit switch, bob, 2, at: second * 1s) }
  switch
}

// Ann has moved from port 0 to port 1, whose only place Bob had taken.
fn after_ann_moves_to_a_full_port() -> Switch {
  var switch = Switch(office)
  switch.set_station_limit(1, 1)
  hear(edit switch, bob, 1)
  hear(edit switch, ann, 0)
  hear(edit switch, ann, 1, at: 1s)
  switch
}

// # Moves

test "a station that moves after a settle time of silence is located at once" {
  var switch = Switch(one_network)
  hear(edit switch, bob, 1)
  for now in [1s, 1001ms] {
    hear(edit switch, bob, 2, at: now)
    expect switch.locate(10, bob) == 2 and counts(switch) == [0, 1, 1, 0]
  }

  hear(edit switch, bob, 1, at: 1002ms)
  expect switch.locate(10, bob) == 1 and counts(switch) == [0, 1, 0, 0]
}

test "a station that moves in a hurry is unknown until a frame a settle time after it came" {
  var switch = Switch(one_network)
  for now in [0s, 10s] { hear(edit switch, bob, 1, at: now) }
  for now in [10_999ms, 11_998ms] {
    hear(edit switch, bob, 2, at: now)
    expect switch.locate(10, bob) is none and counts(switch) == [0, 1, 0, 0]
  }

  hear(edit switch, bob, 2, at: 11_999ms)
  expect switch.locate(10, bob) == 2 and counts(switch) == [0, 1, 1, 0]
}

test "a station that moves in a hurry and sends to itself isn't flooded to" {
  var switch = Switch(one_network)
  hear(edit switch, bob, 1)
  expect handle(edit switch, 2, frame(bob, bob, "hi")) == dropped(:same_port)
}

// # Moves to a port that's at its limit

test "frames for a station that moves to a port at its limit are flooded, and so reach it" {
  var switch = after_ann_moves_to_a_full_port()
  expect switch.locate(10, ann) is none
  expect counts(switch) == [1, 1, 0, 0, 0, 0] and switch.station_count() == 2
  expect handle(edit switch, 2, frame(ann, cat, "hi")).ports() == [0, 1, 4, 5]
}

test "a busy station on a port at its limit isn't bouncing, and is learned once there's room" {
  var switch = after_ann_moves_to_a_full_port()
  for _ in 0..20 { hear(edit switch, ann, 1) }
  hear(edit switch, ann, 1, at: 200s)

  // Bob ages out.
  switch.advance_to(5m)
  expect switch.locate(10, ann) is none
  hear(edit switch, ann, 1)
  expect switch.locate(10, ann) == 1 and counts(switch) == [1, 1, 0, 0, 0, 0]
}

test "a station's frame to itself goes nowhere, even from a port that doesn't learn it" {
  var switch = Switch(office)
  switch.set_station_limit(1, 0)
  hear(edit switch, ann, 0)
  switch.advance_to(each(0s, 1s))
  for _ in 0..2 {
    expect handle(edit switch, 1, frame(ann, ann, "hi")) == dropped(:same_port)
  }

  // A sender that isn't in the table is unknown, just as when the table is full.
  expect handle(edit switch, 1, frame(bob, bob, "hi")).ports() == [0, 2, 4, 5]
}

test "a forged frame doesn't keep a station off its home, even if that's over its limit" {
  var switch = Switch(one_network)
  for station in [bob, cat, dan] { hear(edit switch, station, 1) }
  switch.set_station_limit(1, 1)
  switch.set_station_limit(2, 0)
  hear(edit switch, bob, 2, at: 1s)
  expect switch.locate(10, bob) is none and counts(switch) == [0, 3, 0, 0]
  hear(edit switch, bob, 1, at: 2s)
  expect switch.locate(10, bob) == 1 and counts(switch) == [0, 3, 0, 0]
  expect handle(edit switch, 0, frame(bob, ann, "hi")).outcome == :forwarded(1)
}

// # Homes

test "a re-plugged station keeps its old home for the maximum age" {
  var switch = after_bob_is_replugged(last_second: 300)
  expect counts(switch) == [0, 1, 1, 0]
  take_turns(edit switch, bob, [1, 2], vlan: 10, at: 300_100ms, count: 6)
  expect switch.is_suspended(2) and not switch.is_suspended(1)
}

test "a re-plugged station's new port is its home after the maximum age" {
  var switch = after_bob_is_replugged(last_second: 301)
  expect counts(switch) == [0, 0, 1, 0]
  take_turns(edit switch, bob, [1, 2], vlan: 10, at: 301_100ms, count: 7)
  expect switch.is_suspended(1) and not switch.is_suspended(2)
}

test "the maximum age runs from a station's arrival, even if it's only located there later" {
  var switch = Switch(one_network)
  switch.set_station_limit(2, 0)
  hear(edit switch, bob, 1)
  for now in [1s, 200s] { hear(edit switch, bob, 2, at: now) }
  expect switch.locate(10, bob) is none

  switch.set_station_limit(2, none)
  hear(edit switch, bob, 2, at: 300s)
  expect switch.locate(10, bob) == 2 and counts(switch) == [0, 1, 1, 0]
  hear(edit switch, bob, 2, at: 301s)
  expect counts(switch) == [0, 0, 1, 0]
}

// # A port gives up a station that has moved

test "after max_age on a new port, a station is that port's to give up, and not the old one's" {
  var switch = Switch(office)
  hear(edit switch, bob, 1)
  for now in [0s, 1m, 5m] { hear(edit switch, bob, 2, at: now) }

  if each(true, false) { switch.flush_port(1) }
  expect switch.locate(10, bob) == 2
  switch.flush_port(2)
  expect switch.station_count() == 0
}

test "a station that strayed to a port that goes down keeps its place until its home does too" {
  var switch = Switch(office)
  hear(edit switch, bob, 1)
  hear(edit switch, bob, 2, at: 1s)
  switch.take_down(2)
  expect switch.locate(10, bob) is none and switch.station_count() == 1
  switch.take_down(1)
  expect switch.station_count() == 0
}

test "a station whose home goes down is at home where it is, and keeps its count of moves" {
  var switch = Switch(office)
  hear(edit switch, bob, 1)
  hear(edit switch, bob, 2, at: 1s)
  switch.take_down(1)
  switch.bring_up(1)
  expect switch.locate(10, bob) == 2
  take_turns(edit switch, bob, [1, 2], vlan: 10, at: 1001ms, count: 5)
  expect switch.is_suspended(1) and not switch.is_suspended(2)
}

test "a station whose location is unknown after a hurried move is forgotten with its home" {
  var switch = Switch(one_network)
  for port in [1, 2] { hear(edit switch, bob, port) }
  switch.take_down(1)
  expect switch.station_count() == 0
  hear(edit switch, bob, 2)
  expect switch.locate(10, bob) == 2
}

test "a station that wasn't learned keeps its place until it's silent or its home gives it up" {
  var switch = after_ann_moves_to_a_full_port()
  hear(edit switch, ann, 1, at: 1m)
  switch.advance_to(5m)
  if each(true, false) { switch.take_down(1) }
  expect switch.station_count() == 1
  if each(true, false) { switch.advance_to(6m) } else { switch.take_down(0) }
  expect switch.station_count() == 0 and counts(switch) == [0, 0, 0, 0, 0, 0]
}

// # Bouncing

test "a bouncing address gets the offending port suspended, in both directions" {
  var switch = Switch(office)
  take_turns(edit switch, ann, [0, 1], gap: 0s)
  expect switch.is_suspended(1) and not switch.is_suspended(0) and switch.locate(10, ann) == 0
  expect handle(edit switch, 1, frame(ann, bob, "hi")) == dropped(:suspended)
  expect handle(edit switch, 0, frame(broadcast, ann, "hi")).ports() == [2, 4, 5]
}

test "one address in two networks isn't bouncing" {
  var switch = Switch(office)
  for _ in 0..20 {
    hear(edit switch, ann, 0)
    hear(edit switch, ann, 3)
  }
}

test "a station's own port is still spared after a port that had its address is suspended" {
  var switch = Switch(office)

  // Ports 1 and 2 are in a loop, and echo what Bob sends. Port 1 is caught echoing Ann.
  hear(edit switch, bob, 0)
  hear(edit switch, bob, 1)
  take_turns(edit switch, ann, [0, 1], gap: 0s)
  for port in [2, 0, 2, 0, 2, 0, 2, 0] {
    _ = handle(edit switch, port, frame(broadcast, bob, "hi"))
  }

  expect not switch.is_suspended(0) and switch.is_suspended(2) and switch.locate(10, bob) == 0
}

test "an impostor's port is suspended whether or not it's at its limit, and keeps that limit" {
  var switch = Switch(office)
  limit = each(5, 1, 0)
  switch.set_station_limit(1, limit)
  hear(edit switch, bob, 1)
  take_turns(edit switch, ann, [0, 1], vlan: 10, at: 1s)
  expect switch.is_suspended(1) and not switch.is_suspended(0)
  expect counts(switch) == [1, 0, 0, 0, 0, 0] and switch.station_limit(1) == limit
}

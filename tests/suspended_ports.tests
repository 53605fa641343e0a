// What a suspension does, and how it ends. moves.tests has the tests of which port gets one.

import netswitch { Port, Settings, Switch, Vlan, access, broadcast, frame, trunk }
import ./helpers {
  Handled, ann, bob, cat, dropped, every_vlan, gil, handle, hear, office, one_network, sam,
  suspended_networks, take_turns, with_tag,
}

// Ann is on port 0, in the staff's network 10, and ports 1 and 3 are in the guests' network 20. Sam
// (10) and Gil (20) are behind the trunk, port 2. An impostor on port 1 becomes Gil's home, so the
// trunk is the offender, at 304.006 s.
fn after_guests_trouble(native: Vlan? = none) -> Switch {
  var switch = Switch([access(10), access(20), trunk([10, 20], native), access(20)])
  expect handle(edit switch, 2, frame(broadcast, gil, "hi", vlan: 20)).ports() == [1, 3]
  for now in [2s, 200s, 302s] { hear(edit switch, gil, 1, at: now) }

  expect handle(edit switch, 2, frame(broadcast, sam, "hi", vlan: 10)).ports() == [0]
  take_turns(edit switch, gil, [2, 1], vlan: 20, at: 304s, count: 7)
  switch
}

// The staff then have trouble of their own, which gets the trunk suspended at 310.007 s.
fn after_trouble_in_both() -> Switch {
  var switch = after_guests_trouble()
  take_turns(edit switch, ann, [0, 2], vlan: 10, at: 310s)
  switch
}

// The trunk was suspended in network 10 at 0.007 s, and it's now 30 s.
fn with_suspended_trunk() -> Switch {
  var switch = Switch(office)
  take_turns(edit switch, ann, [0, 4], vlan: 10, at: 0s)
  switch.advance_to(30s)
  switch
}

// # A suspended port's stations

test "the stations on a suspended port are forgotten, and give up their places" {
  var switch = Switch(office, Settings { capacity: 2 })
  hear(edit switch, bob, 1)
  take_turns(edit switch, ann, [0, 1], gap: 0s)
  expect handle(edit switch, 2, frame(bob, cat, "hi")).ports() == [0, 4, 5]
  expect switch.locate(10, cat) == 2
}

test "a station that had strayed to a suspended port is flooded to, until it's heard or ages out" {
  var switch = Switch(office)
  hear(edit switch, bob, 2)
  hear(edit switch, bob, 1, at: 1s)
  take_turns(edit switch, ann, [0, 1], gap: 0s)
  expect handle(edit switch, 0, frame(bob, ann, "hi")).ports() == [2, 4, 5]
  switch.advance_to(61s)
  expect handle(edit switch, 0, frame(bob, ann, "hi")).ports() == [1, 2, 4, 5]

  var later = copy switch
  later.advance_to(301s)
  expect switch.station_count() == 2 and later.station_count() == 1

  port: Port = each(1, 2)
  hear(edit switch, bob, port)
  expect switch.locate(10, bob) == port
}

test "a station can't return to its home until that port's suspension ends" {
  var switch = Switch(one_network)
  hear(edit switch, bob, 1)
  hear(edit switch, bob, 2, at: 1s)
  take_turns(edit switch, ann, [0, 1], at: 2s)
  expect switch.now == 2007ms
  expect handle(edit switch, 0, frame(bob, ann, "hi"), at: 3s).outcome == :forwarded(2)
  expect handle(edit switch, 1, frame(broadcast, bob, "hi"), at: 4s) == dropped(:suspended)
  expect switch.locate(10, bob) == 2

  hear(edit switch, bob, 1, at: 62_007ms)
  expect switch.locate(10, bob) == 1 and switch.station_count_on(2) == 0
}

// # A suspension is in one network

test "a guest who gets a trunk suspended doesn't cut off the staff" {
  var switch = after_guests_trouble()
  expect switch.is_suspended(2) and switch.is_suspended(2, 20)
  expect not switch.is_suspended(2, 10) and not switch.is_suspended(2, 30)
  expect switch.locate(10, sam) == 2
  switch.advance_to(305s)
  expect handle(edit switch, 0, frame(sam, ann, "hi"))
    == Handled { outcome: :forwarded(2), sent: [(2, frame(sam, ann, "hi", vlan: 10))] }
  expect handle(edit switch, 2, frame(ann, sam, "hi", vlan: 10))
    == Handled { outcome: :forwarded(0), sent: [(0, frame(ann, sam, "hi"))] }
}

test "a trunk carries nothing in or out in the network where it's suspended" {
  var switch = after_guests_trouble()
  switch.advance_to(305s)
  expect handle(edit switch, 1, frame(broadcast, cat, "hi")).ports() == [3]
  expect handle(edit switch, 0, frame(broadcast, ann, "hi")).ports() == [2]
  expect handle(edit switch, 2, frame(broadcast, bob, "hi", vlan: 20)) == dropped(:suspended)
  expect handle(edit switch, 2, frame(broadcast, bob, "hi", vlan: 30)) == dropped(:wrong_vlan)
  expect handle(edit switch, 2, frame(broadcast, bob, "hi")[..13]) == dropped(:too_short)
}

test "a suspension in a trunk's native network covers its frames, tagged or not" {
  var switch = after_guests_trouble(native: 20)
  switch.advance_to(305s)
  for bytes in [frame(broadcast, ann, "hi"), with_tag(0), with_tag(20)] {
    expect handle(edit switch, 2, bytes) == dropped(:suspended)
  }

  expect handle(edit switch, 2, with_tag(10))
    == Handled { outcome: :flooded, sent: [(0, frame(broadcast, ann, "hi"))] }
}

test "a suspension leaves the homes and moves of another network's stations alone" {
  var switch = Switch([trunk([10, 20]), trunk([10, 20])])

  // In network 10, Sam is at home on port 1, and Bob has moved there from port 0. Ann has strayed
  // there three times.
  hear(edit switch, bob, 0, vlan: 10)
  hear(edit switch, bob, 1, vlan: 10, at: 1s)
  hear(edit switch, sam, 1, vlan: 10)
  for port in [0, 1, 0, 1, 0, 1] { hear(edit switch, ann, port, vlan: 10) }

  take_turns(edit switch, ann, [0, 1], vlan: 20, at: 1s)
  expect switch.locate(10, sam) == 1 and switch.locate(10, bob) == 1
  take_turns(edit switch, ann, [0, 1], vlan: 10, at: 1008ms, count: 2)
}

test "a port can be suspended in all 4,094 networks at once" {
  var switch = Switch([trunk(every_vlan), trunk(every_vlan)], Settings { capacity: 4094 })
  for vlan in every_vlan { take_turns(edit switch, ann, [0, 1], vlan, gap: 0s) }
  expect suspended_networks(switch, 1) == every_vlan and suspended_networks(switch, 0) == []
}

// # How long it lasts

test "a suspension ends after suspension_time, however much the port sends" {
  var switch = Switch(office)
  take_turns(edit switch, ann, [0, 1], gap: 0s)
  expect handle(edit switch, 1, frame(ann, bob, "hi"), at: 1m - 1us).outcome == :dropped(:suspended)
  expect handle(edit switch, 1, frame(ann, bob, "hi"), at: 1m).outcome == :forwarded(0)
}

test "each of a port's suspensions lasts from its own start" {
  var switch = after_trouble_in_both()
  switch.advance_to(364_005ms)
  expect suspended_networks(switch, 2) == [10, 20]
  for now in [364_006ms, 370_006ms] {
    switch.advance_to(now)
    expect suspended_networks(switch, 2) == [10]
  }

  switch.advance_to(370_007ms)
  expect suspended_networks(switch, 2) == []
}

// # Resuming

test "a port can be resumed early, and suspended again" {
  var switch = Switch(office)
  take_turns(edit switch, ann, [0, 1], gap: 0s)
  switch.resume(1)
  expect not switch.is_suspended(1)
  take_turns(edit switch, ann, [0, 1], gap: 0s)
}

test "resuming a port in one network leaves its other suspensions" {
  var switch = after_trouble_in_both()
  switch.resume(2, 30)
  expect suspended_networks(switch, 2) == [10, 20]
  switch.resume(2, 20)
  expect suspended_networks(switch, 2) == [10]
  switch.advance_to(311s)
  expect handle(edit switch, 1, frame(broadcast, cat, "hi")).ports() == [2, 3]
}

test "resuming a port's latest suspension leaves the earlier one its own time" {
  var switch = after_trouble_in_both()
  switch.resume(2, 10)
  expect suspended_networks(switch, 2) == [20]
  switch.advance_to(364_006ms)
  expect suspended_networks(switch, 2) == []
}

test "resuming a port with no network ends all of its suspensions" {
  var switch = after_trouble_in_both()
  switch.resume(2)
  expect suspended_networks(switch, 2) == []
}

// # Changes to a suspended port

test "flushing a port doesn't end its suspension" {
  var switch = Switch(office)
  take_turns(edit switch, ann, [0, 1], gap: 0s)
  if each(true, false) { switch.flush_port(1) } else { switch.flush_port(1, 10) }
  expect switch.is_suspended(1) and switch.locate(10, ann) == 0
}

test "a suspension runs on while its port is down, and down comes first" {
  var switch = with_suspended_trunk()
  switch.take_down(4)
  expect suspended_networks(switch, 4) == [10]
  expect handle(edit switch, 4, with_tag(10)) == dropped(:down)
  switch.advance_to(60_007ms)
  expect suspended_networks(switch, 4) == [] and switch.is_down(4)
}

test "re-plugging, flushing and untagging don't end a suspension" {
  var switch = with_suspended_trunk()
  switch.take_down(4)
  switch.bring_up(4)
  switch.flush()
  switch.set_membership(4, access(10))
  switch.advance_to(60_006ms)
  expect suspended_networks(switch, 4) == [10]
  switch.advance_to(60_007ms)
  expect suspended_networks(switch, 4) == []
}

test "a port that regains a network has no suspension there, and can get a new one" {
  var switch = with_suspended_trunk()
  for membership in [access(20), trunk([10, 20])] {
    switch.set_membership(4, membership)
    expect suspended_networks(switch, 4) == []
  }

  expect handle(edit switch, 0, frame(broadcast, ann, "hi")).ports() == [1, 2, 4, 5]
  take_turns(edit switch, ann, [0, 4], vlan: 10, at: 30s)
  expect suspended_networks(switch, 4) == [10]
}

test "losing the network of a port's latest suspension leaves the earlier one its own time" {
  var switch = after_trouble_in_both()
  switch.set_membership(2, trunk([30, 20, 1, 20]))
  expect suspended_networks(switch, 2) == [20]
  switch.advance_to(364_006ms)
  expect suspended_networks(switch, 2) == []
}

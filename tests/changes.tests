// Flushes, ports that go down, and new memberships. What those do to a station that has moved is in
// moves.tests, and what they do to a suspension is in suspended_ports.tests.

import netswitch { Address, Settings, Switch, access, broadcast, frame, trunk }
import ./helpers {
  Handled, ann, bob, cat, dropped, gil, handle, hear, office, sam, take_turns, with_three_stations,
}

// Which of `with_three_stations` the table holds. It mustn't hold anyone else.
fn Switch.remaining(self) -> List<Address> {
  var known = List<Address>()
  if @locate(10, ann) == 0 { known.push(ann) }
  if @locate(10, sam) == 4 { known.push(sam) }
  if @locate(20, gil) == 4 { known.push(gil) }
  expect @station_count() == known.size
  known
}

// # Flushes

test "flushing a network leaves the other networks' stations" {
  var switch = with_three_stations()
  switch.flush(30)
  expect switch.remaining() == [ann, sam, gil]
  switch.flush(10)
  expect switch.remaining() == [gil]
}

test "flushing the whole table leaves nobody, and frees their places at once" {
  var switch = with_three_stations(Settings { capacity: each(3, 1024) })
  switch.flush()
  expect switch.remaining() == []
  hear(edit switch, bob, 1)
  expect switch.locate(10, bob) == 1
}

test "a flush forgets a station whose location is unknown, and ends no suspension" {
  var switch = Switch(office)
  hear(edit switch, bob, 2)
  hear(edit switch, bob, 1, at: 1s)
  take_turns(edit switch, ann, [0, 1], gap: 0s)
  expect switch.locate(10, bob) is none and switch.station_count() == 2
  if each(true, false) { switch.flush() } else { switch.flush(10) }
  expect switch.station_count() == 0 and switch.is_suspended(1)
}

test "flushing a port forgets its stations, in one network or in all" {
  var switch = with_three_stations()
  if each(true, false) {
    switch.flush_port(4, 20)
    expect switch.remaining() == [ann, sam]
  }

  switch.flush_port(4)
  expect switch.remaining() == [ann]
}

test "flushing a port in a network that it doesn't carry does nothing" {
  var switch = with_three_stations()
  switch.flush_port(0, 20)
  expect switch.remaining() == [ann, sam, gil]
}

// # Ports that are down

test "a port that's down carries nothing and learns nothing, until it's brought up" {
  var switch = Switch(office)
  hear(edit switch, bob, 1)
  expect not switch.is_down(1)
  times = each(1, 2)
  for _ in 0..times { switch.take_down(1) }
  expect switch.station_count() == 0

  switch.advance_to(1s)
  flood = handle(edit switch, 0, frame(bob, ann, "hi"))
  expect flood.outcome == :flooded and flood.ports() == [2, 4, 5]
  expect handle(edit switch, 1, frame(ann, bob, "hi")) == dropped(:down)
  expect handle(edit switch, 1, frame(ann, bob, "hi", vlan: 20)) == dropped(:wrong_vlan)
  expect handle(edit switch, 1, frame(ann, bob, "hi")[..13]) == dropped(:too_short)
  expect switch.locate(10, bob) is none and not switch.is_suspended(1)

  switch.advance_to(600s)
  switch.resume(1)
  expect switch.is_down(1)
  for _ in 0..times { switch.bring_up(1) }
  expect not switch.is_down(1)
  expect handle(edit switch, 0, frame(bob, ann, "hi")).ports() == [1, 2, 4, 5]
}

// # New memberships

test "a port can move to another network, and stays down if it was" {
  var switch = Switch(office)
  hear(edit switch, bob, 1)
  switch.set_membership(1, access(20))
  switch.advance_to(1s)
  flood = handle(edit switch, 0, frame(bob, ann, "hi"))
  expect flood.outcome == :flooded and flood.ports() == [2, 4, 5]
  reply = handle(edit switch, 1, frame(ann, bob, "hi"))
  expect reply.outcome == :flooded
  expect reply.sent == [
    (3, frame(ann, bob, "hi")),
    (4, frame(ann, bob, "hi", vlan: 20)),
    (5, frame(ann, bob, "hi")),
  ]

  switch.take_down(2)
  switch.set_membership(2, access(20))
  expect handle(edit switch, 3, frame(broadcast, cat, "hi")).ports() == [1, 4, 5]
  switch.bring_up(2)
  expect handle(edit switch, 3, frame(broadcast, cat, "hi")).ports() == [1, 2, 4, 5]
}

test "a trunk can lose one network, untag another and gain one that's new to the switch" {
  var switch = Switch(office[..5])  // Without port 5, network 20 is left with no ports.
  hear(edit switch, sam, 4, vlan: 10)
  hear(edit switch, gil, 4, vlan: 20)
  switch.set_membership(4, trunk([4094], native: 10))
  switch.set_membership(3, access(4094))
  expect switch.carries(4, 10) and switch.carries(4, 4094) and not switch.carries(4, 20)
  expect switch.untagged_on(4) == 10 and switch.remaining() == [sam]

  switch.advance_to(1s)
  expect handle(edit switch, 0, frame(sam, ann, "hi"))
    == Handled { outcome: :forwarded(4), sent: [(4, frame(sam, ann, "hi"))] }
  expect handle(edit switch, 4, frame(broadcast, gil, "hi", vlan: 20)) == dropped(:wrong_vlan)
  expect handle(edit switch, 3, frame(broadcast, cat, "hi")).sent
    == [(4, frame(broadcast, cat, "hi", vlan: 4094))]
}

import codec
import ./tests/helpers {
  Handled, ann, bob, cat, counts, dan, dropped, eve, gil, handle, hear, office, one_network, sam,
  take_turns,
}

test "frames are built as 802.1Q lays them out" {
  expect codec.hex(frame(broadcast, ann, "hi")) == "ffffffffffff02000000000a88b56869"
  expect codec.hex(frame(broadcast, ann, "hi", vlan: 4094, ethertype: 0x0800))
    == "ffffffffffff02000000000a81000ffe08006869"
}

test "a frame that's built can be read" (
  to: Address,
  from: Address,
  payload: List<u8>,
  vlan: Vlan?,
) {
  bytes = frame(to, from, payload, vlan)
  parts = parse(bytes) else panic("it's a whole frame")
  expect parts.destination() == to and parts.source() == from and parts.payload() == payload
  expect parts.vlan_id() == vlan.map(id => u16(id))
}

data CableFull { port: Port }

test "a failure in send reaches the caller" {
  var switch = Switch(office)
  expect switch.receive(0, frame(bob, ann, "hi"), 0s, (port, _) => fail CableFull {
    port,
  }) fails CableFull { port: 1 }
}

test "the default settings are those that README.md gives" {
  expect Settings {}
    == Settings { capacity: 1024, max_age: 5m, max_moves: 5, settle_time: 1s, suspension_time: 1m }
}

// Ann is on port 0, and Sam (10) and Gil (20) are behind the trunk.
fn with_three_stations(settings: Settings = Settings {}) -> Switch {
  var switch = Switch(office, settings)
  hear(edit switch, ann, 0)
  hear(edit switch, sam, 4, vlan: 10)
  hear(edit switch, gil, 4, vlan: 20)
  switch
}

// Which of those three the table holds. It mustn't hold anyone else.
fn Switch.remaining(self) -> List<Address> {
  var known = List<Address>()
  if @locate(10, ann) == 0 { known.push(ann) }
  if @locate(10, sam) == 4 { known.push(sam) }
  if @locate(20, gil) == 4 { known.push(gil) }
  expect @station_count() == known.size
  known
}

test "flushing a network leaves the other networks' stations" {
  var switch = with_three_stations()
  switch.flush(30)
  expect switch.remaining() == [ann, sam, gil]
  switch.flush(10)
  expect switch.remaining() == [gil]
}

test "flushing the whole table leaves nobody, and frees their places at once" {
  var switch = with_three_stations(Settings { capacity: each(3, 1024) })
  switch.flush()
  expect switch.remaining() == []
  hear(edit switch, bob, 1)
  expect switch.locate(10, bob) == 1
}

test "a flush forgets a station whose location is unknown, and ends no suspension" {
  var switch = Switch(office)
  hear(edit switch, bob, 2)
  hear(edit switch, bob, 1, at: 1s)
  take_turns(edit switch, ann, [0, 1], gap: 0s)
  expect switch.locate(10, bob) is none and switch.station_count() == 2
  if each(true, false) { switch.flush() } else { switch.flush(10) }
  expect switch.station_count() == 0 and switch.is_suspended(1)
}

test "flushing a port forgets its stations, in one network or in all" {
  var switch = with_three_stations()
  if each(true, false) {
    switch.flush_port(4, 20)
    expect switch.remaining() == [ann, sam]
  }

  switch.flush_port(4)
  expect switch.remaining() == [ann]
}

test "flushing a port in a network that it doesn't carry does nothing" {
  var switch = with_three_stations()
  switch.flush_port(0, 20)
  expect switch.remaining() == [ann, sam, gil]
}

test "a port that's down carries nothing and learns nothing, until it's brought up" {
  var switch = Switch(office)
  hear(edit switch, bob, 1)
  expect not switch.is_down(1)
  times = each(1, 2)
  for _ in 0..times { switch.take_down(1) }
  expect switch.station_count() == 0

  switch.advance_to(1s)
  flood = handle(edit switch, 0, frame(bob, ann, "hi"))
  expect flood.outcome == :flooded and flood.ports() == [2, 4, 5]
  expect handle(edit switch, 1, frame(ann, bob, "hi")) == dropped(:down)
  expect handle(edit switch, 1, frame(ann, bob, "hi", vlan: 20)) == dropped(:wrong_vlan)
  expect handle(edit switch, 1, frame(ann, bob, "hi")[..13]) == dropped(:too_short)
  expect switch.locate(10, bob) is none and not switch.is_suspended(1)

  switch.advance_to(600s)
  switch.resume(1)
  expect switch.is_down(1)
  for _ in 0..times { switch.bring_up(1) }
  expect not switch.is_down(1)
  expect handle(edit switch, 0, frame(bob, ann, "hi")).ports() == [1, 2, 4, 5]
}

// Bob is at home on port 1, and was last heard on port 2.
fn after_bob_strays() -> Switch {
  var switch = Switch(office)
  hear(edit switch, bob, 1)
  hear(edit switch, bob, 2, at: 1s)
  switch
}

test "a port can move to another network, and stays down if it was" {
  var switch = Switch(office)
  hear(edit switch, bob, 1)
  switch.set_membership(1, access(20))
  switch.advance_to(1s)
  flood = handle(edit switch, 0, frame(bob, ann, "hi"))
  expect flood.outcome == :flooded and flood.ports() == [2, 4, 5]
  reply = handle(edit switch, 1, frame(ann, bob, "hi"))
  expect reply.outcome == :flooded
  expect reply.sent == [
    (3, frame(ann, bob, "hi")),
    (4, frame(ann, bob, "hi", vlan: 20)),
    (5, frame(ann, bob, "hi")),
  ]

  switch.take_down(2)
  switch.set_membership(2, access(20))
  expect handle(edit switch, 3, frame(broadcast, cat, "hi")).ports() == [1, 4, 5]
  switch.bring_up(2)
  expect handle(edit switch, 3, frame(broadcast, cat, "hi")).ports() == [1, 2, 4, 5]
}

test "a trunk can lose one network, untag another and gain one that's new to the switch" {
  var switch = Switch(office[..5])  // Without port 5, network 20 is left with no ports.
  hear(edit switch, sam, 4, vlan: 10)
  hear(edit switch, gil, 4, vlan: 20)
  switch.set_membership(4, trunk([4094], native: 10))
  switch.set_membership(3, access(4094))
  expect switch.carries(4, 10) and switch.carries(4, 4094) and not switch.carries(4, 20)
  expect switch.untagged_on(4) == 10 and switch.remaining() == [sam]

  switch.advance_to(1s)
  expect handle(edit switch, 0, frame(sam, ann, "hi"))
    == Handled { outcome: :forwarded(4), sent: [(4, frame(sam, ann, "hi"))] }
  expect handle(edit switch, 4, frame(broadcast, gil, "hi", vlan: 20)) == dropped(:wrong_vlan)
  expect handle(edit switch, 3, frame(broadcast, cat, "hi")).sent
    == [(4, frame(broadcast, cat, "hi", vlan: 4094))]
}

test "a port's count covers all of its networks, and follows moves, flushes and ageing" {
  var switch = with_three_stations()
  expect counts(switch) == [1, 0, 0, 0, 2, 0]
  hear(edit switch, sam, 0, at: 1s)
  expect counts(switch) == [2, 0, 0, 0, 2, 0]
  switch.flush(20)
  expect counts(switch) == [2, 0, 0, 0, 1, 0]
  switch.advance_to(301s)
  expect counts(switch) == [0, 0, 0, 0, 0, 0]
}

test "a station whose location is unknown counts for its home alone" {
  var switch = after_bob_strays()
  switch.take_down(2)
  expect switch.station_count() == 1 and counts(switch) == [0, 1, 0, 0, 0, 0]
  hear(edit switch, bob, 1)
  expect counts(switch) == [0, 1, 0, 0, 0, 0]
}

test "a port at its limit passes on a new sender's frames, but doesn't learn it" {
  var switch = Switch(office)
  expect switch.station_limit(1) is none and switch.station_count_on(1) == 0
  switch.set_station_limit(1, 2)
  for station in [bob, cat, dan] {
    handled = handle(edit switch, 1, frame(broadcast, station, "hi"))
    expect handled.outcome == :flooded and handled.ports() == [0, 2, 4, 5]
  }

  expect switch.station_count_on(1) == 2 and switch.station_count() == 2
  switch.advance_to(1s)
  expect handle(edit switch, 0, frame(bob, ann, "hi")).outcome == :forwarded(1)
  flood = handle(edit switch, 0, frame(dan, ann, "hi"))
  expect flood.outcome == :flooded and flood.ports() == [1, 2, 4, 5]
  expect handle(edit switch, 1, frame(ann, dan, "hi")).outcome == :forwarded(0)
  expect switch.locate(10, dan) is none
}

test "a port at its limit still hears its own stations, and has room as soon as one ages out" {
  var switch = Switch(office)
  switch.set_station_limit(1, 1)
  for (now, station) in [(0s, bob), (200s, bob), (499s, cat)] {
    hear(edit switch, station, 1, at: now)
  }

  expect switch.locate(10, cat) is none
  expect handle(edit switch, 1, frame(broadcast, cat, "hi"), at: 500s).outcome == :flooded
  expect switch.locate(10, cat) == 1 and switch.locate(10, bob) is none
  expect switch.station_count_on(1) == 1
}

test "a trunk's networks share its limit, and flushing one makes room for another" {
  var switch = Switch(office)
  switch.set_station_limit(4, 2)
  hear(edit switch, sam, 4, vlan: 10)
  hear(edit switch, sam, 4, vlan: 20)
  expect switch.station_count_on(4) == 2
  hear(edit switch, gil, 4, vlan: 20)
  expect switch.locate(20, gil) is none
  switch.flush_port(4, 10)
  expect switch.station_count_on(4) == 1
  hear(edit switch, gil, 4, vlan: 20)
  expect switch.locate(20, gil) == 4 and switch.station_count_on(4) == 2
}

test "a limit below a port's count forgets nobody, and can be taken away or raised" {
  var switch = Switch(office)
  for station in [bob, cat, dan] { hear(edit switch, station, 1) }
  switch.set_station_limit(1, 1)
  for station in [bob, cat, dan] { expect switch.locate(10, station) == 1 }
  expect switch.station_count_on(1) == 3

  for now in [1s, 200s, 301s] {
    for station in [bob, cat] { hear(edit switch, station, 2, at: now) }
    hear(edit switch, dan, 1)
  }

  expect counts(switch) == [0, 1, 2, 0, 0, 0]
  hear(edit switch, eve, 1)
  expect switch.locate(10, eve) is none

  limit: StationLimit? = each(none, 2, Int.max_value())
  switch.set_station_limit(1, limit)
  hear(edit switch, eve, 1)
  expect switch.station_limit(1) == limit
  expect switch.locate(10, eve) == 1 and switch.station_count_on(1) == 2
}

test "a port that's down can be given a limit, and keeps it through other changes" {
  var switch = Switch(office)
  switch.take_down(1)
  switch.set_station_limit(1, 0)
  switch.set_membership(1, access(20))
  switch.bring_up(1)
  switch.flush()
  expect switch.station_limit(1) == 0
  flood = handle(edit switch, 1, frame(broadcast, bob, "hi"))
  expect flood.outcome == :flooded and flood.ports() == [3, 4, 5] and switch.station_count() == 0
}

test "a guest with a limit can't crowd the staff out of the table" {
  var switch = Switch(office)
  switch.set_station_limit(3, 8)
  for n in 0..2000 {
    expect handle(edit switch, 3, frame(broadcast, 0x06_00_00_00_00_00 + u64(n), "hi")).ports()
      == [4, 5]
  }

  expect switch.station_count() == 8
  for port in 0..office.size { expect not switch.is_suspended(port) }
  switch.advance_to(1s)
  flood = handle(edit switch, 0, frame(bob, ann, "hi"))
  expect flood.outcome == :flooded and flood.ports() == [1, 2, 4, 5]
  expect handle(edit switch, 1, frame(ann, bob, "hi")).outcome == :forwarded(0)
  expect handle(edit switch, 0, frame(bob, ann, "hi")).outcome == :forwarded(1)
}

test "a limit reserves no places in the table" {
  var switch = Switch(office, Settings { capacity: 1 })
  switch.set_station_limit(1, 1)
  hear(edit switch, ann, 0)
  hear(edit switch, bob, 1)
  expect counts(switch) == [1, 0, 0, 0, 0, 0]
}

test "two limited ports can't fill the table by passing addresses between them" {
  var switch = Switch(one_network)
  for port in [1, 2] { switch.set_station_limit(port, 1) }
  for n in 0..2000 {
    for port in [1, 2] { hear(edit switch, 0x06_00_00_00_00_00 + u64(n), port) }
  }

  expect switch.station_count() == 2 and counts(switch) == [0, 1, 1, 0]
  hear(edit switch, ann, 0)
  expect switch.locate(10, ann) == 0
}

test "a station that moves away keeps its room, until its home gives it up" {
  var switch = Switch(one_network)
  switch.set_station_limit(1, 1)
  hear(edit switch, bob, 1)
  hear(edit switch, bob, 2, at: 1s)
  hear(edit switch, cat, 1, at: 2s)
  expect switch.locate(10, cat) is none
  switch.flush_port(1)
  expect switch.locate(10, bob) == 2 and counts(switch) == [0, 0, 1, 0]
  hear(edit switch, cat, 1, at: 3s)
  expect switch.locate(10, cat) == 1
}

test "a suspended port still counts a station that's at home there and was last heard elsewhere" {
  var switch = Switch(one_network)
  hear(edit switch, bob, 1)
  hear(edit switch, bob, 2, at: 1s)
  take_turns(edit switch, ann, [0, 1], gap: 0s)
  expect switch.is_suspended(1) and counts(switch) == [1, 1, 1, 0]
}

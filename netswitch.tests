import codec
import ./tests/helpers {
  Handled, ann, bob, cat, counts, dan, dropped, eve, every_vlan, gil, handle, hear, office,
  one_network, sam, suspended_networks, take_turns, with_tag,
}

test "frames are built as 802.1Q lays them out" {
  expect codec.hex(frame(broadcast, ann, "hi")) == "ffffffffffff02000000000a88b56869"
  expect codec.hex(frame(broadcast, ann, "hi", vlan: 4094, ethertype: 0x0800))
    == "ffffffffffff02000000000a81000ffe08006869"
}

test "a frame that's built can be read" (
  to: Address,
  from: Address,
  payload: List<u8>,
  vlan: Vlan?,
) {
  bytes = frame(to, from, payload, vlan)
  parts = parse(bytes) else panic("it's a whole frame")
  expect parts.destination() == to and parts.source() == from and parts.payload() == payload
  expect parts.vlan_id() == vlan.map(id => u16(id))
}

data CableFull { port: Port }

test "a failure in send reaches the caller" {
  var switch = Switch(office)
  expect switch.receive(0, frame(bob, ann, "hi"), 0s, (port, _) => fail CableFull {
    port,
  }) fails CableFull { port: 1 }
}

test "a bouncing address gets the offending port suspended, in both directions" {
  var switch = Switch(office)
  take_turns(edit switch, ann, [0, 1], gap: 0s)
  expect switch.is_suspended(1) and not switch.is_suspended(0) and switch.locate(10, ann) == 0
  expect handle(edit switch, 1, frame(ann, bob, "hi")) == dropped(:suspended)
  expect handle(edit switch, 0, frame(broadcast, ann, "hi")).ports() == [2, 4, 5]
}

test "the stations on a suspended port are forgotten, and give up their places" {
  var switch = Switch(office, Settings { capacity: 2 })
  hear(edit switch, bob, 1)
  take_turns(edit switch, ann, [0, 1], gap: 0s)
  expect handle(edit switch, 2, frame(bob, cat, "hi")).ports() == [0, 4, 5]
  expect switch.locate(10, cat) == 2
}

test "a station's own port is still spared after a port that had its address is suspended" {
  var switch = Switch(office)

  // Ports 1 and 2 are in a loop, and echo what Bob sends. Port 1 is caught echoing Ann.
  hear(edit switch, bob, 0)
  hear(edit switch, bob, 1)
  take_turns(edit switch, ann, [0, 1], gap: 0s)
  for port in [2, 0, 2, 0, 2, 0, 2, 0] {
    _ = handle(edit switch, port, frame(broadcast, bob, "hi"))
  }

  expect not switch.is_suspended(0) and switch.is_suspended(2) and switch.locate(10, bob) == 0
}

test "a station that had strayed to a suspended port is flooded to, until it's heard or ages out" {
  var switch = Switch(office)
  hear(edit switch, bob, 2)
  hear(edit switch, bob, 1, at: 1s)
  take_turns(edit switch, ann, [0, 1], gap: 0s)
  expect handle(edit switch, 0, frame(bob, ann, "hi")).ports() == [2, 4, 5]
  switch.advance_to(61s)
  expect handle(edit switch, 0, frame(bob, ann, "hi")).ports() == [1, 2, 4, 5]

  var later = copy switch
  later.advance_to(301s)
  expect switch.station_count() == 2 and later.station_count() == 1

  port: Port = each(1, 2)
  hear(edit switch, bob, port)
  expect switch.locate(10, bob) == port
}

test "a suspension ends after suspension_time, however much the port sends" {
  var switch = Switch(office)
  take_turns(edit switch, ann, [0, 1], gap: 0s)
  expect handle(edit switch, 1, frame(ann, bob, "hi"), at: 1m - 1us).outcome == :dropped(:suspended)
  expect handle(edit switch, 1, frame(ann, bob, "hi"), at: 1m).outcome == :forwarded(0)
}

test "a port can be resumed early, and suspended again" {
  var switch = Switch(office)
  take_turns(edit switch, ann, [0, 1], gap: 0s)
  switch.resume(1)
  expect not switch.is_suspended(1)
  take_turns(edit switch, ann, [0, 1], gap: 0s)
}

// Ann is on port 0, in the staff's network 10, and ports 1 and 3 are in the guests' network 20. Sam
// (10) and Gil (20) are behind the trunk, port 2. An impostor on port 1 becomes Gil's home, so the
// trunk is the offender, at 304.006 s.
fn after_guests_trouble(native: Vlan? = none) -> Switch {
  var switch = Switch([access(10), access(20), trunk([10, 20], native), access(20)])
  expect handle(edit switch, 2, frame(broadcast, gil, "hi", vlan: 20)).ports() == [1, 3]
  for now in [2s, 200s, 302s] { hear(edit switch, gil, 1, at: now) }

  expect handle(edit switch, 2, frame(broadcast, sam, "hi", vlan: 10)).ports() == [0]
  take_turns(edit switch, gil, [2, 1], vlan: 20, at: 304s, count: 7)
  switch
}

test "a guest who gets a trunk suspended doesn't cut off the staff" {
  var switch = after_guests_trouble()
  expect switch.is_suspended(2) and switch.is_suspended(2, 20)
  expect not switch.is_suspended(2, 10) and not switch.is_suspended(2, 30)
  expect switch.locate(10, sam) == 2
  switch.advance_to(305s)
  expect handle(edit switch, 0, frame(sam, ann, "hi"))
    == Handled { outcome: :forwarded(2), sent: [(2, frame(sam, ann, "hi", vlan: 10))] }
  expect handle(edit switch, 2, frame(ann, sam, "hi", vlan: 10))
    == Handled { outcome: :forwarded(0), sent: [(0, frame(ann, sam, "hi"))] }
}

test "a trunk carries nothing in or out in the network where it's suspended" {
  var switch = after_guests_trouble()
  switch.advance_to(305s)
  expect handle(edit switch, 1, frame(broadcast, cat, "hi")).ports() == [3]
  expect handle(edit switch, 0, frame(broadcast, ann, "hi")).ports() == [2]
  expect handle(edit switch, 2, frame(broadcast, bob, "hi", vlan: 20)) == dropped(:suspended)
  expect handle(edit switch, 2, frame(broadcast, bob, "hi", vlan: 30)) == dropped(:wrong_vlan)
  expect handle(edit switch, 2, frame(broadcast, bob, "hi")[..13]) == dropped(:too_short)
}

test "a suspension in a trunk's native network covers its frames, tagged or not" {
  var switch = after_guests_trouble(native: 20)
  switch.advance_to(305s)
  for bytes in [frame(broadcast, ann, "hi"), with_tag(0), with_tag(20)] {
    expect handle(edit switch, 2, bytes) == dropped(:suspended)
  }

  expect handle(edit switch, 2, with_tag(10))
    == Handled { outcome: :flooded, sent: [(0, frame(broadcast, ann, "hi"))] }
}

test "a suspension leaves the homes and moves of another network's stations alone" {
  var switch = Switch([trunk([10, 20]), trunk([10, 20])])

  // In network 10, Sam is at home on port 1, and Bob has moved there from port 0. Ann has strayed
  // there three times.
  hear(edit switch, bob, 0, vlan: 10)
  hear(edit switch, bob, 1, vlan: 10, at: 1s)
  hear(edit switch, sam, 1, vlan: 10)
  for port in [0, 1, 0, 1, 0, 1] { hear(edit switch, ann, port, vlan: 10) }

  take_turns(edit switch, ann, [0, 1], vlan: 20, at: 1s)
  expect switch.locate(10, sam) == 1 and switch.locate(10, bob) == 1
  take_turns(edit switch, ann, [0, 1], vlan: 10, at: 1008ms, count: 2)
}

// The staff then have trouble of their own, which gets the trunk suspended at 310.007 s.
fn after_trouble_in_both() -> Switch {
  var switch = after_guests_trouble()
  take_turns(edit switch, ann, [0, 2], vlan: 10, at: 310s)
  switch
}

test "each of a port's suspensions lasts from its own start" {
  var switch = after_trouble_in_both()
  switch.advance_to(364_005ms)
  expect suspended_networks(switch, 2) == [10, 20]
  for now in [364_006ms, 370_006ms] {
    switch.advance_to(now)
    expect suspended_networks(switch, 2) == [10]
  }

  switch.advance_to(370_007ms)
  expect suspended_networks(switch, 2) == []
}

test "resuming a port in one network leaves its other suspensions" {
  var switch = after_trouble_in_both()
  switch.resume(2, 30)
  expect suspended_networks(switch, 2) == [10, 20]
  switch.resume(2, 20)
  expect suspended_networks(switch, 2) == [10]
  switch.advance_to(311s)
  expect handle(edit switch, 1, frame(broadcast, cat, "hi")).ports() == [2, 3]
}

test "resuming a port's latest suspension leaves the earlier one its own time" {
  var switch = after_trouble_in_both()
  switch.resume(2, 10)
  expect suspended_networks(switch, 2) == [20]
  switch.advance_to(364_006ms)
  expect suspended_networks(switch, 2) == []
}

test "resuming a port with no network ends all of its suspensions" {
  var switch = after_trouble_in_both()
  switch.resume(2)
  expect suspended_networks(switch, 2) == []
}

test "a port can be suspended in all 4,094 networks at once" {
  var switch = Switch([trunk(every_vlan), trunk(every_vlan)], Settings { capacity: 4094 })
  for vlan in every_vlan { take_turns(edit switch, ann, [0, 1], vlan, gap: 0s) }
  expect suspended_networks(switch, 1) == every_vlan and suspended_networks(switch, 0) == []
}

test "one address in two networks isn't bouncing" {
  var switch = Switch(office)
  for _ in 0..20 {
    hear(edit switch, ann, 0)
    hear(edit switch, ann, 3)
  }
}

test "the default settings are those that README.md gives" {
  expect Settings {}
    == Settings { capacity: 1024, max_age: 5m, max_moves: 5, settle_time: 1s, suspension_time: 1m }
}

// Ann is on port 0, and Sam (10) and Gil (20) are behind the trunk.
fn with_three_stations(settings: Settings = Settings {}) -> Switch {
  var switch = Switch(office, settings)
  hear(edit switch, ann, 0)
  hear(edit switch, sam, 4, vlan: 10)
  hear(edit switch, gil, 4, vlan: 20)
  switch
}

// Which of those three the table holds. It mustn't hold anyone else.
fn Switch.remaining(self) -> List<Address> {
  var known = List<Address>()
  if @locate(10, ann) == 0 { known.push(ann) }
  if @locate(10, sam) == 4 { known.push(sam) }
  if @locate(20, gil) == 4 { known.push(gil) }
  expect @station_count() == known.size
  known
}

test "flushing a network leaves the other networks' stations" {
  var switch = with_three_stations()
  switch.flush(30)
  expect switch.remaining() == [ann, sam, gil]
  switch.flush(10)
  expect switch.remaining() == [gil]
}

test "flushing the whole table leaves nobody, and frees their places at once" {
  var switch = with_three_stations(Settings { capacity: each(3, 1024) })
  switch.flush()
  expect switch.remaining() == []
  hear(edit switch, bob, 1)
  expect switch.locate(10, bob) == 1
}

test "a flush forgets a station whose location is unknown, and ends no suspension" {
  var switch = Switch(office)
  hear(edit switch, bob, 2)
  hear(edit switch, bob, 1, at: 1s)
  take_turns(edit switch, ann, [0, 1], gap: 0s)
  expect switch.locate(10, bob) is none and switch.station_count() == 2
  if each(true, false) { switch.flush() } else { switch.flush(10) }
  expect switch.station_count() == 0 and switch.is_suspended(1)
}

test "flushing a port forgets its stations, in one network or in all" {
  var switch = with_three_stations()
  if each(true, false) {
    switch.flush_port(4, 20)
    expect switch.remaining() == [ann, sam]
  }

  switch.flush_port(4)
  expect switch.remaining() == [ann]
}

test "flushing a port in a network that it doesn't carry does nothing" {
  var switch = with_three_stations()
  switch.flush_port(0, 20)
  expect switch.remaining() == [ann, sam, gil]
}

test "flushing a port doesn't end its suspension" {
  var switch = Switch(office)
  take_turns(edit switch, ann, [0, 1], gap: 0s)
  if each(true, false) { switch.flush_port(1) } else { switch.flush_port(1, 10) }
  expect switch.is_suspended(1) and switch.locate(10, ann) == 0
}

test "after max_age on a new port, a station is that port's to give up, and not the old one's" {
  var switch = Switch(office)
  hear(edit switch, bob, 1)
  for now in [0s, 1m, 5m] { hear(edit switch, bob, 2, at: now) }

  if each(true, false) { switch.flush_port(1) }
  expect switch.locate(10, bob) == 2
  switch.flush_port(2)
  expect switch.station_count() == 0
}

test "a port that's down carries nothing and learns nothing, until it's brought up" {
  var switch = Switch(office)
  hear(edit switch, bob, 1)
  expect not switch.is_down(1)
  times = each(1, 2)
  for _ in 0..times { switch.take_down(1) }
  expect switch.station_count() == 0

  switch.advance_to(1s)
  flood = handle(edit switch, 0, frame(bob, ann, "hi"))
  expect flood.outcome == :flooded and flood.ports() == [2, 4, 5]
  expect handle(edit switch, 1, frame(ann, bob, "hi")) == dropped(:down)
  expect handle(edit switch, 1, frame(ann, bob, "hi", vlan: 20)) == dropped(:wrong_vlan)
  expect handle(edit switch, 1, frame(ann, bob, "hi")[..13]) == dropped(:too_short)
  expect switch.locate(10, bob) is none and not switch.is_suspended(1)

  switch.advance_to(600s)
  switch.resume(1)
  expect switch.is_down(1)
  for _ in 0..times { switch.bring_up(1) }
  expect not switch.is_down(1)
  expect handle(edit switch, 0, frame(bob, ann, "hi")).ports() == [1, 2, 4, 5]
}

// Bob is at home on port 1, and was last heard on port 2.
fn after_bob_strays() -> Switch {
  var switch = Switch(office)
  hear(edit switch, bob, 1)
  hear(edit switch, bob, 2, at: 1s)
  switch
}

test "a station that strayed to a port that goes down keeps its place until its home does too" {
  var switch = after_bob_strays()
  switch.take_down(2)
  expect switch.locate(10, bob) is none and switch.station_count() == 1
  switch.take_down(1)
  expect switch.station_count() == 0
}

test "a station whose home goes down is at home where it is, and keeps its count of moves" {
  var switch = after_bob_strays()
  switch.take_down(1)
  switch.bring_up(1)
  expect switch.locate(10, bob) == 2
  take_turns(edit switch, bob, [1, 2], vlan: 10, at: 1001ms, count: 5)
  expect switch.is_suspended(1) and not switch.is_suspended(2)
}

// The trunk was suspended in network 10 at 0.007 s, and it's now 30 s.
fn with_suspended_trunk() -> Switch {
  var switch = Switch(office)
  take_turns(edit switch, ann, [0, 4], vlan: 10, at: 0s)
  switch.advance_to(30s)
  switch
}

test "a suspension runs on while its port is down, and down comes first" {
  var switch = with_suspended_trunk()
  switch.take_down(4)
  expect suspended_networks(switch, 4) == [10]
  expect handle(edit switch, 4, with_tag(10)) == dropped(:down)
  switch.advance_to(60_007ms)
  expect suspended_networks(switch, 4) == [] and switch.is_down(4)
}

test "a port can move to another network, and stays down if it was" {
  var switch = Switch(office)
  hear(edit switch, bob, 1)
  switch.set_membership(1, access(20))
  switch.advance_to(1s)
  flood = handle(edit switch, 0, frame(bob, ann, "hi"))
  expect flood.outcome == :flooded and flood.ports() == [2, 4, 5]
  reply = handle(edit switch, 1, frame(ann, bob, "hi"))
  expect reply.outcome == :flooded
  expect reply.sent == [
    (3, frame(ann, bob, "hi")),
    (4, frame(ann, bob, "hi", vlan: 20)),
    (5, frame(ann, bob, "hi")),
  ]

  switch.take_down(2)
  switch.set_membership(2, access(20))
  expect handle(edit switch, 3, frame(broadcast, cat, "hi")).ports() == [1, 4, 5]
  switch.bring_up(2)
  expect handle(edit switch, 3, frame(broadcast, cat, "hi")).ports() == [1, 2, 4, 5]
}

test "a trunk can lose one network, untag another and gain one that's new to the switch" {
  var switch = Switch(office[..5])  // Without port 5, network 20 is left with no ports.
  hear(edit switch, sam, 4, vlan: 10)
  hear(edit switch, gil, 4, vlan: 20)
  switch.set_membership(4, trunk([4094], native: 10))
  switch.set_membership(3, access(4094))
  expect switch.carries(4, 10) and switch.carries(4, 4094) and not switch.carries(4, 20)
  expect switch.untagged_on(4) == 10 and switch.remaining() == [sam]

  switch.advance_to(1s)
  expect handle(edit switch, 0, frame(sam, ann, "hi"))
    == Handled { outcome: :forwarded(4), sent: [(4, frame(sam, ann, "hi"))] }
  expect handle(edit switch, 4, frame(broadcast, gil, "hi", vlan: 20)) == dropped(:wrong_vlan)
  expect handle(edit switch, 3, frame(broadcast, cat, "hi")).sent
    == [(4, frame(broadcast, cat, "hi", vlan: 4094))]
}

test "re-plugging, flushing and untagging don't end a suspension" {
  var switch = with_suspended_trunk()
  switch.take_down(4)
  switch.bring_up(4)
  switch.flush()
  switch.set_membership(4, access(10))
  switch.advance_to(60_006ms)
  expect suspended_networks(switch, 4) == [10]
  switch.advance_to(60_007ms)
  expect suspended_networks(switch, 4) == []
}

test "a port that regains a network has no suspension there, and can get a new one" {
  var switch = with_suspended_trunk()
  for membership in [access(20), trunk([10, 20])] {
    switch.set_membership(4, membership)
    expect suspended_networks(switch, 4) == []
  }

  expect handle(edit switch, 0, frame(broadcast, ann, "hi")).ports() == [1, 2, 4, 5]
  take_turns(edit switch, ann, [0, 4], vlan: 10, at: 30s)
  expect suspended_networks(switch, 4) == [10]
}

test "losing the network of a port's latest suspension leaves the earlier one its own time" {
  var switch = after_trouble_in_both()
  switch.set_membership(2, trunk([30, 20, 1, 20]))
  expect suspended_networks(switch, 2) == [20]
  switch.advance_to(364_006ms)
  expect suspended_networks(switch, 2) == []
}

test "a port's count covers all of its networks, and follows moves, flushes and ageing" {
  var switch = with_three_stations()
  expect counts(switch) == [1, 0, 0, 0, 2, 0]
  hear(edit switch, sam, 0, at: 1s)
  expect counts(switch) == [2, 0, 0, 0, 2, 0]
  switch.flush(20)
  expect counts(switch) == [2, 0, 0, 0, 1, 0]
  switch.advance_to(301s)
  expect counts(switch) == [0, 0, 0, 0, 0, 0]
}

test "a station whose location is unknown counts for its home alone" {
  var switch = after_bob_strays()
  switch.take_down(2)
  expect switch.station_count() == 1 and counts(switch) == [0, 1, 0, 0, 0, 0]
  hear(edit switch, bob, 1)
  expect counts(switch) == [0, 1, 0, 0, 0, 0]
}

test "a port at its limit passes on a new sender's frames, but doesn't learn it" {
  var switch = Switch(office)
  expect switch.station_limit(1) is none and switch.station_count_on(1) == 0
  switch.set_station_limit(1, 2)
  for station in [bob, cat, dan] {
    handled = handle(edit switch, 1, frame(broadcast, station, "hi"))
    expect handled.outcome == :flooded and handled.ports() == [0, 2, 4, 5]
  }

  expect switch.station_count_on(1) == 2 and switch.station_count() == 2
  switch.advance_to(1s)
  expect handle(edit switch, 0, frame(bob, ann, "hi")).outcome == :forwarded(1)
  flood = handle(edit switch, 0, frame(dan, ann, "hi"))
  expect flood.outcome == :flooded and flood.ports() == [1, 2, 4, 5]
  expect handle(edit switch, 1, frame(ann, dan, "hi")).outcome == :forwarded(0)
  expect switch.locate(10, dan) is none
}

test "a port at its limit still hears its own stations, and has room as soon as one ages out" {
  var switch = Switch(office)
  switch.set_station_limit(1, 1)
  for (now, station) in [(0s, bob), (200s, bob), (499s, cat)] {
    hear(edit switch, station, 1, at: now)
  }

  expect switch.locate(10, cat) is none
  expect handle(edit switch, 1, frame(broadcast, cat, "hi"), at: 500s).outcome == :flooded
  expect switch.locate(10, cat) == 1 and switch.locate(10, bob) is none
  expect switch.station_count_on(1) == 1
}

test "a trunk's networks share its limit, and flushing one makes room for another" {
  var switch = Switch(office)
  switch.set_station_limit(4, 2)
  hear(edit switch, sam, 4, vlan: 10)
  hear(edit switch, sam, 4, vlan: 20)
  expect switch.station_count_on(4) == 2
  hear(edit switch, gil, 4, vlan: 20)
  expect switch.locate(20, gil) is none
  switch.flush_port(4, 10)
  expect switch.station_count_on(4) == 1
  hear(edit switch, gil, 4, vlan: 20)
  expect switch.locate(20, gil) == 4 and switch.station_count_on(4) == 2
}

test "a limit below a port's count forgets nobody, and can be taken away or raised" {
  var switch = Switch(office)
  for station in [bob, cat, dan] { hear(edit switch, station, 1) }
  switch.set_station_limit(1, 1)
  for station in [bob, cat, dan] { expect switch.locate(10, station) == 1 }
  expect switch.station_count_on(1) == 3

  for now in [1s, 200s, 301s] {
    for station in [bob, cat] { hear(edit switch, station, 2, at: now) }
    hear(edit switch, dan, 1)
  }

  expect counts(switch) == [0, 1, 2, 0, 0, 0]
  hear(edit switch, eve, 1)
  expect switch.locate(10, eve) is none

  limit: StationLimit? = each(none, 2, Int.max_value())
  switch.set_station_limit(1, limit)
  hear(edit switch, eve, 1)
  expect switch.station_limit(1) == limit
  expect switch.locate(10, eve) == 1 and switch.station_count_on(1) == 2
}

test "a port that's down can be given a limit, and keeps it through other changes" {
  var switch = Switch(office)
  switch.take_down(1)
  switch.set_station_limit(1, 0)
  switch.set_membership(1, access(20))
  switch.bring_up(1)
  switch.flush()
  expect switch.station_limit(1) == 0
  flood = handle(edit switch, 1, frame(broadcast, bob, "hi"))
  expect flood.outcome == :flooded and flood.ports() == [3, 4, 5] and switch.station_count() == 0
}

test "an impostor's port is suspended whether or not it's at its limit, and keeps that limit" {
  var switch = Switch(office)
  limit = each(5, 1, 0)
  switch.set_station_limit(1, limit)
  hear(edit switch, bob, 1)
  take_turns(edit switch, ann, [0, 1], vlan: 10, at: 1s)
  expect switch.is_suspended(1) and not switch.is_suspended(0)
  expect counts(switch) == [1, 0, 0, 0, 0, 0] and switch.station_limit(1) == limit
}

test "a guest with a limit can't crowd the staff out of the table" {
  var switch = Switch(office)
  switch.set_station_limit(3, 8)
  for n in 0..2000 {
    expect handle(edit switch, 3, frame(broadcast, 0x06_00_00_00_00_00 + u64(n), "hi")).ports()
      == [4, 5]
  }

  expect switch.station_count() == 8
  for port in 0..office.size { expect not switch.is_suspended(port) }
  switch.advance_to(1s)
  flood = handle(edit switch, 0, frame(bob, ann, "hi"))
  expect flood.outcome == :flooded and flood.ports() == [1, 2, 4, 5]
  expect handle(edit switch, 1, frame(ann, bob, "hi")).outcome == :forwarded(0)
  expect handle(edit switch, 0, frame(bob, ann, "hi")).outcome == :forwarded(1)
}

test "a limit reserves no places in the table" {
  var switch = Switch(office, Settings { capacity: 1 })
  switch.set_station_limit(1, 1)
  hear(edit switch, ann, 0)
  hear(edit switch, bob, 1)
  expect counts(switch) == [1, 0, 0, 0, 0, 0]
}

// Ann has moved from port 0 to port 1, whose only place Bob had taken.
fn after_ann_moves_to_a_full_port() -> Switch {
  var switch = Switch(office)
  switch.set_station_limit(1, 1)
  hear(edit switch, bob, 1)
  hear(edit switch, ann, 0)
  hear(edit switch, ann, 1, at: 1s)
  switch
}

test "frames for a station that moves to a port at its limit are flooded, and so reach it" {
  var switch = after_ann_moves_to_a_full_port()
  expect switch.locate(10, ann) is none
  expect counts(switch) == [1, 1, 0, 0, 0, 0] and switch.station_count() == 2
  expect handle(edit switch, 2, frame(ann, cat, "hi")).ports() == [0, 1, 4, 5]
}

test "a busy station on a port at its limit isn't bouncing, and is learned once there's room" {
  var switch = after_ann_moves_to_a_full_port()
  for _ in 0..20 { hear(edit switch, ann, 1) }
  hear(edit switch, ann, 1, at: 200s)

  // Bob ages out.
  switch.advance_to(5m)
  expect switch.locate(10, ann) is none
  hear(edit switch, ann, 1)
  expect switch.locate(10, ann) == 1 and counts(switch) == [1, 1, 0, 0, 0, 0]
}

test "a station that wasn't learned keeps its place until it's silent or its home gives it up" {
  var switch = after_ann_moves_to_a_full_port()
  hear(edit switch, ann, 1, at: 1m)
  switch.advance_to(5m)
  if each(true, false) { switch.take_down(1) }
  expect switch.station_count() == 1
  if each(true, false) { switch.advance_to(6m) } else { switch.take_down(0) }
  expect switch.station_count() == 0 and counts(switch) == [0, 0, 0, 0, 0, 0]
}

test "a station's frame to itself goes nowhere, even from a port that doesn't learn it" {
  var switch = Switch(office)
  switch.set_station_limit(1, 0)
  hear(edit switch, ann, 0)
  switch.advance_to(each(0s, 1s))
  for _ in 0..2 {
    expect handle(edit switch, 1, frame(ann, ann, "hi")) == dropped(:same_port)
  }

  // A sender that isn't in the table is unknown, just as when the table is full.
  expect handle(edit switch, 1, frame(bob, bob, "hi")).ports() == [0, 2, 4, 5]
}

// Bob is on port 1 at 0 s, and then talks on port 2 every second.
fn after_bob_is_replugged(last_second: Int) -> Switch {
  var switch = Switch(one_network)
  hear(edit switch, bob, 1)
  for second in 1..=last_second { hear(edit switch, bob, 2, at: second * 1s) }
  switch
}

test "a re-plugged station keeps its old home for the maximum age" {
  var switch = after_bob_is_replugged(last_second: 300)
  expect counts(switch) == [0, 1, 1, 0]
  take_turns(edit switch, bob, [1, 2], vlan: 10, at: 300_100ms, count: 6)
  expect switch.is_suspended(2) and not switch.is_suspended(1)
}

test "a re-plugged station's new port is its home after the maximum age" {
  var switch = after_bob_is_replugged(last_second: 301)
  expect counts(switch) == [0, 0, 1, 0]
  take_turns(edit switch, bob, [1, 2], vlan: 10, at: 301_100ms, count: 7)
  expect switch.is_suspended(1) and not switch.is_suspended(2)
}

test "a station that moves after a settle time of silence is located at once" {
  var switch = Switch(one_network)
  hear(edit switch, bob, 1)
  for now in [1s, 1001ms] {
    hear(edit switch, bob, 2, at: now)
    expect switch.locate(10, bob) == 2 and counts(switch) == [0, 1, 1, 0]
  }

  hear(edit switch, bob, 1, at: 1002ms)
  expect switch.locate(10, bob) == 1 and counts(switch) == [0, 1, 0, 0]
}

test "a station that moves in a hurry is unknown until a frame a settle time after it came" {
  var switch = Switch(one_network)
  for now in [0s, 10s] { hear(edit switch, bob, 1, at: now) }
  for now in [10_999ms, 11_998ms] {
    hear(edit switch, bob, 2, at: now)
    expect switch.locate(10, bob) is none and counts(switch) == [0, 1, 0, 0]
  }

  hear(edit switch, bob, 2, at: 11_999ms)
  expect switch.locate(10, bob) == 2 and counts(switch) == [0, 1, 1, 0]
}

test "a station that moves in a hurry and sends to itself isn't flooded to" {
  var switch = Switch(one_network)
  hear(edit switch, bob, 1)
  expect handle(edit switch, 2, frame(bob, bob, "hi")) == dropped(:same_port)
}

test "a station whose location is unknown after a hurried move is forgotten with its home" {
  var switch = Switch(one_network)
  for port in [1, 2] { hear(edit switch, bob, port) }
  switch.take_down(1)
  expect switch.station_count() == 0
  hear(edit switch, bob, 2)
  expect switch.locate(10, bob) == 2
}

test "two limited ports can't fill the table by passing addresses between them" {
  var switch = Switch(one_network)
  for port in [1, 2] { switch.set_station_limit(port, 1) }
  for n in 0..2000 {
    for port in [1, 2] { hear(edit switch, 0x06_00_00_00_00_00 + u64(n), port) }
  }

  expect switch.station_count() == 2 and counts(switch) == [0, 1, 1, 0]
  hear(edit switch, ann, 0)
  expect switch.locate(10, ann) == 0
}

test "a station that moves away keeps its room, until its home gives it up" {
  var switch = Switch(one_network)
  switch.set_station_limit(1, 1)
  hear(edit switch, bob, 1)
  hear(edit switch, bob, 2, at: 1s)
  hear(edit switch, cat, 1, at: 2s)
  expect switch.locate(10, cat) is none
  switch.flush_port(1)
  expect switch.locate(10, bob) == 2 and counts(switch) == [0, 0, 1, 0]
  hear(edit switch, cat, 1, at: 3s)
  expect switch.locate(10, cat) == 1
}

test "a suspended port still counts a station that's at home there and was last heard elsewhere" {
  var switch = Switch(one_network)
  hear(edit switch, bob, 1)
  hear(edit switch, bob, 2, at: 1s)
  take_turns(edit switch, ann, [0, 1], gap: 0s)
  expect switch.is_suspended(1) and counts(switch) == [1, 1, 1, 0]
}

test "a forged frame doesn't keep a station off its home, even if that's over its limit" {
  var switch = Switch(one_network)
  for station in [bob, cat, dan] { hear(edit switch, station, 1) }
  switch.set_station_limit(1, 1)
  switch.set_station_limit(2, 0)
  hear(edit switch, bob, 2, at: 1s)
  expect switch.locate(10, bob) is none and counts(switch) == [0, 3, 0, 0]
  hear(edit switch, bob, 1, at: 2s)
  expect switch.locate(10, bob) == 1 and counts(switch) == [0, 3, 0, 0]
  expect handle(edit switch, 0, frame(bob, ann, "hi")).outcome == :forwarded(1)
}

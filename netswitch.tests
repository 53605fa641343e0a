import codec

const ann: Address = 0x02_00_00_00_00_0a
const bob: Address = 0x02_00_00_00_00_0b
const cat: Address = 0x02_00_00_00_00_0c
const sam: Address = 0x02_00_00_00_00_0d
const gil: Address = 0x02_00_00_00_00_0e
const dan: Address = 0x02_00_00_00_00_0f
const eve: Address = 0x02_00_00_00_00_10

data Handled { outcome: Outcome, sent: List<(Port, List<u8>)> = [] }

fn Switch.handle(edit self, port: Port, bytes: [u8]) -> Handled {
  var sent = List<(Port, List<u8>)>()
  outcome = @receive(port, bytes, @now, (exit, outgoing) => sent.push((exit, outgoing.bytes())))
  Handled { outcome, sent }
}

fn Handled.ports(self) -> List<Port> { @sent.map(((port, _)) => port) }

fn dropped(reason: Reason) -> Handled { Handled { outcome: :dropped(reason) } }

// Ports 0 to 2 are in network 10, port 3 is in network 20, and ports 4 and 5 carry both.
fn office(settings: Settings = Settings {}) -> Switch {
  ports = [access(10), access(10), access(10), access(20), trunk([10, 20]), trunk([10], native: 20)]
  Switch(ports, settings)
}

// Has a station broadcast a frame, which shows the switch where it is.
fn Switch.hear(edit self, station: Address, port: Port) {
  expect @handle(port, frame(broadcast, station, "hi")).outcome == :flooded
}

fn Switch.hear_at(edit self, station: Address, port: Port, now: Duration) {
  @advance_to(now)
  @hear(station, port)
}

// A broadcast from Ann, with any 16 bits as its tag.
fn with_tag(tag: u16) -> List<u8> {
  frame(broadcast, ann, concat([tag.be_bytes(), u16(0x88b5).be_bytes(), "hi"]), ethertype: 0x8100)
}

test "frames are built as 802.1Q lays them out" {
  expect codec.hex(frame(broadcast, ann, "hi")) == "ffffffffffff02000000000a88b56869"
  expect codec.hex(frame(broadcast, ann, "hi", vlan: 4094, ethertype: 0x0800))
    == "ffffffffffff02000000000a81000ffe08006869"
}

test "a frame that's built can be read" (
  to: Address,
  from: Address,
  payload: List<u8>,
  vlan: Vlan?,
) {
  bytes = frame(to, from, payload, vlan)
  parts = parse(bytes) else panic("it's a whole frame")
  expect parts.destination() == to and parts.source() == from and parts.payload() == payload
  expect parts.vlan_id() == vlan.map(id => u16(id))
}

test "a flood reaches the other ports of its network, and is tagged on trunks" {
  var switch = office()
  plain = frame(bob, ann, "hi")
  tagged = frame(bob, ann, "hi", vlan: 10)
  expect switch.handle(1, plain)
    == Handled { outcome: :flooded, sent: [(0, plain), (2, plain), (4, tagged), (5, tagged)] }
}

test "a tag is stripped for an access port, and for a trunk's native network" {
  var switch = office()
  plain = frame(bob, ann, "hi")
  expect switch.handle(4, frame(bob, ann, "hi", vlan: 20)).sent == [(3, plain), (5, plain)]
}

test "an untagged frame on a trunk belongs to its native network, or to none" {
  var switch = office()
  expect switch.handle(5, frame(bob, ann, "hi")).ports() == [3, 4]
  expect switch.handle(4, frame(bob, ann, "hi")) == dropped(:wrong_vlan)
}

test "a station can't tag its way into another network" {
  var switch = office()
  expect switch.handle(0, with_tag(each(20, 30, 4095))) == dropped(:wrong_vlan)
  expect switch.handle(0, with_tag(10)).ports() == [1, 2, 4, 5]
}

test "a second tag can't carry a frame into another network on the next switch" {
  var switch = office()

  // Port 5 would strip the tag for 20, and the next switch would then read the one for 10.
  hidden = concat([u16(10).be_bytes(), u16(0x88b5).be_bytes(), "hi"])
  expect switch.handle(3, frame(bob, ann, hidden, vlan: 20, ethertype: 0x8100))
    == dropped(:nested_tag)
}

test "a frame keeps its priority wherever it has a tag" {
  var switch = office()
  expect switch.handle(3, with_tag(0xb000)).sent
    == [(4, with_tag(0xb000 + 20)), (5, frame(broadcast, ann, "hi"))]
}

test "a malformed frame is dropped" {
  var switch = office()
  expect switch.handle(0, frame(bob, ann, "")[..13]) == dropped(:too_short)
  expect switch.handle(0, frame(bob, each(broadcast, 0x01_00_5e_00_00_01), "hi"))
    == dropped(:group_source)
}

data CableFull { port: Port }

test "a failure in send reaches the caller" {
  var switch = office()
  expect switch.receive(0, frame(bob, ann, "hi"), 0s, (port, _) => fail CableFull {
    port,
  }) fails CableFull { port: 1 }
}

test "a frame for a known station leaves by its port alone" {
  var switch = office()
  switch.hear(bob, 2)
  expect switch.handle(0, frame(bob, ann, "hi"))
    == Handled { outcome: :forwarded(2), sent: [(2, frame(bob, ann, "hi"))] }
  expect switch.handle(4, frame(ann, cat, "hi", vlan: 10)).sent == [(0, frame(ann, cat, "hi"))]
  expect switch.handle(0, frame(cat, ann, "hi")).sent == [(4, frame(cat, ann, "hi", vlan: 10))]
}

test "a frame for a station on its own port goes nowhere" {
  var switch = office()
  switch.hear(bob, 0)
  expect switch.handle(0, frame(each(ann, bob), ann, "hi")) == dropped(:same_port)
}

test "each network learns on its own" {
  var switch = office()
  switch.hear(bob, 3)
  expect switch.handle(0, frame(bob, ann, "hi")).ports() == [1, 2, 4, 5]
  switch.hear(bob, 1)
  expect switch.locate(10, bob) == 1 and switch.locate(20, bob) == 3
}

test "a frame that's refused teaches nothing" {
  var switch = office()
  _ = switch.handle(0, each(frame(bob, ann, "hi", vlan: 20), frame(bob, broadcast, "hi")))
  expect switch.station_count() == 0
}

test "a full table floods for new stations, and still follows the ones that it has" {
  var switch = office(Settings { capacity: 1 })
  switch.hear(ann, 0)
  switch.hear(bob, 1)
  switch.advance_to(1s)
  expect switch.handle(2, frame(bob, ann, "hi")).ports() == [0, 1, 4, 5]
  expect switch.handle(1, frame(ann, bob, "hi")).ports() == [2]
  expect switch.station_count() == 1
}

test "the lowest and highest addresses, networks and ports work" {
  ports = List.filled(segments.max_ports, trunk([1, 4094]))
  var switch = Switch(ports)
  highest: Address = 0xfe_ff_ff_ff_ff_ff
  vlan: Vlan = each(1, 4094)
  expect switch.handle(65_535, frame(0, highest, "", vlan)).sent.size == 65_535
  expect switch.handle(0, frame(highest, 0, "", vlan)).outcome == :forwarded(65_535)
  expect switch.locate(vlan, 0) == 0
}

test "a station is forgotten as soon as it has been silent for max_age" {
  var switch = office()
  switch.hear(bob, 1)
  expect switch.receive(0, frame(bob, ann, "hi"), 5m - 1us, (_, _) => {}) == :forwarded(1)
  expect switch.receive(0, frame(bob, ann, "hi"), 5m, (_, _) => {}) == :flooded
  expect switch.station_count() == 1
}

test "a station that keeps talking is kept, and the silent one behind it isn't" {
  var switch = office()
  switch.hear(ann, 0)
  switch.advance_to(1m)
  switch.hear(bob, 1)
  switch.advance_to(4m)
  switch.hear(ann, 0)
  switch.advance_to(6m)
  expect switch.locate(10, ann) == 0 and switch.locate(10, bob) is none
  switch.advance_to(9m)
  expect switch.station_count() == 0
}

test "a silent station gives up its place in a full table" {
  var switch = office(Settings { capacity: 1 })
  switch.hear(ann, 0)
  switch.advance_to(5m)
  switch.hear(bob, 1)
  expect switch.locate(10, bob) == 1
}

const end_of_time = (1 << 60) * 1us

test "ageing is exact at the end of time" {
  var switch = office(Settings { max_age: end_of_time })
  switch.hear(ann, 0)
  switch.advance_to(1us)
  switch.hear(bob, 1)
  switch.advance_to(end_of_time)
  expect switch.locate(10, ann) is none and switch.locate(10, bob) == 1
}

// Port 1 claims Ann's address while she's on port 0, until the switch has had enough.
fn Switch.bounce_ann(edit self) {
  for port in [0, 1, 0, 1, 0, 1, 0] { @hear(ann, port) }
  expect @handle(1, frame(broadcast, ann, "hi")) == Handled { outcome: :bounced }
}

// Broadcasts with one address come 1 ms apart, by turns on two ports. Only the last one bounces.
fn Switch.take_turns(
  edit self,
  station: Address,
  vlan: Vlan,
  ports: [Port; 2],
  from: Duration,
  count: Int,
) {
  for turn in 0..count {
    @advance_to(from + turn * 1ms)
    outcome = @handle(ports[turn % 2], frame(broadcast, station, "hi", vlan)).outcome
    expect outcome == if turn == count - 1 { :bounced } else { :flooded }
  }
}

test "a bouncing address gets the offending port suspended, in both directions" {
  var switch = office()
  switch.bounce_ann()
  expect switch.is_suspended(1) and not switch.is_suspended(0) and switch.locate(10, ann) == 0
  expect switch.handle(1, frame(ann, bob, "hi")) == dropped(:suspended)
  expect switch.handle(0, frame(broadcast, ann, "hi")).ports() == [2, 4, 5]
}

test "a frame's own faults come first, in order, whether or not its port is suspended" {
  var switch = office()
  switch.bounce_ann()
  port: Port = each(1, 2)

  // Each frame has the later ones' faults too.
  worst = frame(ann, broadcast, "hi", vlan: 20, ethertype: 0x8100)
  expect switch.handle(port, worst[..17]) == dropped(:too_short)
  expect switch.handle(port, worst) == dropped(:group_source)
  expect switch.handle(port, frame(ann, bob, "hi", vlan: 20, ethertype: 0x8100))
    == dropped(:nested_tag)
  expect switch.handle(port, frame(ann, bob, "hi", vlan: 20)) == dropped(:wrong_vlan)
}

test "a suspended access port drops a whole frame as suspended, and a short one as too short" {
  var switch = Switch([access(10), access(10)])
  switch.take_turns(ann, 10, [0, 1], from: 0s, count: 8)
  switch.advance_to(1s)
  expect switch.handle(1, frame(ann, bob, "hi")) == dropped(:suspended)
  expect switch.handle(1, frame(ann, bob, "hi")[..13]) == dropped(:too_short)
}

test "the stations on a suspended port are forgotten, and give up their places" {
  var switch = office(Settings { capacity: 2 })
  switch.hear(bob, 1)
  switch.bounce_ann()
  expect switch.handle(2, frame(bob, cat, "hi")).ports() == [0, 4, 5]
  expect switch.locate(10, cat) == 2
}

test "a station's own port is still spared after a port that had its address is suspended" {
  var switch = office()

  // Ports 1 and 2 are in a loop, and echo what Bob sends. Port 1 is caught echoing Ann.
  switch.hear(bob, 0)
  switch.hear(bob, 1)
  switch.bounce_ann()
  for port in [2, 0, 2, 0, 2, 0, 2, 0] { _ = switch.handle(port, frame(broadcast, bob, "hi")) }
  expect not switch.is_suspended(0) and switch.is_suspended(2) and switch.locate(10, bob) == 0
}

test "a station that had strayed to a suspended port is flooded to, until it's heard or ages out" {
  var switch = office()
  switch.hear(bob, 2)
  switch.hear_at(bob, 1, 1s)
  switch.bounce_ann()
  expect switch.handle(0, frame(bob, ann, "hi")).ports() == [2, 4, 5]
  switch.advance_to(61s)
  expect switch.handle(0, frame(bob, ann, "hi")).ports() == [1, 2, 4, 5]

  var later = copy switch
  later.advance_to(301s)
  expect switch.station_count() == 2 and later.station_count() == 1

  port: Port = each(1, 2)
  switch.hear(bob, port)
  expect switch.locate(10, bob) == port
}

test "a suspension ends after suspension_time, however much the port sends" {
  var switch = office()
  switch.bounce_ann()
  expect switch.receive(1, frame(ann, bob, "hi"), 1m - 1us, (_, _) => {}) == :dropped(:suspended)
  expect switch.receive(1, frame(ann, bob, "hi"), 1m, (_, _) => {}) == :forwarded(0)
}

test "a port can be resumed early, and suspended again" {
  var switch = office()
  switch.bounce_ann()
  switch.resume(1)
  expect not switch.is_suspended(1)
  switch.bounce_ann()
}

// Ann is on port 0, in the staff's network 10, and ports 1 and 3 are in the guests' network 20. Sam
// (10) and Gil (20) are behind the trunk, port 2. An impostor on port 1 becomes Gil's home, so the
// trunk is the offender, at 304.006 s.
fn after_guests_trouble(native: Vlan? = none) -> Switch {
  var switch = Switch([access(10), access(20), trunk([10, 20], native), access(20)])
  expect switch.handle(2, frame(broadcast, gil, "hi", vlan: 20)).ports() == [1, 3]
  for now in [2s, 200s, 302s] {
    switch.advance_to(now)
    switch.hear(gil, 1)
  }

  expect switch.handle(2, frame(broadcast, sam, "hi", vlan: 10)).ports() == [0]
  switch.take_turns(gil, 20, [2, 1], from: 304s, count: 7)
  switch
}

test "a guest who gets a trunk suspended doesn't cut off the staff" {
  var switch = after_guests_trouble()
  expect switch.is_suspended(2) and switch.is_suspended(2, 20)
  expect not switch.is_suspended(2, 10) and not switch.is_suspended(2, 30)
  expect switch.locate(10, sam) == 2
  switch.advance_to(305s)
  expect switch.handle(0, frame(sam, ann, "hi"))
    == Handled { outcome: :forwarded(2), sent: [(2, frame(sam, ann, "hi", vlan: 10))] }
  expect switch.handle(2, frame(ann, sam, "hi", vlan: 10))
    == Handled { outcome: :forwarded(0), sent: [(0, frame(ann, sam, "hi"))] }
}

test "a trunk carries nothing in or out in the network where it's suspended" {
  var switch = after_guests_trouble()
  switch.advance_to(305s)
  expect switch.handle(1, frame(broadcast, cat, "hi")).ports() == [3]
  expect switch.handle(0, frame(broadcast, ann, "hi")).ports() == [2]
  expect switch.handle(2, frame(broadcast, bob, "hi", vlan: 20)) == dropped(:suspended)
  expect switch.handle(2, frame(broadcast, bob, "hi", vlan: 30)) == dropped(:wrong_vlan)
  expect switch.handle(2, frame(broadcast, bob, "hi")[..13]) == dropped(:too_short)
}

test "a suspension in a trunk's native network covers its frames, tagged or not" {
  var switch = after_guests_trouble(native: 20)
  switch.advance_to(305s)
  for bytes in [frame(broadcast, ann, "hi"), with_tag(0), with_tag(20)] {
    expect switch.handle(2, bytes) == dropped(:suspended)
  }

  expect switch.handle(2, with_tag(10))
    == Handled { outcome: :flooded, sent: [(0, frame(broadcast, ann, "hi"))] }
}

test "a suspension leaves the homes and moves of another network's stations alone" {
  var switch = Switch([trunk([10, 20]), trunk([10, 20])])

  // In network 10, Sam is at home on port 1, and Bob has moved there from port 0. Ann has strayed
  // there three times.
  _ = switch.handle(0, frame(broadcast, bob, "hi", vlan: 10))
  switch.advance_to(1s)
  _ = switch.handle(1, frame(broadcast, bob, "hi", vlan: 10))
  _ = switch.handle(1, frame(broadcast, sam, "hi", vlan: 10))
  for port in [0, 1, 0, 1, 0, 1] {
    _ = switch.handle(port, frame(broadcast, ann, "hi", vlan: 10))
  }

  switch.take_turns(ann, 20, [0, 1], from: 1s, count: 8)
  expect switch.locate(10, sam) == 1 and switch.locate(10, bob) == 1
  switch.take_turns(ann, 10, [0, 1], from: 1008ms, count: 2)
}

// The staff then have trouble of their own, which gets the trunk suspended at 310.007 s.
fn after_trouble_in_both() -> Switch {
  var switch = after_guests_trouble()
  switch.take_turns(ann, 10, [0, 2], from: 310s, count: 8)
  switch
}

fn Switch.suspended_networks(self, port: Port) -> List<Vlan> {
  networks = List.filled_by(4094, at => Vlan(at + 1)).filter(vlan => @is_suspended(port, vlan))
  expect @is_suspended(port) == not networks.is_empty()
  networks
}

test "each of a port's suspensions lasts from its own start" {
  var switch = after_trouble_in_both()
  switch.advance_to(364_005ms)
  expect switch.suspended_networks(2) == [10, 20]
  for now in [364_006ms, 370_006ms] {
    switch.advance_to(now)
    expect switch.suspended_networks(2) == [10]
  }

  switch.advance_to(370_007ms)
  expect switch.suspended_networks(2) == []
}

test "resuming a port in one network leaves its other suspensions" {
  var switch = after_trouble_in_both()
  switch.resume(2, 30)
  expect switch.suspended_networks(2) == [10, 20]
  switch.resume(2, 20)
  expect switch.suspended_networks(2) == [10]
  switch.advance_to(311s)
  expect switch.handle(1, frame(broadcast, cat, "hi")).ports() == [2, 3]
}

test "resuming a port's latest suspension leaves the earlier one its own time" {
  var switch = after_trouble_in_both()
  switch.resume(2, 10)
  expect switch.suspended_networks(2) == [20]
  switch.advance_to(364_006ms)
  expect switch.suspended_networks(2) == []
}

test "resuming a port with no network ends all of its suspensions" {
  var switch = after_trouble_in_both()
  switch.resume(2)
  expect switch.suspended_networks(2) == []
}

test "a port can be suspended in all 4,094 networks at once" {
  vlans = List.filled_by(4094, at => Vlan(at + 1))
  var switch = Switch([trunk(vlans), trunk(vlans)], Settings { capacity: 4094 })
  for vlan in vlans {
    for turn in 0..8 {
      outcome = switch.handle(turn % 2, frame(broadcast, ann, "hi", vlan)).outcome
      expect outcome == if turn == 7 { :bounced } else { :flooded }
    }
  }

  expect switch.suspended_networks(1) == vlans and switch.suspended_networks(0) == []
}

test "one address in two networks isn't bouncing" {
  var switch = office()
  for _ in 0..20 {
    switch.hear(ann, 0)
    switch.hear(ann, 3)
  }
}

test "frames for bridge protocols are flooded like any other multicast" {
  var switch = office()
  bytes = frame(0x01_80_c2_00_00_00 + u64(each(0..=0x2f)), ann, "hi")
  handled = switch.handle(0, bytes)
  expect handled.outcome == :flooded and handled.ports() == [1, 2, 4, 5]
  expect handled.sent[0] == (1, bytes)
}

test "only 0x8100 marks a tag, whether it comes first or after one" {
  var switch = office()
  ethertype: u16 = each(0x88a8, 0x9100, 0x8101, 0x0081)

  // If the EtherType were taken for a tag, this would name network 20.
  payload = concat([u16(20).be_bytes(), u16(0x88b5).be_bytes(), "hi"])
  plain = frame(bob, ann, payload, ethertype: ethertype)
  tagged = frame(bob, ann, payload, vlan: 10, ethertype: ethertype)
  expect switch.handle(0, each(plain, tagged)).sent
    == [(1, plain), (2, plain), (4, tagged), (5, tagged)]
}

test "a frame of any size arrives whole, and isn't padded" {
  var switch = office()
  payload = List.filled_by(each(0, 1, 1500, 9000, 70_000), at => u8.wrap(at))
  sent = switch.handle(3, frame(bob, ann, payload)).sent
  expect sent == [(4, frame(bob, ann, payload, vlan: 20)), (5, frame(bob, ann, payload))]
  expect sent[1].1.size == 14 + payload.size
}

test "one address is a different station in each of the 4,094 networks" {
  vlans = List.filled_by(4094, at => Vlan(at + 1))
  var switch = Switch(vlans.map(vlan => access(vlan)), Settings { capacity: 4094 })
  for port in 0..4094 { switch.hear(ann, port) }
  for port, vlan in vlans { expect switch.locate(vlan, ann) == port }
}

test "addresses that differ in one bit are different stations" {
  var switch = office()
  other = ann ^ (u64(1) << each(0..48))
  switch.hear(ann, 0)
  expect switch.locate(10, other) is none
  expect switch.handle(1, frame(other, cat, "hi")).outcome == :flooded
}

test "a frame leaves by the right port of the largest switch" {
  var switch = Switch(List.filled_by(segments.max_ports, port => access(1 + port % 4093)))
  port: Port = each(255, 4096, 32_768, 65_535)
  others = List
    .filled_by(segments.max_ports, other => Port(other))
    .filter(other => other != port and other % 4093 == port % 4093)
  expect switch.handle(port, frame(broadcast, ann, "hi")).ports() == others
  expect switch.handle(others[0], frame(ann, bob, "hi")).ports() == [port]
}

test "the default settings are those that README.md gives" {
  expect Settings {}
    == Settings { capacity: 1024, max_age: 5m, max_moves: 5, settle_time: 1s, suspension_time: 1m }
}

// Ports 0 to 2 are in network 10, port 3 is in network 20, and port 4 carries both.
fn small_office(settings: Settings = Settings {}) -> Switch {
  Switch([access(10), access(10), access(10), access(20), trunk([10, 20])], settings)
}

// Ann is on port 0, and Sam (10) and Gil (20) are behind the trunk.
fn with_three_stations(settings: Settings = Settings {}) -> Switch {
  var switch = small_office(settings)
  switch.hear(ann, 0)
  expect switch.handle(4, frame(broadcast, sam, "hi", vlan: 10)).outcome == :flooded
  expect switch.handle(4, frame(broadcast, gil, "hi", vlan: 20)).outcome == :flooded
  switch
}

// Which of those three the table holds. It mustn't hold anyone else.
fn Switch.remaining(self) -> List<Address> {
  var known = List<Address>()
  if @locate(10, ann) == 0 { known.push(ann) }
  if @locate(10, sam) == 4 { known.push(sam) }
  if @locate(20, gil) == 4 { known.push(gil) }
  expect @station_count() == known.size
  known
}

test "flushing a network leaves the other networks' stations" {
  var switch = with_three_stations()
  switch.flush(30)
  expect switch.remaining() == [ann, sam, gil]
  switch.flush(10)
  expect switch.remaining() == [gil]
}

test "flushing the whole table leaves nobody, and frees their places at once" {
  var switch = with_three_stations(Settings { capacity: each(3, 1024) })
  switch.flush()
  expect switch.remaining() == []
  switch.hear(bob, 1)
  expect switch.locate(10, bob) == 1
}

test "a flush forgets a station whose location is unknown, and ends no suspension" {
  var switch = small_office()
  switch.hear(bob, 2)
  switch.hear_at(bob, 1, 1s)
  switch.bounce_ann()
  expect switch.locate(10, bob) is none and switch.station_count() == 2
  if each(true, false) { switch.flush() } else { switch.flush(10) }
  expect switch.station_count() == 0 and switch.is_suspended(1)
}

test "flushing a port forgets its stations, in one network or in all" {
  var switch = with_three_stations()
  if each(true, false) {
    switch.flush_port(4, 20)
    expect switch.remaining() == [ann, sam]
  }

  switch.flush_port(4)
  expect switch.remaining() == [ann]
}

test "flushing a port in a network that it doesn't carry does nothing" {
  var switch = with_three_stations()
  switch.flush_port(0, 20)
  expect switch.remaining() == [ann, sam, gil]
}

test "flushing a port doesn't end its suspension" {
  var switch = small_office()
  switch.bounce_ann()
  if each(true, false) { switch.flush_port(1) } else { switch.flush_port(1, 10) }
  expect switch.is_suspended(1) and switch.locate(10, ann) == 0
}

test "a station that has settled on a new port is that port's to give up, and not the old one's" {
  var switch = small_office()
  switch.hear(bob, 1)
  for now in [0s, 1m, 5m] {
    switch.advance_to(now)
    switch.hear(bob, 2)
  }

  if each(true, false) { switch.flush_port(1) }
  expect switch.locate(10, bob) == 2
  switch.flush_port(2)
  expect switch.station_count() == 0
}

test "a port that's down carries nothing and learns nothing, until it's brought up" {
  var switch = small_office()
  switch.hear(bob, 1)
  expect not switch.is_down(1)
  times = each(1, 2)
  for _ in 0..times { switch.take_down(1) }
  expect switch.station_count() == 0

  switch.advance_to(1s)
  flood = switch.handle(0, frame(bob, ann, "hi"))
  expect flood.outcome == :flooded and flood.ports() == [2, 4]
  expect switch.handle(1, frame(ann, bob, "hi")) == dropped(:down)
  expect switch.handle(1, frame(ann, bob, "hi", vlan: 20)) == dropped(:wrong_vlan)
  expect switch.handle(1, frame(ann, bob, "hi")[..13]) == dropped(:too_short)
  expect switch.locate(10, bob) is none and not switch.is_suspended(1)

  switch.advance_to(600s)
  switch.resume(1)
  expect switch.is_down(1)
  for _ in 0..times { switch.bring_up(1) }
  expect not switch.is_down(1)
  expect switch.handle(0, frame(bob, ann, "hi")).ports() == [1, 2, 4]
}

// Bob is at home on port 1, and was last heard on port 2.
fn after_bob_strays() -> Switch {
  var switch = small_office()
  switch.hear(bob, 1)
  switch.hear_at(bob, 2, 1s)
  switch
}

test "a station that strayed to a port that goes down keeps its place until its home does too" {
  var switch = after_bob_strays()
  switch.take_down(2)
  expect switch.locate(10, bob) is none and switch.station_count() == 1
  switch.take_down(1)
  expect switch.station_count() == 0
}

test "a station whose home goes down is at home where it is, and keeps its count of moves" {
  var switch = after_bob_strays()
  switch.take_down(1)
  switch.bring_up(1)
  expect switch.locate(10, bob) == 2
  switch.take_turns(bob, 10, [1, 2], from: 1001ms, count: 5)
  expect switch.is_suspended(1) and not switch.is_suspended(2)
}

// The trunk was suspended in network 10 at 0.007 s, and it's now 30 s.
fn with_suspended_trunk() -> Switch {
  var switch = small_office()
  switch.take_turns(ann, 10, [0, 4], from: 0s, count: 8)
  switch.advance_to(30s)
  switch
}

test "a suspension runs on while its port is down, and down comes first" {
  var switch = with_suspended_trunk()
  switch.take_down(4)
  expect switch.suspended_networks(4) == [10]
  expect switch.handle(4, with_tag(10)) == dropped(:down)
  switch.advance_to(60_007ms)
  expect switch.suspended_networks(4) == [] and switch.is_down(4)
}

test "a port can move to another network, and stays down if it was" {
  var switch = small_office()
  switch.hear(bob, 1)
  switch.set_membership(1, access(20))
  switch.advance_to(1s)
  flood = switch.handle(0, frame(bob, ann, "hi"))
  expect flood.outcome == :flooded and flood.ports() == [2, 4]
  reply = switch.handle(1, frame(ann, bob, "hi"))
  expect reply.outcome == :flooded
  expect reply.sent == [(3, frame(ann, bob, "hi")), (4, frame(ann, bob, "hi", vlan: 20))]

  switch.take_down(2)
  switch.set_membership(2, access(20))
  expect switch.handle(3, frame(broadcast, cat, "hi")).ports() == [1, 4]
  switch.bring_up(2)
  expect switch.handle(3, frame(broadcast, cat, "hi")).ports() == [1, 2, 4]
}

test "a trunk can lose one network, untag another and gain one that's new to the switch" {
  var switch = small_office()
  _ = switch.handle(4, frame(broadcast, sam, "hi", vlan: 10))
  _ = switch.handle(4, frame(broadcast, gil, "hi", vlan: 20))
  switch.set_membership(4, trunk([4094], native: 10))
  switch.set_membership(3, access(4094))
  expect switch.carries(4, 10) and switch.carries(4, 4094) and not switch.carries(4, 20)
  expect switch.untagged_on(4) == 10 and switch.remaining() == [sam]

  switch.advance_to(1s)
  expect switch.handle(0, frame(sam, ann, "hi"))
    == Handled { outcome: :forwarded(4), sent: [(4, frame(sam, ann, "hi"))] }
  expect switch.handle(4, frame(broadcast, gil, "hi", vlan: 20)) == dropped(:wrong_vlan)
  expect switch.handle(3, frame(broadcast, cat, "hi")).sent
    == [(4, frame(broadcast, cat, "hi", vlan: 4094))]
}

test "re-plugging, flushing and untagging don't end a suspension" {
  var switch = with_suspended_trunk()
  switch.take_down(4)
  switch.bring_up(4)
  switch.flush()
  switch.set_membership(4, access(10))
  switch.advance_to(60_006ms)
  expect switch.suspended_networks(4) == [10]
  switch.advance_to(60_007ms)
  expect switch.suspended_networks(4) == []
}

test "a port that regains a network has no suspension there, and can get a new one" {
  var switch = with_suspended_trunk()
  for membership in [access(20), trunk([10, 20])] {
    switch.set_membership(4, membership)
    expect switch.suspended_networks(4) == []
  }

  expect switch.handle(0, frame(broadcast, ann, "hi")).ports() == [1, 2, 4]
  switch.take_turns(ann, 10, [0, 4], from: 30s, count: 8)
  expect switch.suspended_networks(4) == [10]
}

test "losing the network of a port's latest suspension leaves the earlier one its own time" {
  var switch = after_trouble_in_both()
  switch.set_membership(2, trunk([30, 20, 1, 20]))
  expect switch.suspended_networks(2) == [20]
  switch.advance_to(364_006ms)
  expect switch.suspended_networks(2) == []
}

fn Switch.counts(self) -> List<Int> {
  List.filled_by(@port_count(), port => @station_count_on(port))
}

test "a port's count covers all of its networks, and follows moves, flushes and ageing" {
  var switch = with_three_stations()
  expect switch.counts() == [1, 0, 0, 0, 2]
  switch.hear_at(sam, 0, 1s)
  expect switch.counts() == [2, 0, 0, 0, 2]
  switch.flush(20)
  expect switch.counts() == [2, 0, 0, 0, 1]
  switch.advance_to(301s)
  expect switch.counts() == [0, 0, 0, 0, 0]
}

test "a station whose location is unknown counts for its home alone" {
  var switch = after_bob_strays()
  switch.take_down(2)
  expect switch.station_count() == 1 and switch.counts() == [0, 1, 0, 0, 0]
  switch.hear(bob, 1)
  expect switch.counts() == [0, 1, 0, 0, 0]
}

test "a port at its limit passes on a new sender's frames, but doesn't learn it" {
  var switch = small_office()
  expect switch.station_limit(1) is none and switch.station_count_on(1) == 0
  switch.set_station_limit(1, 2)
  for station in [bob, cat, dan] {
    handled = switch.handle(1, frame(broadcast, station, "hi"))
    expect handled.outcome == :flooded and handled.ports() == [0, 2, 4]
  }

  expect switch.station_count_on(1) == 2 and switch.station_count() == 2
  switch.advance_to(1s)
  expect switch.handle(0, frame(bob, ann, "hi")).outcome == :forwarded(1)
  flood = switch.handle(0, frame(dan, ann, "hi"))
  expect flood.outcome == :flooded and flood.ports() == [1, 2, 4]
  expect switch.handle(1, frame(ann, dan, "hi")).outcome == :forwarded(0)
  expect switch.locate(10, dan) is none
}

test "a port at its limit still hears its own stations, and has room as soon as one ages out" {
  var switch = small_office()
  switch.set_station_limit(1, 1)
  for (now, station) in [(0s, bob), (200s, bob), (499s, cat)] {
    switch.advance_to(now)
    switch.hear(station, 1)
  }

  expect switch.locate(10, cat) is none
  expect switch.receive(1, frame(broadcast, cat, "hi"), 500s, (_, _) => {}) == :flooded
  expect switch.locate(10, cat) == 1 and switch.locate(10, bob) is none
  expect switch.station_count_on(1) == 1
}

test "a trunk's networks share its limit, and flushing one makes room for another" {
  var switch = small_office()
  switch.set_station_limit(4, 2)
  _ = switch.handle(4, frame(broadcast, sam, "hi", vlan: 10))
  _ = switch.handle(4, frame(broadcast, sam, "hi", vlan: 20))
  expect switch.station_count_on(4) == 2
  _ = switch.handle(4, frame(broadcast, gil, "hi", vlan: 20))
  expect switch.locate(20, gil) is none
  switch.flush_port(4, 10)
  expect switch.station_count_on(4) == 1
  _ = switch.handle(4, frame(broadcast, gil, "hi", vlan: 20))
  expect switch.locate(20, gil) == 4 and switch.station_count_on(4) == 2
}

test "a limit below a port's count forgets nobody, and can be taken away or raised" {
  var switch = small_office()
  for station in [bob, cat, dan] { switch.hear(station, 1) }
  switch.set_station_limit(1, 1)
  for station in [bob, cat, dan] { expect switch.locate(10, station) == 1 }
  expect switch.station_count_on(1) == 3

  for now in [1s, 200s, 301s] {
    for station in [bob, cat] { switch.hear_at(station, 2, now) }
    switch.hear(dan, 1)
  }

  expect switch.counts() == [0, 1, 2, 0, 0]
  switch.hear(eve, 1)
  expect switch.locate(10, eve) is none

  limit: StationLimit? = each(none, 2, Int.max_value())
  switch.set_station_limit(1, limit)
  switch.hear(eve, 1)
  expect switch.station_limit(1) == limit
  expect switch.locate(10, eve) == 1 and switch.station_count_on(1) == 2
}

test "a port that's down can be given a limit, and keeps it through other changes" {
  var switch = small_office()
  switch.take_down(1)
  switch.set_station_limit(1, 0)
  switch.set_membership(1, access(20))
  switch.bring_up(1)
  switch.flush()
  expect switch.station_limit(1) == 0
  flood = switch.handle(1, frame(broadcast, bob, "hi"))
  expect flood.outcome == :flooded and flood.ports() == [3, 4] and switch.station_count() == 0
}

test "an impostor's port is suspended whether or not it's at its limit, and keeps that limit" {
  var switch = small_office()
  limit = each(5, 1, 0)
  switch.set_station_limit(1, limit)
  switch.hear(bob, 1)
  switch.take_turns(ann, 10, [0, 1], from: 1s, count: 8)
  expect switch.is_suspended(1) and not switch.is_suspended(0)
  expect switch.counts() == [1, 0, 0, 0, 0] and switch.station_limit(1) == limit
}

test "a guest with a limit can't crowd the staff out of the table" {
  var switch = small_office()
  switch.set_station_limit(3, 8)
  for n in 0..2000 {
    expect switch.handle(3, frame(broadcast, 0x06_00_00_00_00_00 + u64(n), "hi")).ports() == [4]
  }

  expect switch.station_count() == 8
  for port in 0..5 { expect not switch.is_suspended(port) }
  switch.advance_to(1s)
  flood = switch.handle(0, frame(bob, ann, "hi"))
  expect flood.outcome == :flooded and flood.ports() == [1, 2, 4]
  expect switch.handle(1, frame(ann, bob, "hi")).outcome == :forwarded(0)
  expect switch.handle(0, frame(bob, ann, "hi")).outcome == :forwarded(1)
}

test "a limit reserves no places in the table" {
  var switch = small_office(Settings { capacity: 1 })
  switch.set_station_limit(1, 1)
  switch.hear(ann, 0)
  switch.hear(bob, 1)
  expect switch.counts() == [1, 0, 0, 0, 0]
}

// Ann has moved from port 0 to port 1, whose only place Bob had taken.
fn after_ann_moves_to_a_full_port() -> Switch {
  var switch = small_office()
  switch.set_station_limit(1, 1)
  switch.hear(bob, 1)
  switch.hear(ann, 0)
  switch.hear_at(ann, 1, 1s)
  switch
}

test "frames for a station that moves to a port at its limit are flooded, and so reach it" {
  var switch = after_ann_moves_to_a_full_port()
  expect switch.locate(10, ann) is none
  expect switch.counts() == [1, 1, 0, 0, 0] and switch.station_count() == 2
  expect switch.handle(2, frame(ann, cat, "hi")).ports() == [0, 1, 4]
}

test "a busy station on a port at its limit isn't bouncing, and is learned once there's room" {
  var switch = after_ann_moves_to_a_full_port()
  for _ in 0..20 { switch.hear(ann, 1) }
  switch.hear_at(ann, 1, 200s)

  // Bob ages out.
  switch.advance_to(5m)
  expect switch.locate(10, ann) is none
  switch.hear(ann, 1)
  expect switch.locate(10, ann) == 1 and switch.counts() == [1, 1, 0, 0, 0]
}

test "a station that wasn't learned keeps its place until it's silent or its home gives it up" {
  var switch = after_ann_moves_to_a_full_port()
  switch.advance_to(1m)
  switch.hear(ann, 1)
  switch.advance_to(5m)
  if each(true, false) { switch.take_down(1) }
  expect switch.station_count() == 1
  if each(true, false) { switch.advance_to(6m) } else { switch.take_down(0) }
  expect switch.station_count() == 0 and switch.counts() == [0, 0, 0, 0, 0]
}

test "a station's frame to itself goes nowhere, even from a port that doesn't learn it" {
  var switch = small_office()
  switch.set_station_limit(1, 0)
  switch.hear(ann, 0)
  switch.advance_to(each(0s, 1s))
  for _ in 0..2 {
    expect switch.handle(1, frame(ann, ann, "hi")) == dropped(:same_port)
  }

  // A sender that isn't in the table is unknown, just as when the table is full.
  expect switch.handle(1, frame(bob, bob, "hi")).ports() == [0, 2, 4]
}

fn plain_switch() -> Switch { Switch(List.filled(4, access(10))) }

// Bob is on port 1 at 0 s, and then talks on port 2 every second.
fn after_bob_is_replugged(last_second: Int) -> Switch {
  var switch = plain_switch()
  switch.hear(bob, 1)
  for second in 1..=last_second { switch.hear_at(bob, 2, second * 1s) }
  switch
}

test "a re-plugged station keeps its old home for the maximum age" {
  var switch = after_bob_is_replugged(last_second: 300)
  expect switch.counts() == [0, 1, 1, 0]
  switch.take_turns(bob, 10, [1, 2], from: 300_100ms, count: 6)
  expect switch.is_suspended(2) and not switch.is_suspended(1)
}

test "a re-plugged station's new port is its home after the maximum age" {
  var switch = after_bob_is_replugged(last_second: 301)
  expect switch.counts() == [0, 0, 1, 0]
  switch.take_turns(bob, 10, [1, 2], from: 301_100ms, count: 7)
  expect switch.is_suspended(1) and not switch.is_suspended(2)
}

test "a station that moves after a settle time of silence is located at once" {
  var switch = plain_switch()
  switch.hear(bob, 1)
  for now in [1s, 1001ms] {
    switch.hear_at(bob, 2, now)
    expect switch.locate(10, bob) == 2 and switch.counts() == [0, 1, 1, 0]
  }

  switch.hear_at(bob, 1, 1002ms)
  expect switch.locate(10, bob) == 1 and switch.counts() == [0, 1, 0, 0]
}

test "a station that moves in a hurry is unknown until a frame a settle time after it came" {
  var switch = plain_switch()
  for now in [0s, 10s] { switch.hear_at(bob, 1, now) }
  for now in [10_999ms, 11_998ms] {
    switch.hear_at(bob, 2, now)
    expect switch.locate(10, bob) is none and switch.counts() == [0, 1, 0, 0]
  }

  switch.hear_at(bob, 2, 11_999ms)
  expect switch.locate(10, bob) == 2 and switch.counts() == [0, 1, 1, 0]
}

test "a station that moves in a hurry and sends to itself isn't flooded to" {
  var switch = plain_switch()
  switch.hear(bob, 1)
  expect switch.handle(2, frame(bob, bob, "hi")) == dropped(:same_port)
}

test "a station whose location is unknown after a hurried move is forgotten with its home" {
  var switch = plain_switch()
  for port in [1, 2] { switch.hear(bob, port) }
  switch.take_down(1)
  expect switch.station_count() == 0
  switch.hear(bob, 2)
  expect switch.locate(10, bob) == 2
}

test "two limited ports can't fill the table by passing addresses between them" {
  var switch = plain_switch()
  for port in [1, 2] { switch.set_station_limit(port, 1) }
  for n in 0..2000 {
    for port in [1, 2] { switch.hear(0x06_00_00_00_00_00 + u64(n), port) }
  }

  expect switch.station_count() == 2 and switch.counts() == [0, 1, 1, 0]
  switch.hear(ann, 0)
  expect switch.locate(10, ann) == 0
}

test "a station that moves away keeps its room, until its home gives it up" {
  var switch = plain_switch()
  switch.set_station_limit(1, 1)
  switch.hear(bob, 1)
  switch.hear_at(bob, 2, 1s)
  switch.hear_at(cat, 1, 2s)
  expect switch.locate(10, cat) is none
  switch.flush_port(1)
  expect switch.locate(10, bob) == 2 and switch.counts() == [0, 0, 1, 0]
  switch.hear_at(cat, 1, 3s)
  expect switch.locate(10, cat) == 1
}

test "a suspended port still counts a station that's at home there and was last heard elsewhere" {
  var switch = plain_switch()
  switch.hear(bob, 1)
  switch.hear_at(bob, 2, 1s)
  switch.bounce_ann()
  expect switch.is_suspended(1) and switch.counts() == [1, 1, 1, 0]
}

test "a forged frame doesn't keep a station off its home, even if that's over its limit" {
  var switch = plain_switch()
  for station in [bob, cat, dan] { switch.hear(station, 1) }
  switch.set_station_limit(1, 1)
  switch.set_station_limit(2, 0)
  switch.hear_at(bob, 2, 1s)
  expect switch.locate(10, bob) is none and switch.counts() == [0, 3, 0, 0]
  switch.hear_at(bob, 1, 2s)
  expect switch.locate(10, bob) == 1 and switch.counts() == [0, 3, 0, 0]
  expect switch.handle(0, frame(bob, ann, "hi")).outcome == :forwarded(1)
}

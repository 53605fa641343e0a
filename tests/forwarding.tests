// Which ports a frame leaves by, and what it looks like there.

import netswitch { Address, Port, Switch, Vlan, access, broadcast, frame, trunk }
import ./helpers {
  Handled, ann, bob, cat, dropped, handle, hear, max_ports, office, take_turns, with_tag,
}

// # Floods and known stations

test "a flood reaches the other ports of its network, and is tagged on trunks" {
  var switch = Switch(office)
  plain = frame(bob, ann, "hi")
  tagged = frame(bob, ann, "hi", vlan: 10)
  expect handle(edit switch, 1, plain)
    == Handled { outcome: :flooded, sent: [(0, plain), (2, plain), (4, tagged), (5, tagged)] }
}

test "a trunk with no networks carries nothing, so a flood may leave by no port" {
  var switch = Switch([access(10), trunk([])])
  expect handle(edit switch, 0, frame(broadcast, ann, "hi")) == Handled { outcome: :flooded }
  expect switch.locate(10, ann) == 0
  for bytes in [frame(ann, bob, "hi"), frame(ann, bob, "hi", vlan: 10)] {
    expect handle(edit switch, 1, bytes) == dropped(:wrong_vlan)
  }
}

test "frames for bridge protocols are flooded like any other multicast" {
  var switch = Switch(office)
  bytes = frame(0x01_80_c2_00_00_00 + u64(each(0..=0x2f)), ann, "hi")
  handled = handle(edit switch, 0, bytes)
  expect handled.outcome == :flooded and handled.ports() == [1, 2, 4, 5]
  expect handled.sent[0] == (1, bytes)
}

test "a frame for a known station leaves by its port alone" {
  var switch = Switch(office)
  hear(edit switch, bob, 2)
  expect handle(edit switch, 0, frame(bob, ann, "hi"))
    == Handled { outcome: :forwarded(2), sent: [(2, frame(bob, ann, "hi"))] }
  expect handle(edit switch, 4, frame(ann, cat, "hi", vlan: 10)).sent
    == [(0, frame(ann, cat, "hi"))]
  expect handle(edit switch, 0, frame(cat, ann, "hi")).sent
    == [(4, frame(cat, ann, "hi", vlan: 10))]
}

test "a frame for a station on its own port goes nowhere" {
  var switch = Switch(office)
  hear(edit switch, bob, 0)
  expect handle(edit switch, 0, frame(each(ann, bob), ann, "hi")) == dropped(:same_port)
}

test "a frame of any size arrives whole, and isn't padded" {
  var switch = Switch(office)
  payload = List.filled_by(each(0, 1, 1500, 9000, 70_000), at => u8.wrap(at))
  sent = handle(edit switch, 3, frame(bob, ann, payload)).sent
  expect sent == [(4, frame(bob, ann, payload, vlan: 20)), (5, frame(bob, ann, payload))]
  expect sent[1].1.size == 14 + payload.size
}

test "the lowest and highest addresses, networks and ports work" {
  ports = List.filled(max_ports, trunk([1, 4094]))
  var switch = Switch(ports)
  highest: Address = 0xfe_ff_ff_ff_ff_ff
  vlan: Vlan = each(1, 4094)
  expect handle(edit switch, 65_535, frame(0, highest, "", vlan)).sent.size == 65_535
  expect handle(edit switch, 0, frame(highest, 0, "", vlan)).outcome == :forwarded(65_535)
  expect switch.locate(vlan, 0) == 0
}

test "a frame leaves by the right port of the largest switch" {
  var switch = Switch(List.filled_by(max_ports, port => access(1 + port % 4093)))
  port: Port = each(255, 4096, 32_768, 65_535)
  others = List
    .filled_by(max_ports, other => Port(other))
    .filter(other => other != port and other % 4093 == port % 4093)
  expect handle(edit switch, port, frame(broadcast, ann, "hi")).ports() == others
  expect handle(edit switch, others[0], frame(ann, bob, "hi")).ports() == [port]
}

// # Tags

test "a tag is stripped for an access port, and for a trunk's native network" {
  var switch = Switch(office)
  plain = frame(bob, ann, "hi")
  expect handle(edit switch, 4, frame(bob, ann, "hi", vlan: 20)).sent == [(3, plain), (5, plain)]
}

test "an untagged frame on a trunk belongs to its native network, or to none" {
  var switch = Switch(office)
  expect handle(edit switch, 5, frame(bob, ann, "hi")).ports() == [3, 4]
  expect handle(edit switch, 4, frame(bob, ann, "hi")) == dropped(:wrong_vlan)
}

test "a station can't tag its way into another network" {
  var switch = Switch(office)
  expect handle(edit switch, 0, with_tag(each(20, 30, 4095))) == dropped(:wrong_vlan)
  expect handle(edit switch, 0, with_tag(10)).ports() == [1, 2, 4, 5]
}

test "a second tag can't carry a frame into another network on the next switch" {
  var switch = Switch(office)

  // Port 5 would strip the tag for 20, and the next switch would then read the one for 10.
  hidden = concat([u16(10).be_bytes(), u16(0x88b5).be_bytes(), "hi"])
  expect handle(edit switch, 3, frame(bob, ann, hidden, vlan: 20, ethertype: 0x8100))
    == dropped(:nested_tag)
}

test "a frame keeps its priority wherever it has a tag" {
  var switch = Switch(office)
  expect handle(edit switch, 3, with_tag(0xb000)).sent
    == [(4, with_tag(0xb000 + 20)), (5, frame(broadcast, ann, "hi"))]
}

test "only 0x8100 marks a tag, whether it comes first or after one" {
  var switch = Switch(office)
  ethertype: u16 = each(0x88a8, 0x9100, 0x8101, 0x0081)

  // If the EtherType were taken for a tag, this would name network 20.
  payload = concat([u16(20).be_bytes(), u16(0x88b5).be_bytes(), "hi"])
  plain = frame(bob, ann, payload, ethertype: ethertype)
  tagged = frame(bob, ann, payload, vlan: 10, ethertype: ethertype)
  expect handle(edit switch, 0, each(plain, tagged)).sent
    == [(1, plain), (2, plain), (4, tagged), (5, tagged)]
}

// # Faults

test "a malformed frame is dropped" {
  var switch = Switch(office)
  expect handle(edit switch, 0, frame(bob, ann, "")[..13]) == dropped(:too_short)
  expect handle(edit switch, 0, frame(bob, each(broadcast, 0x01_00_5e_00_00_01), "hi"))
    == dropped(:group_source)
}

test "a frame's own faults come first, in order, whether or not its port is suspended" {
  var switch = Switch(office)
  take_turns(edit switch, ann, [0, 1], gap: 0s)
  port: Port = each(1, 2)

  // Each frame has the later ones' faults too.
  worst = frame(ann, broadcast, "hi", vlan: 20, ethertype: 0x8100)
  expect handle(edit switch, port, worst[..17]) == dropped(:too_short)
  expect handle(edit switch, port, worst) == dropped(:group_source)
  expect handle(edit switch, port, frame(ann, bob, "hi", vlan: 20, ethertype: 0x8100))
    == dropped(:nested_tag)
  expect handle(edit switch, port, frame(ann, bob, "hi", vlan: 20)) == dropped(:wrong_vlan)
}

test "a suspended access port drops a whole frame as suspended, and a short one as too short" {
  var switch = Switch([access(10), access(10)])
  take_turns(edit switch, ann, [0, 1], vlan: 10, at: 0s)
  switch.advance_to(1s)
  expect handle(edit switch, 1, frame(ann, bob, "hi")) == dropped(:suspended)
  expect handle(edit switch, 1, frame(ann, bob, "hi")[..13]) == dropped(:too_short)
}

// Building frames, and calling the switch. The tests of its rules are in tests/, by subject.

import codec
import ./tests/helpers { ann, bob, office, one_network }

data CableFull { port: Port }

test "frames are built as 802.1Q lays them out" {
  expect codec.hex(frame(broadcast, ann, "hi")) == "ffffffffffff02000000000a88b56869"
  expect codec.hex(frame(broadcast, ann, "hi", vlan: 4094, ethertype: 0x0800))
    == "ffffffffffff02000000000a81000ffe08006869"
}

test "a frame that's built can be read" (
  to: Address,
  from: Address,
  payload: List<u8>,
  vlan: Vlan?,
) {
  bytes = frame(to, from, payload, vlan)
  parts = parse(bytes) else panic("it's a whole frame")
  expect parts.destination() == to and parts.source() == from and parts.payload() == payload
  expect parts.vlan_id() == vlan.map(id => u16(id))
}

test "a failure in send reaches the caller" {
  var switch = Switch(office)
  expect switch.receive(0, frame(bob, ann, "hi"), 0s, (port, _) => fail CableFull {
    port,
  }) fails CableFull { port: 1 }
}

test "a failure in send ends a flood, but the frame has still been heard" {
  var switch = Switch(one_network), tried = List<Port>()
  expect switch.receive(0, frame(broadcast, ann, "hi"), 1s, (port, _) => {
    tried.push(port)
    if port == 2 { fail CableFull { port } }
  }) fails CableFull { port: 2 }

  expect tried == [1, 2] and switch.locate(10, ann) == 0 and switch.now == 1s
}

test "the default settings are those that README.md gives" {
  expect Settings {}
    == Settings { capacity: 1024, max_age: 5m, max_moves: 5, settle_time: 1s, suspension_time: 1m }
}

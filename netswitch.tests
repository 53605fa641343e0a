import codec

const ann: Address = 0x02_00_00_00_00_0a

test "frames are built as 802.1Q lays them out" {
  expect codec.hex(frame(broadcast, ann, "hi")) == "ffffffffffff02000000000a88b56869"
  expect codec.hex(frame(broadcast, ann, "hi", vlan: 4094, ethertype: 0x0800))
    == "ffffffffffff02000000000a81000ffe08006869"
}

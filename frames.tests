import codec

fn hex(digits: Str) -> List<u8> {
  codec.from_hex(digits.replace(" ", "")) else panic("not hex")
}

test "an untagged frame is read" {
  bytes = hex("ffffffffffff 001122334455 0806 0001")
  frame = parse(bytes) else panic("it's a whole frame")
  expect frame.destination() == 0xffff_ffff_ffff and frame.source() == 0x00_11_22_33_44_55
  expect frame.vlan_id() is none and frame.ethertype() == 0x0806 and frame.payload() == [0, 1]
}

test "a tagged frame is read" {
  bytes = hex("0a0b0c0d0e0f 001122334455 8100 b07b 0800 45")
  frame = parse(bytes) else panic("it's a whole frame")
  expect frame.destination() == 0x0a_0b_0c_0d_0e_0f and frame.source() == 0x00_11_22_33_44_55
  expect frame.vlan_id() == 123 and frame.ethertype() == 0x0800 and frame.payload() == [0x45]
}

test "a tag that only gives a priority names no network" {
  bytes = hex("0a0b0c0d0e0f 001122334455 8100 a000 0800")
  expect parse(bytes) is some(frame) and frame.tag == 0xa000 and frame.vlan_id() is none
}

test "a frame is refused until its header is whole" {
  size = each(0..=18)
  untagged = hex("0a0b0c0d0e0f 001122334455 0800 45000000")
  tagged = hex("0a0b0c0d0e0f 001122334455 8100 007b 0800")
  expect (parse(untagged[..size]) is none) == (size < 14)
  expect (parse(tagged[..size]) is none) == (size < 18)
}

test "a frame is written as it was read" (addresses: [u8; 12], is_tagged: Bool, rest: List<u8>) {
  bytes = concat([addresses, hex(if is_tagged { "8100" } else { "" }), rest])
  if parse(bytes) is some(frame) { expect frame.bytes() == bytes }
}

test "writing to a larger buffer leaves the rest of it alone" {
  bytes = hex("0a0b0c0d0e0f 001122334455 8100 007b 0800")
  frame = parse(bytes) else panic("it's a whole frame")
  var buffer = [u8(0xee); 20]
  frame.write_to(edit buffer)
  expect frame.size() == 18 and buffer[..] == concat([bytes, hex("eeee")])
}

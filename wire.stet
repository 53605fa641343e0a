// What the bytes on a cable mean, read straight from 802.1Q. The claims are written in these terms.
// None of it is ever built, and it shares nothing with the code that it judges.

pub spec fn has_tag(bytes: [u8]) -> Bool {
  bytes.size >= 14 and bytes[12] == 0x81 and bytes[13] == 0
}

pub spec fn header_size(bytes: [u8]) -> Int {
  if has_tag(bytes) { 18 } else { 14 }
}

pub spec fn is_whole(bytes: [u8]) -> Bool { bytes.size >= header_size(bytes) }

pub spec fn destination(bytes: [u8]) -> u64 {
  require bytes.size >= 12

  address_at(bytes, 0)
}

pub spec fn source(bytes: [u8]) -> u64 {
  require bytes.size >= 12

  address_at(bytes, 6)
}

spec fn address_at(bytes: [u8], at: Int) -> u64 {
  require 0 <= at, at + 6 <= bytes.size
  claim result < 1 << 48

  high = Int(bytes[at]) * 0x1_0000 + Int(bytes[at + 1]) * 0x100 + bytes[at + 2]
  low = Int(bytes[at + 3]) * 0x1_0000 + Int(bytes[at + 4]) * 0x100 + bytes[at + 5]
  u64(high * 0x100_0000 + low)
}

// The network that the tag names, or 0 if there's no tag or it only gives a priority.
pub spec fn vlan_id(bytes: [u8]) -> Int {
  require is_whole(bytes)

  if has_tag(bytes) { Int(bytes[14]) % 16 * 256 + bytes[15] } else { 0 }
}

// The tag's priority and its "drop eligible" bit, or 0 if there's no tag.
pub spec fn priority(bytes: [u8]) -> Int {
  if has_tag(bytes) and is_whole(bytes) { Int(bytes[14]) / 16 } else { 0 }
}

// The EtherType and the payload.
pub spec fn body(bytes: [u8]) -> [u8] {
  require is_whole(bytes)

  bytes[header_size(bytes) - 2..]
}

// Whether two frames have the same addresses, EtherType and payload.
pub spec fn is_same_frame(a: [u8], b: [u8]) -> Bool {
  is_whole(a) and is_whole(b) and a[..12] == b[..12] and body(a) == body(b)
}

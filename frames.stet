// Ethernet frames with an optional 802.1Q tag, without a preamble or a checksum:
//
//   destination (6) | source (6) | [ 0x8100 (2) | tag (2) ] | EtherType (2) | payload
//
// A tag has 3 bits of priority, a "drop eligible" bit, and 12 bits that name a virtual network.

import ./wire

// A MAC address, with its first byte highest, so 02:00:00:00:00:01 is 0x02_00_00_00_00_01.
pub type Address = u64 where it < 1 << 48

// A virtual network. 802.1Q reserves 0 and 4095.
pub type Vlan = Int where 1 <= it <= 4094

const addresses_size = 12
const tag_size = 4
const ethertype_size = 2
const tag_marker: u16 = 0x8100
const vlan_bits: u16 = 0x0fff

// Whether it's a broadcast or multicast address, and not one station's.
pub fn is_group(address: Address) -> Bool {
  claim result == (address / (1 << 40) % 2 == 1)  // The lowest bit of its first byte.

  (address & (1 << 40)) != 0
}

// A frame that borrows its bytes, so that adding or stripping a tag copies nothing. The body is
// the EtherType and the payload.
pub data Frame { addresses: [u8], tag: u16?, body: [u8] }
  where addresses.size == addresses_size and body.size >= ethertype_size

// The bytes that stand for this frame on a cable.
pub spec fn Frame.on_wire(self) -> [u8] {
  tag = @tag else return @addresses + @body
  @addresses + [0x81, 0, u8(tag / 256), u8(tag % 256)] + @body
}

// Returns none if the bytes end before the EtherType does.
pub inline fn parse(bytes: [u8]) -> Frame? {
  claim never panics
  claim (result is not none) == wire.is_whole(bytes)
  claim if result is some(frame) {
    frame.on_wire() == bytes and (frame.tag is not none) == wire.has_tag(bytes)
  }

  if bytes.size < addresses_size + ethertype_size { return none }
  addresses = bytes[..addresses_size]
  rest = bytes[addresses_size..]
  if rest.load_be16(0) != tag_marker { return Frame { addresses, tag: none, body: rest } }

  if rest.size < tag_size + ethertype_size { return none }
  Frame { addresses, tag: rest.load_be16(2), body: rest[tag_size..] }
}

pub fn Frame.destination(self) -> Address {
  claim result == wire.destination(@addresses)

  @addresses.load_be64(0) >> 16
}

// Two small loads are faster than one large one when the caller has only just written the header.
pub fn Frame.source(self) -> Address {
  claim result == wire.source(@addresses)

  (u64(@addresses.load_be16(6)) << 32) | u64(@addresses.load_be32(8))
}

pub fn Frame.ethertype(self) -> u16 { @body.load_be16(0) }

pub fn Frame.payload(self) -> [u8] { @body[ethertype_size..] }

// The network that the tag names. It's none without a tag, or if the tag only gives a priority.
pub fn Frame.vlan_id(self) -> u16? {
  claim (result else 0) == (@tag else 0) % 4096 and result != 0

  id = (try @tag) & vlan_bits
  if id == 0 { none } else { id }
}

// Whether the tag is followed by another, which would be the only one once this was stripped.
pub fn Frame.has_nested_tag(self) -> Bool { @ethertype() == tag_marker }

// The same frame with a tag for `vlan`. It keeps the priority that it had.
pub fn Frame.tagged(self, vlan: Vlan) -> Frame {
  claim result.addresses == @addresses and result.body == @body
  claim result.tag is some(tag) and tag == (@tag else 0) / 4096 * 4096 + vlan

  Frame { ..self, tag: ((@tag else 0) & ~vlan_bits) | u16(vlan) }
}

pub fn Frame.untagged(self) -> Frame { Frame { ..self, tag: none } }

// The number of bytes that the frame takes on a cable.
pub fn Frame.size(self) -> Int {
  claim result == @on_wire().size

  addresses_size + (if @tag is none { 0 } else { tag_size }) + @body.size
}

// Copies the frame to the start of a buffer, which needs room for `size()` bytes.
pub fn Frame.write_to(self, edit buffer: [u8]) {
  require buffer.size >= @size()
  claim never panics
  claim buffer == @on_wire() + (old buffer)[@size()..]

  buffer[..addresses_size].copy_from(@addresses)
  var at = addresses_size
  if @tag is some(tag) {
    buffer.store_be16(at, tag_marker)
    buffer.store_be16(at + 2, tag)
    at += tag_size
  }

  buffer[at..at + @body.size].copy_from(@body)
}

// Copies the frame to a new list.
pub fn Frame.bytes(self) -> List<u8> {
  claim result == @on_wire()

  var bytes = List.filled(@size(), u8(0))
  @write_to(edit bytes)
  bytes
}

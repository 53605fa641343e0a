// A learning Ethernet switch with virtual networks, for simulated networks.

pub module

import ./frames

pub type Address = frames.Address
pub type Vlan = frames.Vlan
pub type Frame = frames.Frame

// The address that reaches every station in a virtual network.
pub const broadcast: Address = 0xffff_ffff_ffff

// Builds a frame, with a tag if it's given a `vlan`. The default EtherType is the one that IEEE 802
// sets aside for experiments.
pub fn frame(
  to: Address,
  from: Address,
  payload: [u8],
  vlan: Vlan? = none,
  ethertype: u16 = 0x88b5,
) -> List<u8> {
  addresses = concat([to.be_bytes()[2..], from.be_bytes()[2..]])
  body = concat([ethertype.be_bytes(), payload])
  Frame { addresses, tag: vlan.map(id => u16(id)), body }.bytes()
}

// Reads a frame's parts, as a station would. Returns none if it's too short to have a header.
pub fn parse(bytes: [u8]) -> Frame? { frames.parse(bytes) }

// Which ports belong to which virtual networks.

import ./frames { Vlan }

pub const max_ports = 1 << 16

// Ports are numbered from 0. The station table keeps a port's number in 16 bits.
pub type Port = Int where 0 <= it < max_ports

// The networks that one port belongs to. A network that's in both fields leaves untagged.
pub data Membership { untagged: Vlan? = none, tagged: List<Vlan> = [] }

// `members` has a row for each network up to the highest that's in use, with a bit for each port.
pub type Segments { untagged: List<Vlan?>, members: List<u64>, row_size: Size }

pub fn Segments.new(ports: [Membership]) -> Segments {
  require ports.size <= max_ports

  row_size = ports.size.ceil_div(64)
  var members = List<u64>()
  for port, membership in ports {
    for vlan in membership.tagged { add_member(edit members, row_size, vlan, port) }
    if membership.untagged is some(vlan) { add_member(edit members, row_size, vlan, port) }
  }

  Segments { untagged: ports.map(membership => membership.untagged), members, row_size }
}

fn add_member(edit members: List<u64>, row_size: Size, vlan: Vlan, port: Port) {
  members.grow_to((vlan + 1) * row_size, 0)
  members[vlan * row_size + port / 64] |= u64(1) << (port % 64)
}

pub fn Segments.port_count(self) -> Size { @untagged.size }

// The network whose frames have no tag on this port's cable.
pub fn Segments.untagged_on(self, port: Port) -> Vlan? { @untagged[port] }

pub fn Segments.has(self, vlan: Vlan, port: Port) -> Bool {
  require port < @port_count()

  @members.get(vlan * @row_size + port / 64) is some(word) and ((word >> (port % 64)) & 1) == 1
}

// The network that a frame belongs to, given the port that it entered and the id in its tag.
// Returns none if that isn't one of the port's networks.
pub inline fn Segments.classify(self, port: Port, vlan_id: u16?) -> Vlan? {
  id = vlan_id else return @untagged[port]
  vlan = try Vlan.of(id)
  if @has(vlan, port) { vlan } else { none }
}

// Visits a network's ports, lowest first. It has to be a network that some port belongs to.
pub inline fn Segments.each_member<E>(self, vlan: Vlan, visit: fn(Port) fails E) fails E {
  for column in 0..@row_size {
    var word = @members[vlan * @row_size + column]
    while word != 0 {
      visit(column * 64 + word.trailing_zeros())
      word &= word - 1
    }
  }
}

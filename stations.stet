// Where each station was last heard. The same address in two networks is two stations.

import ./fixed_map { FixedMap, Id }
import ./frames { Address, Vlan }
import ./segments { Port }

pub type Stations { ports: FixedMap<u16> }

fn station_id(vlan: Vlan, address: Address) -> Id { (u64(vlan) << 48) | address }

pub fn Stations.new(capacity: Size) -> Stations {
  Stations { ports: FixedMap<u16>.new(capacity, 0) }
}

pub fn Stations.count(self) -> Size { @ports.size }

pub inline fn Stations.locate(self, vlan: Vlan, address: Address) -> Port? {
  Port(try @ports.get(station_id(vlan, address)))
}

// Records that a station was heard on a port. A full table takes no new stations, so that a stream
// of made-up addresses can't push out real ones, but it still follows those that move.
pub inline fn Stations.learn(edit self, vlan: Vlan, address: Address, port: Port) {
  id = station_id(vlan, address)
  if edit @ports.get(id) is some(known_port) {
    known_port = u16(port)
  } else if not @ports.is_full() {
    @ports.add(id, u16(port))
  }
}

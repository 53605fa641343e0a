// What the tests of a single switch share.

import netswitch { Address, Membership, Outcome, Port, Reason, Settings, Switch, Vlan }
import netswitch { access, broadcast, frame, trunk }

pub const ann: Address = 0x02_00_00_00_00_0a
pub const bob: Address = 0x02_00_00_00_00_0b
pub const cat: Address = 0x02_00_00_00_00_0c
pub const sam: Address = 0x02_00_00_00_00_0d
pub const gil: Address = 0x02_00_00_00_00_0e
pub const dan: Address = 0x02_00_00_00_00_0f
pub const eve: Address = 0x02_00_00_00_00_10

// Ports 0 to 2 are in network 10, port 3 is in network 20, and ports 4 and 5 carry both.
pub const office: List<Membership> = [
  access(10),
  access(10),
  access(10),
  access(20),
  trunk([10, 20]),
  trunk([10], native: 20),
]

// For the rules in which networks and tags play no part.
pub const one_network: List<Membership> = List.filled(4, access(10))

pub const max_ports = 1 << 16
pub const every_vlan: List<Vlan> = List.filled_by(4094, at => Vlan(at + 1))

// A broadcast from Ann, with any 16 bits as its tag.
pub fn with_tag(tag: u16) -> List<u8> {
  frame(broadcast, ann, concat([tag.be_bytes(), u16(0x88b5).be_bytes(), "hi"]), ethertype: 0x8100)
}

pub data Handled { outcome: Outcome, sent: List<(Port, List<u8>)> = [] }

pub fn Handled.ports(self) -> List<Port> { @sent.map(((port, _)) => port) }

pub fn dropped(reason: Reason) -> Handled { Handled { outcome: :dropped(reason) } }

// Gives the switch a frame. Here and below, no time passes unless `at` is given.
pub fn handle(edit switch: Switch, port: Port, bytes: [u8], at: Duration? = none) -> Handled {
  var sent = List<(Port, List<u8>)>()
  now = at else switch.now
  outcome =
    switch.receive(port, bytes, now, (exit, outgoing) => sent.push((exit, outgoing.bytes())))
  Handled { outcome, sent }
}

// Has a station broadcast a frame, which has to be flooded. It has a tag if there's a `vlan`.
pub fn hear(
  edit switch: Switch,
  station: Address,
  port: Port,
  vlan: Vlan? = none,
  at: Duration? = none,
) {
  expect handle(edit switch, port, frame(broadcast, station, "hi", vlan), at).outcome == :flooded
}

// Broadcasts with one address come `gap` apart, by turns on two ports. Just the last one has to
// bounce. With the default settings, that's the eighth for an address that's new to the switch.
pub fn take_turns(
  edit switch: Switch,
  station: Address,
  ports: [Port; 2],
  vlan: Vlan? = none,
  at: Duration? = none,
  gap: Duration = 1ms,
  count: Int = 8,
) {
  (start, last) = (at else switch.now, count - 1)
  for turn in 0..last {
    hear(edit switch, station, ports[turn % 2], vlan, at: start + turn * gap)
  }

  bytes = frame(broadcast, station, "hi", vlan)
  handled = handle(edit switch, ports[last % 2], bytes, at: start + last * gap)
  expect handled == Handled { outcome: :bounced }
}

// The office, with Ann on port 0, and Sam (10) and Gil (20) behind port 4.
pub fn with_three_stations(settings: Settings = Settings {}) -> Switch {
  var switch = Switch(office, settings)
  hear(edit switch, ann, 0)
  hear(edit switch, sam, 4, vlan: 10)
  hear(edit switch, gil, 4, vlan: 20)
  switch
}

pub fn counts(switch: Switch) -> List<Int> {
  List.filled_by(switch.port_count(), port => switch.station_count_on(port))
}

pub fn suspended_networks(switch: Switch, port: Port) -> List<Vlan> {
  networks = every_vlan.filter(vlan => switch.is_suspended(port, vlan))
  expect switch.is_suspended(port) == not networks.is_empty()
  networks
}

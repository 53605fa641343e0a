// Times making a switch of 65,536 ports, and changing it while its table is full.

import netswitch { Address, Settings, Switch, Vlan, access, frame, trunk }

const port_count = 1 << 16

fn time(name: Str, action: fn()) {
  start = Clock.monotonic()
  action()
  milliseconds = F64((Clock.monotonic() - start).micros()) / 1000.0
  Console.print("  {name.pad_end(36)}{milliseconds.to_fixed(2).pad_start(7)} ms")
}

// The station sends to itself, so that no time goes on flooding.
fn hear(edit switch: Switch, station: Int, port: Int) {
  address: Address = 0x02_00_00_00_00_00 + u64(station)
  _ = switch.receive(port, frame(address, address, ""), 0s, (_, _) => {})
}

fn main() {
  ports = List.filled(port_count, access(1))
  every_network = trunk(List.filled_by(4094, at => Vlan(at + 1)))
  for capacity in [1024, 65_536, 1 << 20] {
    Console.print("{capacity.with_commas()} stations")
    var switch = Switch([])
    time("making the switch", () => { switch = Switch(ports, Settings { capacity, max_moves: 0 }) })
    for station in 0..capacity { hear(edit switch, station, station % port_count) }

    time("a frame that gets a port suspended", () => hear(edit switch, 0, 1))
    time("taking a port down", () => switch.take_down(2))
    time("a new membership", () => switch.set_membership(3, access(2)))
    time("the first trunk for every network", () => switch.set_membership(4, every_network))
    time("flushing a port", () => switch.flush_port(5))
    time("flushing the table", () => switch.flush())
  }
}

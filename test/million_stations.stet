// Fills, overflows, suspends a port of, and ages out a table of a million stations. Then it fills
// it again, and empties it by changing its ports.

import netswitch { Address, Outcome, Port, Settings, Switch, access, frame }

const capacity = 1 << 20
const port_count = 4

fn address_of(station: Int) -> Address { 0x02_00_00_00_00_00 + u64(station) }

fn home_of(station: Int) -> Port { station % port_count }

fn send(edit switch: Switch, port: Port, from: Int, to: Int) -> Outcome {
  bytes = frame(address_of(to), address_of(from), "")
  switch.receive(port, bytes, switch.now + 1us, (_, _) => {})
}

// Checks that the table has exactly the stations for which `is_known` is true, each on its port.
fn check_table(switch: Switch, stage: Str, is_known: fn(Int) -> Bool) {
  var counts = [0; port_count]
  for station in 0..2 * capacity {
    expected: Port? = if is_known(station) { home_of(station) } else { none }
    if switch.locate(1, address_of(station)) != expected { panic("{stage}: station {station}") }
    counts[home_of(station)] += Int(is_known(station))
  }

  if switch.station_count() != counts.sum() { panic("{stage}: {switch.station_count()} stations") }
  for port, count in counts {
    if switch.station_count_on(port) != count { panic("{stage}: port {port}'s count") }
  }
}

fn main() {
  var switch = Switch(List.filled(port_count, access(1)), Settings { capacity, max_moves: 0 })
  for station in 0..2 * capacity { _ = send(edit switch, home_of(station), station, 0) }
  check_table(switch, "full", station => station < capacity)
  if send(edit switch, 0, 0, capacity + 1) != :flooded { panic("a full table has to flood") }

  if send(edit switch, 3, 0, 1) != :bounced { panic("port 3 has to be suspended") }
  check_table(switch, "suspended", station => station < capacity and home_of(station) != 3)

  switch.advance_to(4m)
  for station in 0..capacity by port_count { _ = send(edit switch, 0, station, 1) }
  switch.advance_to(6m)
  check_table(switch, "aged", station => station < capacity and home_of(station) == 0)

  for station in 0..capacity { _ = send(edit switch, home_of(station), station, 0) }
  switch.take_down(3)
  check_table(switch, "down", station => station < capacity and home_of(station) < 3)
  switch.set_membership(2, access(4094))
  check_table(switch, "moved", station => station < capacity and home_of(station) < 2)
  switch.flush_port(1)
  check_table(switch, "port flushed", station => station < capacity and home_of(station) < 1)
  switch.flush()
  check_table(switch, "flushed", _ => false)
}

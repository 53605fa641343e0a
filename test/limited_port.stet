// A million addresses broadcast on a port that may only have half of the table.

import netswitch { Settings, Switch, access, broadcast, frame, trunk }

const capacity = 1_000_000
const limit = 500_000

fn main() {
  start = Clock.monotonic()
  ports = [access(10), access(10), access(10), access(20), trunk([10, 20])]
  var switch = Switch(ports, Settings { capacity })
  switch.set_station_limit(3, limit)
  for station in 0..capacity {
    bytes = frame(broadcast, 0x02_00_00_00_00_00 + u64(station), "")
    if switch.receive(3, bytes, 0s, (_, _) => {}) != :flooded { panic("station {station}") }
  }

  if switch.station_count_on(3) != limit { panic("the port has {switch.station_count_on(3)}") }
  if switch.station_count() != limit { panic("the table has {switch.station_count()}") }

  elapsed = Clock.monotonic() - start
  if elapsed >= 10s { panic("it took {elapsed}") }
}

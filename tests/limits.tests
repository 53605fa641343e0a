// Checks what limits are for, without looking at how the switch counts.

import netswitch { Settings, Switch, access, broadcast, frame }
import random

const port_count = 4

test "limited ports never hold more of the table than their limits add up to" (seed: u32) {
  var rng = random.new(seed), now = 0s
  settings = Settings { max_age: (1 + rng.below(20)) * 1s, suspension_time: 2s }
  var switch = Switch(List.filled(port_count, access(10)), settings)
  limits = List.filled_by(port_count, _ => rng.below(3))
  for port, limit in limits { switch.set_station_limit(port, limit) }
  for _ in 0..200 {
    now += [0s, 0s, 1ms, 1s][rng.below(4)]
    if rng.below(20) == 0 { switch.flush_port(rng.below(port_count)) }
    bytes = frame(broadcast, u64(rng.below(12)), "")
    _ = switch.receive(rng.below(port_count), bytes, now, (_, _) => {})
    expect switch.station_count() <= limits.sum()
    for port, limit in limits { expect switch.station_count_on(port) <= limit }
  }
}

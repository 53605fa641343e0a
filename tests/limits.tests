// Checks what limits are for, without looking at how the switch counts.

import netswitch { Address, Port, Settings, Switch, access, broadcast, frame }
import random

const port_count = 4

fn random_switch(edit rng: random.Rng) -> Switch {
  settings = Settings { max_age: (1 + rng.below(20)) * 1s, suspension_time: 2s }
  Switch(List.filled(port_count, access(10)), settings)
}

fn pause(edit rng: random.Rng) -> Duration { [0s, 0s, 1ms, 1s][rng.below(4)] }

fn broadcast_from(edit switch: Switch, address: Address, port: Port, pause: Duration) -> Bool {
  switch.receive(port, frame(broadcast, address, ""), switch.now + pause, (_, _) => {}) == :flooded
}

test "limited ports never hold more of the table than their limits add up to" (seed: u32) {
  var rng = random.new(seed)
  var switch = random_switch(edit rng)
  limits = List.filled_by(port_count, _ => rng.below(3))
  for port, limit in limits { switch.set_station_limit(port, limit) }
  for _ in 0..200 {
    if rng.below(20) == 0 { switch.flush_port(rng.below(port_count)) }
    _ = broadcast_from(edit switch, u64(rng.below(12)), rng.below(port_count), pause(edit rng))
    expect switch.station_count() <= limits.sum()
    for port, limit in limits { expect switch.station_count_on(port) <= limit }
  }
}

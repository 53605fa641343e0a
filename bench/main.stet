// Times the switch on 60-byte frames, each of which is copied to an output buffer.

import netswitch { Address, Settings, StationLimit, Switch, access, broadcast, trunk }
import random

const frame_size = 60
const frames_per_run = 4_000_000
const station_ports = 48

// Port 48 is a trunk, and the others are in one network.
fn new_switch(settings: Settings) -> Switch {
  Switch(List.filled(station_ports, access(1)) + [trunk([1])], settings)
}

// Each frame has a sender's number and a receiver's. They arrive 1 us apart.
data Traffic { senders: List<u32>, receivers: List<u32> }

fn address_of(station: u32) -> Address { 0x02_00_00_00_00_00 + u64(station) }

// Returns the number of frames that left.
fn run(edit switch: Switch, traffic: Traffic) -> Int {
  var bytes = netswitch.frame(broadcast, 0, [u8(0); frame_size - 14])
  var buffer = [u8(0); frame_size + 4], sent = 0
  for at, sender in traffic.senders {
    (to, from) = (address_of(traffic.receivers[at]), address_of(sender))
    bytes.store_be64(0, (to << 16) | (from >> 32))
    bytes.store_be32(8, u32.wrap(from))
    _ = switch.receive(sender % station_ports, bytes, switch.now + 1us, (_, outgoing) => {
      outgoing.write_to(edit buffer)
      sent += Int(buffer[0] == 2)
    })
  }

  sent
}

// The first run fills the table, and the second is timed. Each station's port gets the `limit`.
fn time(name: Str, settings: Settings, traffic: Traffic, limit: StationLimit? = none) {
  var switch = new_switch(settings)
  for port in 0..station_ports { switch.set_station_limit(port, limit) }
  _ = run(edit switch, traffic)
  start = Clock.monotonic()
  sent = run(edit switch, traffic)
  nanoseconds = F64((Clock.monotonic() - start).micros()) * 1000.0 / F64(frames_per_run)
  copies = F64(sent) / F64(frames_per_run)
  Console.print(
    "{name.pad_end(36)}{nanoseconds.to_fixed(1).pad_start(6)} ns a frame, {copies.to_fixed(1)} copies"
  )
}

fn pick(edit rng: random.Rng, stations: Int) -> List<u32> {
  List.filled_by(frames_per_run, _ => u32(rng.below(stations)))
}

fn main() {
  var rng = random.new(1)
  for capacity in [1024, 65_536, 1 << 20] {
    senders = pick(edit rng, capacity)
    traffic = Traffic { senders, receivers: senders.reversed() }
    time("{capacity.with_commas()} known stations", Settings { capacity }, traffic)
    time("  with limits", Settings { capacity }, traffic, capacity.ceil_div(station_ports))
  }

  unknown = List.filled(frames_per_run, u32(5000))
  time("floods", Settings {}, Traffic { senders: pick(edit rng, 1024), receivers: unknown })

  // Each frame comes from a new station, and is for the one before. Another one ages out.
  senders = List.filled_by(frames_per_run, n => u32(n + 1))
  churn = Traffic { senders, receivers: senders.map(n => n - 1) }
  time("a new station in every frame", Settings { max_age: 1024us }, churn)
  time("  with limits", Settings { max_age: 1024us }, churn, limit: 1024)
}

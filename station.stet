// What the switch knows about one station, and the rule that tells moving from bouncing.

import ./segments { Port }

pub data MoveLimit { max_moves: u16, settle_time: Duration }

// The fields are narrow so that a station and its key take 32 bytes, which is half a cache line.
pub type Station {
  pub readonly heard_at: Duration,
  arrived_at: Duration,  // When it was first heard on `current` after being elsewhere.
  moves: u32,            // How often it has moved since it last stayed put for the settle time.
  current: u16,
  home: u16,  // Where it last settled, or else where it was first heard.
}

pub fn Station.new(port: Port, now: Duration) -> Station {
  Station { heard_at: now, arrived_at: now, moves: 0, current: u16(port), home: u16(port) }
}

pub fn Station.port(self) -> Port { @current }

// Records a frame from this station. Returns false if that would be one move too many, and then
// the station stays where it was, and `port` is the offender.
pub inline fn Station.hear(edit self, port: Port, now: Duration, limit: MoveLimit) -> Bool {
  // A station is where it was last heard, unless that frame was refused.
  claim if result {
    @current == port and @heard_at == now
  } else {
    @current == old @current and @heard_at == old @heard_at
  }

  // A port is never blamed for a station that's on it, or that's at home there.
  claim if not result {
    port != @current and port != @home and old @moves >= limit.max_moves
  }

  if port != @current and not @move_to(port, now, limit) { return false }
  @heard_at = now
  true
}

fn Station.move_to(edit self, port: Port, now: Duration, limit: MoveLimit) -> Bool {
  if now - @arrived_at >= limit.settle_time { @moves = 0 }

  // Time alone doesn't make a port its home. If it did, a cable that echoed a quiet station's last
  // frame would become its home, and its real port would get the blame.
  if @heard_at - @arrived_at >= limit.settle_time { @home = @current }

  if port != @home and @moves >= limit.max_moves {
    @moves = 0  // The other ports start afresh once the offender is cut off.
    return false
  }

  @moves += 1
  @current = u16(port)
  @arrived_at = now
  true
}

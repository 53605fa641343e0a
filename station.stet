// What the switch knows about one station, and the rule that tells moving from bouncing.

import ./census { Ties }
import ./segments { Port }

// The switch's settings that bear on moves and homes.
pub data MoveSettings { max_moves: u16, settle_time: Duration, max_age: Duration }

// Where a station was last heard.
type Whereabouts =
  | located(u16)
  | unlearned(u16)  // It was hurried, or the port was at its limit. More frames there aren't moves.
  | cut_off         // That port was since suspended, or gave it up.

// The fields are narrow so that a station and its key take 32 bytes, which is half a cache line.
pub type Station {
  pub readonly heard_at: Duration,
  pub readonly arrived_at: Duration,  // When it was first heard on `current` after being elsewhere.
  pub readonly moves: u16,            // Its moves since it last stayed put for the settle time.
  pub readonly home: u16,             // The port that's spared if its address bounces.
  current: Whereabouts,
}

// `ties` for a `proved require`. An importer can't take it that ordinary code returns, so a call of
// that there would stop one that has `must not panic` from releasing.
pub spec fn Station.spec_ties(self) -> Ties {
  Ties { home: Port(@home), location: if @current is :located(port) { Port(port) } else { none } }
}

// Whether it's located or at home on a port.
pub spec fn Station.is_tied_to(self, port: Port) -> Bool { @location() == port or @home == port }

// The moves that count against it at this time.
pub spec fn Station.recent_moves(self, now: Duration, settings: MoveSettings) -> Int {
  if now - @arrived_at >= settings.settle_time { 0 } else { @moves }
}

// Whether a frame with this station's address would make an offender of the port that it entered.
pub spec fn Station.blames(self, port: Port, now: Duration, settings: MoveSettings) -> Bool {
  @last_port() != port and port != @home and @recent_moves(now, settings) >= settings.max_moves
}

// Whether a frame comes too soon to show that the station is on a port away from its home. It may
// only be an echo from a loop of cables.
pub spec fn Station.is_hurried(self, port: Port, now: Duration, settings: MoveSettings) -> Bool {
  comes_after_silence = @last_port() != port and now - @heard_at >= settings.settle_time
  has_stayed = @last_port() == port and now - @arrived_at >= settings.settle_time
  port != @home and not comes_after_silence and not has_stayed
}

pub fn Station.new(port: Port, now: Duration) -> Station {
  claim result.location() == port
    and result.heard_at == now
    and result.home == port
    and result.moves == 0

  Station {
    heard_at: now,
    arrived_at: now,
    moves: 0,
    home: u16(port),
    current: :located(u16(port)),
  }
}

// Where it's located, which is where frames for it go.
pub fn Station.location(self) -> Port? {
  if @current is :located(port) { Port(port) } else { none }
}

// The ports that it's tied to, and that count it.
pub fn Station.ties(self) -> Ties {
  claim result == @spec_ties()

  Ties { home: Port(@home), location: @location() }
}

// Where it was last heard, whether or not it was learned there.
pub fn Station.last_port(self) -> Port? {
  match @current {
    :located(port) | :unlearned(port) => Port(port)
    :cut_off => none
  }
}

// Records a frame from this station. Returns false if that would be one move too many, and then
// the station stays where it was, and `port` is the offender. A frame that doesn't locate it still
// takes it from where it was, or frames for it would go to a port that it has left.
pub inline fn Station.hear(
  edit self,
  port: Port,
  now: Duration,
  settings: MoveSettings,
  may_learn: Bool,
) -> Bool {
  claim never panics
  claim result == not (old self).blames(port, now, settings)

  // A station is where it was last heard, unless that frame was refused.
  claim if result {
    @last_port() == port and @heard_at == now
  } else {
    @current == old @current and @heard_at == old @heard_at
  }

  // It's located there if it already was, if that's its home, or if the port may learn and the
  // frame isn't hurried. Otherwise it's located nowhere.
  claim if result {
    is_learned = may_learn and not (old self).is_hurried(port, now, settings)
    @location() == if is_learned or (old self).is_tied_to(port) { some(port) } else { none }
  }

  // A port is never blamed for a station that's on it, or that's at home there.
  claim if not result {
    @location() != port and port != @home and old @moves >= settings.max_moves
  }

  // Its home only changes when a port that has learned it hears it the maximum age after it came.
  claim @home
    == if result and @location() == port and now - @arrived_at >= settings.max_age {
      port
    } else {
      Port(old @home)
    }

  // Each move is counted, and starts the settle time again.
  claim if result and (old self).last_port() != port {
    @moves == min((old self).recent_moves(now, settings) + 1, 0xffff) and @arrived_at == now
  }

  claim if (old self).last_port() == port {
    @moves == old @moves and @arrived_at == old @arrived_at
  }

  claim if not result { @moves == 0 and @arrived_at == old @arrived_at }

  if @location() != port {
    is_move = @last_port() != port
    if is_move and not @count_move_to(port, now, settings) { return false }
    waited = now - if is_move { @heard_at } else { @arrived_at }
    is_learned = port == @home or may_learn and waited >= settings.settle_time
    @current = if is_learned { :located(u16(port)) } else { :unlearned(u16(port)) }
  }

  // Time alone doesn't make a port its home. If it did, a cable that echoed a quiet station's last
  // frame would become its home, and its real port would get the blame. Nor is the settle time
  // enough, since a frame can circle in a loop for as long as its destination is remembered.
  if @location() == port and now - @arrived_at >= settings.max_age { @home = u16(port) }

  @heard_at = now
  true
}

// `hear` as a value, since a claim can't make a call that edits.
pub spec fn Station.after_hearing(
  self,
  port: Port,
  now: Duration,
  settings: MoveSettings,
  may_learn: Bool,
) -> Station {
  var station = self
  _ = station.hear(port, now, settings, may_learn)
  station
}

// What's left of it once the stations that were last heard on a port are cut off, as they are when
// that's suspended or gives them up. If its address had only strayed there, its home has to be
// remembered, or the next port to echo the address would take that over.
pub spec fn Station.after_cutting_off(self, port: Port) -> Station? {
  claim if result is some(kept) { kept.home == @home }

  if @last_port() != port { return self }
  if @home == port { none } else { Station { ..self, current: :cut_off } }
}

// What's left of it once a port has given up its stations. That cuts them off, and the port also
// stops being the home of any that were last heard elsewhere.
pub spec fn Station.after_giving_up(self, port: Port) -> Station? {
  if @home != port { return @after_cutting_off(port) }
  if @current is :located(other) and other != port { Station { ..self, home: other } } else { none }
}

// The code for `after_cutting_off`. It returns none if the station is to be forgotten.
pub fn Station.cut_off_from(self, port: Port) -> Station? {
  claim never panics
  claim result == @after_cutting_off(port)

  if @last_port() != port { return self }
  if @home == port { none } else { Station { ..self, current: :cut_off } }
}

// The code for `after_giving_up`. It returns none if the station is to be forgotten.
pub fn Station.given_up_by(self, port: Port) -> Station? {
  claim never panics
  claim result == @after_giving_up(port)

  // One that's kept has no tie to the port, and is neither younger nor freer to move than it was.
  claim if result is some(kept) {
    kept.last_port() != port
      and kept.home != port
      and (kept.moves, kept.heard_at, kept.arrived_at) == (@moves, @heard_at, @arrived_at)
  }

  // No other port loses a station, or a station's home.
  claim if @location() is some(other) and other != port { result?.location() == other }
  claim if @home != port { result?.home == @home }

  if @last_port() == port { return @cut_off_from(port) }
  if @home == port { Station { ..self, home: u16(try @location()) } } else { self }
}

// A quick test, which is true of every station that the port would have to give up.
pub fn Station.mentions(self, port: Port) -> Bool { @home == port or @last_port() == port }

fn Station.count_move_to(edit self, port: Port, now: Duration, settings: MoveSettings) -> Bool {
  require @last_port() != port

  if now - @arrived_at >= settings.settle_time { @moves = 0 }
  if port != @home and @moves >= settings.max_moves {
    @moves = 0  // The other ports start afresh once the offender is cut off.
    return false
  }

  @moves = @moves.saturating_add(1)  // `max_moves` is never higher, so no more are needed.
  @arrived_at = now
  true
}

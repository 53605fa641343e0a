// A learning Ethernet switch with virtual networks, for simulated networks.

pub module

part rules

import ./frames
import ./segments { Segments }
import ./station { MoveSettings, Station }
import ./stations { Stations }
import ./suspensions { Suspensions }
import ./wire

pub type Address = frames.Address
pub type Vlan = frames.Vlan
pub type Frame = frames.Frame
pub type Port = segments.Port
pub type Membership = segments.Membership

// The address that reaches every station in a virtual network.
pub const broadcast: Address = 0xffff_ffff_ffff

// A port for a station, which belongs to one network and sends its frames without tags.
pub fn access(vlan: Vlan) -> Membership {
  claim result.untagged == vlan and every id: Vlan { result.carries(id) == (id == vlan) }

  Membership { untagged: vlan }
}

// A port for a cable that several networks share. Frames on it are tagged, apart from those of the
// `native` network, if it has one.
pub fn trunk(take vlans: List<Vlan>, native: Vlan? = none) -> Membership {
  claim result.untagged == native
  claim every id: Vlan { result.carries(id) == (native == id or vlans.has(id)) }

  Membership { untagged: native, tagged: vlans }
}

pub type Period = Duration where it > 0s

// A port stops learning once this many stations are located or at home on it.
pub type StationLimit = Int where it >= 0

pub data Settings {
  // The most stations that the table holds. Its memory is all taken at the start.
  capacity: Size = 1024,
  // A station is forgotten once it has been silent for this long. One that moves keeps its old
  // home for this long.
  max_age: Period = 5m,
  // A station may move this many times in a row. After that, a port that takes its address away
  // from its home is suspended.
  max_moves: u16 = 5,
  // Staying on a port for this long starts the count of moves again. Away from its home, a
  // station is only located if it was silent for this long before it came, or has stayed this long.
  settle_time: Period = 1s,
  // How long a port stays out of use in a network where it's suspended.
  suspension_time: Period = 1m,
}

// What the switch did with a frame.
pub type Outcome =
  | forwarded(Port)  // It left by its station's port alone.
  | flooded          // It left by every other port of its network.
  | dropped(Reason)
  | bounced  // Its source address keeps jumping. It was dropped, and got its port suspended.

pub type Reason =
  | suspended     // It has no fault of its own, and its port is up, but suspended in its network.
  | too_short     // It ends inside its header.
  | group_source  // Its source is a broadcast or multicast address.
  | nested_tag    // It has two tags, and the second could take it into another network.
  | wrong_vlan    // Its network isn't one of its port's, or it has no tag and the port needs one.
  | same_port     // Its station is on the port that it entered, and so has already seen it.
  | down          // It has no fault of its own, but its port is down.

// It never reads a clock. `now` is the latest time that it was given, counted from the start of
// the simulation, and what its methods report is as of that time.
pub type Switch {
  settings: Settings,
  segments: Segments,
  stations: Stations,
  station_limits: List<StationLimit?>,  // For each port.
  down: List<Bool>,                     // For each port.
  suspensions: Suspensions,
  pub readonly now: Duration = 0s,
}
  claim 0s <= @stations.latest <= @now and @stations.capacity() == @settings.capacity
  claim @stations.port_count() == @ports().size
  claim @down.size == @ports().size and @station_limits.size == @ports().size
  claim @suspensions.port_count() == @ports().size
  claim every port: Port {
    every vlan: Vlan { @suspensions.covers(port, vlan) == @is_member(port, vlan) }
  }
  // Each station in the table was heard lately, and can only be on a working port of its network.
  claim every vlan: Vlan {
    every address: Address {
      if @stations.find(vlan, address) is some(known) {
        (if known.location() is some(port) {
          @is_up_in(port, vlan) and not @is_suspended_in(port, vlan, @now)
        })
          and @now - known.heard_at < @settings.max_age
          and known.heard_at >= 0s
          and not frames.is_group(address)
      }
    }
  }
  // This holds of a new switch, and so of every one. As a claim on the type, it would make the
  // proof of `relay` too long for an importer.
  claim every pub method {
    if (old self).are_homes_up() { @are_homes_up() }
  }
  claim every pub method {
    @settings == old @settings and @ports().size == (old self).ports().size
  }
  // A port's count never rises while it's at or over its limit.
  claim every pub method {
    every port: Port {
      if (old self).has_reached_limit(port) {
        @count_tied_to(port) <= (old self).count_tied_to(port)
      }
    }
  }
  claim every pub method except [set_membership] { @ports() == (old self).ports() }
  claim every pub method except [take_down, bring_up] { @down == old @down }
  claim every pub method except [set_station_limit] { @station_limits == old @station_limits }

// Makes a switch with one port for each item of `ports`, numbered from 0.
pub fn Switch.new(ports: [Membership], settings: Settings = Settings {}) -> Switch {
  require ports.size <= segments.max_ports
  claim result.ports() == ports and result.settings == settings and result.now == 0s
  claim result.are_homes_up()
  claim every port in 0..ports.size { result.is_up(port) and not result.is_suspended(port) }
  claim every port: Port { result.limit_of(port) is none }
  claim every vlan: Vlan {
    every address: Address { result.locate(vlan, address) is none }
  }

  Switch {
    settings,
    segments: Segments(ports),
    stations: Stations(settings.capacity, ports.size),
    station_limits: List<StationLimit?>.filled(ports.size, none),
    down: List.filled(ports.size, false),
    suspensions: Suspensions(ports),
  }
}

pub fn Switch.port_count(self) -> Size {
  claim result == @ports().size

  @segments.port_count()
}

// How many of the table's places are taken.
pub fn Switch.station_count(self) -> Size {
  claim result == @stations.count()

  @stations.count()
}

// How many stations are located or at home on a port, in all of its networks together.
pub inline fn Switch.station_count_on(self, port: Port) -> Int {
  require port < @port_count()
  claim never allocates
  claim never panics
  claim result == @count_tied_to(port) and result >= 0

  @stations.count_on(port)
}

pub fn Switch.station_limit(self, port: Port) -> StationLimit? {
  require port < @port_count()
  claim never allocates
  claim never panics
  claim result == @limit_of(port)

  @station_limits[port]
}

// Gives a port a limit, or takes it away if that's none. Nobody is forgotten, even if the port
// already has more stations than that.
pub fn Switch.set_station_limit(edit self, port: Port, limit: StationLimit?) {
  require port < @port_count()
  claim never allocates
  claim never panics
  claim identical(self, Switch { ..old self, station_limits: @station_limits })
  claim every other: Port {
    @limit_of(other) == if other == port { limit } else { (old self).limit_of(other) }
  }

  @station_limits[port] = limit
}

// Whether a port is under its limit, or has none.
inline fn Switch.may_learn(self, port: Port) -> Bool {
  require port < @port_count()
  claim result == not @has_reached_limit(port)

  limit = @station_limits[port] else return true
  @station_count_on(port) < limit
}

// The port where a station was last heard, if it was learned there and that port hasn't since given
// it up or been suspended in its network.
pub fn Switch.locate(self, vlan: Vlan, address: Address) -> Port? {
  claim never panics
  claim result == @recall(vlan, address, @now)?.location()

  @stations.locate(vlan, address)
}

// Whether a port is suspended in `vlan`, and so carries nothing in or out in that network. Without
// a `vlan`, it says whether the port is suspended in any.
pub inline fn Switch.is_suspended(self, port: Port, vlan: Vlan? = none) -> Bool {
  require port < @port_count()
  claim never panics
  claim result == match vlan {
    some(id) => @is_suspended_in(port, id, @now)
    none => @is_suspended_in_any(port, @now)
  }

  claim if vlan is some(id) and not @is_member(port, id) { not result }

  if not @still_lasts(@suspensions.latest_start(port)) { return false }
  id = vlan else return true
  @still_lasts(@suspensions.get(port, id))
}

// Passing the time and the setting down to `Suspensions` for this makes a flood about 5% slower.
fn Switch.still_lasts(self, start: Duration?) -> Bool {
  start is some(since) and @now - since < @settings.suspension_time
}

// Ends a port's suspension in `vlan` early, if it has one. Without a `vlan`, it ends them all.
pub fn Switch.resume(edit self, port: Port, vlan: Vlan? = none) {
  require port < @port_count()
  claim never panics
  claim every other: Port {
    every id: Vlan {
      @suspended_since(other, id)
        == if other == port and (vlan is none or vlan == id) {
          none
        } else {
          (old self).suspended_since(other, id)
        }
    }
  }

  claim identical(@stations, old @stations) and @now == old @now

  @suspensions.end(port, vlan)
}

// Frames for the network's stations on this port are flooded from now on, in case there's another
// way to them.
fn Switch.suspend(edit self, port: Port, vlan: Vlan) {
  require port < @port_count()
  proved require @is_member(port, vlan)
  claim never panics
  claim every other: Port {
    every id: Vlan {
      @suspended_since(other, id)
        == if other == port and id == vlan {
          some(@now)
        } else {
          (old self).suspended_since(other, id)
        }
    }
  }

  claim every id: Vlan {
    every address: Address {
      before = (old @stations).find(id, address)
      @stations.find(id, address)
        == if id == vlan { before?.after_cutting_off(port) } else { before }
    }
  }

  claim every other: Port { @count_tied_to(other) <= (old self).count_tied_to(other) }

  @suspensions.start(port, vlan, @now)
  @stations.cut_off(vlan, port)
}

pub inline fn Switch.is_down(self, port: Port) -> Bool {
  require port < @port_count()
  claim never panics
  claim result == not @is_up(port)

  @down[port]
}

// The port gives up its stations, and carries nothing in or out until it's brought up. Its
// suspensions run on.
pub fn Switch.take_down(edit self, port: Port) {
  require port < @port_count()
  claim never allocates
  claim never panics
  claim identical(self, Switch { ..old self, stations: @stations, down: @down })
  claim every other: Port { @is_up(other) == (other != port and (old self).is_up(other)) }
  claim if (old self).is_up(port) {
    every vlan: Vlan {
      every address: Address {
        @stations.find(vlan, address) == (old @stations).find(vlan, address)?.after_giving_up(port)
      }
    }
  } else {
    identical(self, old self)
  }

  if @down[port] { return }
  @flush_port(port)
  @down[port] = true
}

pub fn Switch.bring_up(edit self, port: Port) {
  require port < @port_count()
  claim never allocates
  claim never panics
  claim identical(self, Switch { ..old self, down: @down })
  claim every other: Port { @is_up(other) == (other == port or (old self).is_up(other)) }

  @down[port] = false
}

// Whether `vlan` is one of a port's networks, even if the port is down or suspended.
pub fn Switch.carries(self, port: Port, vlan: Vlan) -> Bool {
  require port < @port_count()
  claim never panics
  claim result == @is_member(port, vlan)

  @segments.has(vlan, port)
}

// The network that a port sends untagged, if it has one.
pub fn Switch.untagged_on(self, port: Port) -> Vlan? {
  require port < @port_count()
  claim never panics
  claim result == @ports()[port].untagged

  @segments.untagged_on(port)
}

// Gives a port other networks. In each one that it loses, it gives up its stations and its
// suspension ends. This is the only change that may allocate.
pub fn Switch.set_membership(edit self, port: Port, membership: Membership) {
  require port < @port_count()
  claim never panics
  claim @ports() == (old self).ports().with_item_at(port, membership) and @now == old @now
  claim every other: Port {
    every vlan: Vlan {
      is_kept = (old self).is_member(port, vlan) and membership.carries(vlan)
      @suspended_since(other, vlan)
        == if other != port or is_kept { (old self).suspended_since(other, vlan) } else { none }
    }
  }

  claim if (old self).are_homes_up() {
    every vlan: Vlan {
      every address: Address {
        before = (old @stations).find(vlan, address)
        is_lost = (old self).is_member(port, vlan) and not membership.carries(vlan)
        @stations.find(vlan, address)
          == if is_lost { before?.after_giving_up(port) } else { before }
      }
    }
  }

  @segments.set_membership(port, membership)
  @suspensions.set_membership(port, membership)
  @stations.give_up(port, id => Vlan.of(id) is some(vlan) and not @segments.has(vlan, port))
}

// Forgets every station of `vlan`, even one whose location is unknown. Without a `vlan`, it empties
// the table.
pub fn Switch.flush(edit self, vlan: Vlan? = none) {
  claim never allocates
  claim never panics
  claim identical(self, Switch { ..old self, stations: @stations })
  claim every id: Vlan {
    every address: Address {
      @stations.find(id, address)
        == if vlan is none or vlan == id { none } else { (old @stations).find(id, address) }
    }
  }

  @stations.flush(vlan)
}

// Makes a port give up its stations in `vlan`. Without a `vlan`, it does so in every network.
pub fn Switch.flush_port(edit self, port: Port, vlan: Vlan? = none) {
  require port < @port_count()
  claim never allocates
  claim never panics
  claim identical(self, Switch { ..old self, stations: @stations })
  claim if (old self).are_homes_up() {
    every id: Vlan {
      every address: Address {
        before = (old @stations).find(id, address)
        @stations.find(id, address)
          == if @is_member(port, id) and (vlan is none or vlan == id) {
            before?.after_giving_up(port)
          } else {
            before
          }
      }
    }
  }

  @stations.give_up(port, id => vlan is none or vlan == id)
}

fn Switch.move_settings(self) -> MoveSettings {
  MoveSettings {
    max_moves: @settings.max_moves,
    settle_time: @settings.settle_time,
    max_age: @settings.max_age,
  }
}

// Lets time pass without a frame. `receive` does this too, so it's only needed before a query.
pub inline fn Switch.advance_to(edit self, now: Duration) {
  require now >= @now
  claim never allocates
  claim never panics
  claim @now == now and identical(@suspensions, old @suspensions)
  claim every vlan: Vlan {
    every address: Address {
      @stations.find(vlan, address) == (old self).recall(vlan, address, now)
    }
  }

  claim every port: Port { @count_tied_to(port) <= (old self).count_tied_to(port) }

  @now = now
  @stations.forget_silent(now - @settings.max_age)
}

// Handles a frame that entered by `port` at the time `now`. It calls `send` for each port that the
// frame leaves by, lowest first, with the frame as it should appear on that cable. If `send` fails,
// so does this, and the remaining ports get nothing.
pub inline fn Switch.receive<E>(
  edit self,
  port: Port,
  bytes: [u8],
  now: Duration,
  send: fn(Port, Frame) fails E,
) -> Outcome fails E {
  spec network = (old self).network_of(port, bytes)
  spec refusal = (old self).refusal(port, bytes, now)
  spec bounces = (old self).bounces(port, bytes, now)
  spec sender = (old self).sender_of(port, bytes, now)

  require port < @port_count(), now >= @now
  claim @now == now

  // # What leaves

  // A frame never leaves by the port that it entered, or as part of another network. `relay` in
  // proved.stet claims that of the bytes that one `send` gets, and this holds with any.
  claim before Switch.transmit(_, exit, vlan) { exit != port and vlan == network }

  // The outcome tells the truth about what left.
  claim if succeeds and result is :dropped(_) | :bounced { Switch.transmit never called }
  claim if succeeds and result is :forwarded(exit) {
    Switch.transmit.calls.size == 1 and Switch.transmit(exit: exit) called
  }

  // A frame is only dropped for the reason that's given.
  claim if succeeds {
    if refusal is some(reason) {
      result == :dropped(reason)
    } else if bounces {
      result == :bounced
    } else if wire.destination(bytes) == wire.source(bytes)
        and @sender_of(port, bytes, now) is not none {
      result == :dropped(:same_port)
    } else {
      network is some(vlan)
        and result == match @locate(vlan, wire.destination(bytes)) {
          none => :flooded
          some(exit) => if exit == port { :dropped(:same_port) } else { :forwarded(exit) }
        }
    }
  }

  // # Its sender

  // It's now located on this port, unless it's new and the table is full, or it wasn't located or
  // at home here and either the port has reached its limit or the frame is hurried.
  claim if refusal is none and not bounces {
    if @sender_of(port, bytes, now) is some(after) {
      is_hurried = sender?.is_hurried(port, now, @spec_move_settings()) == true
      after.last_port() == port
        and after.heard_at == now
        and (after.location() == port
          or after.location() is none
            and sender?.is_tied_to(port) == false
            and (@has_reached_limit(port) or is_hurried))
    } else {
      sender is none and (@is_full() or @has_reached_limit(port))
    }
  }

  // If the frame bounces, it stays where it was, and is no less silent.
  claim if bounces {
    after = @sender_of(port, bytes, now)
    after?.location() == sender?.location() and after?.heard_at == sender?.heard_at
  }

  // Either way, `Station.hear` decides its home and its count of moves, by the switch's settings.
  claim if refusal is none and @sender_of(port, bytes, now) is some(after) {
    after == match sender {
      none => Station(port, now)
      some(known) => known.after_hearing(port, now, @spec_move_settings(), after.location() == port)
    }
  }

  // If the frame adds it to the table or to this port's count, that count is within the limit.
  claim if @sender_of(port, bytes, now) is some(after)
      and (sender is none or sender?.is_tied_to(port) == false and after.is_tied_to(port)) {
    after.location() == port and if @limit_of(port) is some(most) { @count_tied_to(port) <= most }
  }

  // # Everything else
  // By these two, trouble in one network never reaches another.

  // No other station is added or changed, unless this port is now suspended in its network.
  claim every vlan: Vlan {
    every address: Address {
      before = (old self).recall(vlan, address, now)
      (old self).is_from(port, bytes, now, vlan, address)
        or @recall(vlan, address, now)
          == if bounces and vlan == network { before?.after_cutting_off(port) } else { before }
    }
  }

  // Only an offending port is suspended, in the frame's network, and that time starts now.
  claim every other: Port {
    every vlan: Vlan {
      is_offender = bounces and other == port and vlan == network
      @suspended_since(other, vlan)
        == if is_offender { some(now) } else { (old self).suspended_since(other, vlan) }
    }
  }

  // # Harm that must never happen
  // These follow from the rules above, as station.stet defines their terms. They stay because a
  // mistake in those terms would leave the rules true, and make these false.

  // Nothing that other ports have sent, and no limit, can keep a station from being found at home.
  claim if refusal is none and sender?.home == port {
    not bounces and @sender_of(port, bytes, now)?.location() == port
  }

  // Whatever happens on this port, a station that's at home on another one keeps that home, unless
  // it has now been on this one for the maximum age.
  claim every vlan: Vlan {
    every address: Address {
      if (old self).recall(vlan, address, now) is some(before) and before.home != port {
        @recall(vlan, address, now) is some(after)
          and (after.home == before.home
            or after.home == port
              and before.last_port() == port
              and after.location() == port
              and now - before.arrived_at >= @settings.max_age)
      }
    }
  }

  @advance_to(now)
  incoming = frames.parse(bytes) else return :dropped(:too_short)
  if frames.is_group(incoming.source()) { return :dropped(:group_source) }
  if incoming.has_nested_tag() { return :dropped(:nested_tag) }
  vlan = @segments.classify(port, incoming.vlan_id()) else return :dropped(:wrong_vlan)
  if @is_down(port) { return :dropped(:down) }
  if @is_suspended(port, vlan) { return :dropped(:suspended) }

  if not @stations.learn(vlan, incoming.source(), port, now, @move_settings(), @may_learn(port)) {
    @suspend(port, vlan)
    return :bounced
  }

  @forward(port, vlan, incoming, send)
}

// The prover doesn't look inside this for `receive`, so these claims repeat what that needs.
inline fn Switch.forward<E>(
  self,
  port: Port,
  vlan: Vlan,
  incoming: Frame,
  send: fn(Port, Frame) fails E,
) -> Outcome fails E {
  spec location = @stations.route(vlan, incoming.destination(), incoming.source())

  proved require @is_member(port, vlan)
  claim before Switch.transmit(_, exit, network) { exit != port and network == vlan }

  // A known station's frame leaves by that station's port or by none, and any other is flooded.
  claim before Switch.transmit(_, exit) { location is none or location == exit }
  claim if location is not none { Switch.transmit.calls.size <= 1 }
  claim if location == port { Switch.transmit never called }
  claim if succeeds and location is some(exit) and exit != port {
    Switch.transmit.calls.size == 1 and Switch.transmit(exit: exit) called
  }

  claim if succeeds {
    result == match location {
      none => :flooded
      some(exit) => if exit == port { :dropped(:same_port) } else { :forwarded(exit) }
    }
  }

  // A flood skips no working port of the network but its own, so it misses none.
  claim if succeeds {
    every exit: Port {
      not segments.visit_port(exit) returned _
        or exit == port
        or not @is_up(exit)
        or @is_suspended_in(exit, vlan, @now)
        or Switch.transmit(exit: exit) returned _
    }
  }

  claim if succeeds and location is none {
    every exit in 0..@port_count() {
      if exit != port and @is_up_in(exit, vlan) and not @is_suspended_in(exit, vlan, @now) {
        Switch.transmit(exit: exit) returned _
      }
    }
  }

  // A group address is never learned, so it's flooded as an unknown station's is.
  if @stations.route(vlan, incoming.destination(), incoming.source()) is some(exit) {
    if exit == port { return :dropped(:same_port) }
    @transmit(exit, vlan, incoming, send)
    return :forwarded(exit)
  }

  @segments.each_member(vlan, exit => {
    if exit != port and not @is_down(exit) and not @is_suspended(exit, vlan) {
      @transmit(exit, vlan, incoming, send)
    }
  })

  :flooded
}

// The claims here about where frames go are about calls of this. Those in proved.stet see `send`.
inline fn Switch.transmit<E>(
  self,
  exit: Port,
  vlan: Vlan,
  incoming: Frame,
  send: fn(Port, Frame) fails E,
) fails E {
  send(
    exit,
    if @segments.untagged_on(exit) == vlan { incoming.untagged() } else { incoming.tagged(vlan) },
  )
}

// Builds a frame, with a tag if it's given a `vlan`. The default EtherType is the one that IEEE 802
// sets aside for experiments.
pub fn frame(
  to: Address,
  from: Address,
  payload: [u8],
  vlan: Vlan? = none,
  ethertype: u16 = 0x88b5,
) -> List<u8> {
  addresses = concat([to.be_bytes()[2..], from.be_bytes()[2..]])
  body = concat([ethertype.be_bytes(), payload])
  Frame { addresses, tag: vlan.map(id => u16(id)), body }.bytes()
}

// Reads a frame's parts, as a station would. Returns none if it's too short to have a header.
pub fn parse(bytes: [u8]) -> Frame? { frames.parse(bytes) }

// The terms that the switch's claims are written in. They look at raw bytes and at the memberships
// that the switch was given, and none of this is ever built. Those that take `now` say how things
// will stand at that time, if no frame comes first.

part of netswitch

// The membership that each port was last given.
pub spec fn Switch.ports(self) -> [Membership] { @segments.ports }

pub spec fn Switch.is_member(self, port: Port, vlan: Vlan) -> Bool {
  port < @ports().size and @ports()[port].carries(vlan)
}

pub spec fn Switch.is_up(self, port: Port) -> Bool { port < @down.size and not @down[port] }

pub spec fn Switch.is_up_in(self, port: Port, vlan: Vlan) -> Bool {
  @is_up(port) and @is_member(port, vlan)
}

// The network that these bytes belong to on a port's cable, if it's one of that port's.
pub spec fn Switch.network_of(self, port: Port, bytes: [u8]) -> Vlan? {
  if port >= @ports().size or not wire.is_whole(bytes) { return none }
  id = wire.vlan_id(bytes)
  if id == 0 { return @ports()[port].untagged }
  if id <= 4094 and @is_member(port, id) { id } else { none }
}

// When a port was last suspended in a network, unless it has been resumed since.
pub spec fn Switch.suspended_since(self, port: Port, vlan: Vlan) -> Duration? {
  @suspensions.start_of(port, vlan)
}

pub spec fn Switch.is_suspended_in(self, port: Port, vlan: Vlan, now: Duration) -> Bool {
  @suspended_since(port, vlan) is some(since) and now - since < @settings.suspension_time
}

// Whether a port is suspended in any network.
pub spec fn Switch.is_suspended_in_any(self, port: Port, now: Duration) -> Bool {
  any vlan: Vlan { @is_suspended_in(port, vlan, now) }
}

// What the switch knows about a station, unless that has been silent for too long.
internal spec fn Switch.recall(self, vlan: Vlan, address: Address, now: Duration) -> Station? {
  known = try @stations.find(vlan, address)
  if now - known.heard_at < @settings.max_age { known } else { none }
}

// Whether each station's home is up and in its network, though it may be suspended there. So is the
// port where it was last heard, which may yet become its home.
pub spec fn Switch.are_homes_up(self) -> Bool {
  every vlan: Vlan {
    every address: Address {
      if @stations.find(vlan, address) is some(known) {
        @is_up_in(known.home, vlan) and if known.last_port() is some(port) { @is_up_in(port, vlan) }
      }
    }
  }
}

pub spec fn Switch.is_full(self) -> Bool { @station_count() == @settings.capacity }

pub spec fn Switch.limit_of(self, port: Port) -> StationLimit? {
  if port < @station_limits.size { @station_limits[port] } else { none }
}

// The number of stations that are located or at home on a port.
pub spec fn Switch.count_tied_to(self, port: Port) -> Int { @stations.count_tied_to(port) }

pub spec fn Switch.has_reached_limit(self, port: Port) -> Bool {
  @limit_of(port) is some(limit) and @count_tied_to(port) >= limit
}

// Why a frame is turned away before the switch learns from it.
pub spec fn Switch.refusal(self, port: Port, bytes: [u8], now: Duration) -> Reason? {
  if not wire.is_whole(bytes) { return :too_short }
  if bytes[6] % 2 == 1 { return :group_source }
  if wire.body(bytes)[0] == 0x81 and wire.body(bytes)[1] == 0 { return :nested_tag }
  vlan = @network_of(port, bytes) else return :wrong_vlan
  if not @is_up(port) { return :down }
  if @is_suspended_in(port, vlan, now) { :suspended } else { none }
}

// What the switch knows about the station whose address a frame gives as its source.
internal spec fn Switch.sender_of(self, port: Port, bytes: [u8], now: Duration) -> Station? {
  vlan = try @network_of(port, bytes)
  @recall(vlan, wire.source(bytes), now)
}

// Whether a frame isn't turned away, and has this network and source address.
pub spec fn Switch.is_from(
  self,
  port: Port,
  bytes: [u8],
  now: Duration,
  vlan: Vlan,
  address: Address,
) -> Bool {
  @refusal(port, bytes, now) is none
    and @network_of(port, bytes) == vlan
    and wire.source(bytes) == address
}

// Whether a frame gets its port suspended.
pub spec fn Switch.bounces(self, port: Port, bytes: [u8], now: Duration) -> Bool {
  @refusal(port, bytes, now) is none
    and @sender_of(port, bytes, now) is some(known)
    and known.blames(port, now, @spec_move_settings())
}

// What `move_settings` has to return. The claims don't call that, or they'd share its mistakes.
internal spec fn Switch.spec_move_settings(self) -> MoveSettings {
  MoveSettings {
    max_moves: @settings.max_moves,
    settle_time: @settings.settle_time,
    max_age: @settings.max_age,
  }
}

// These three are older names, which stay because an importer's claims may use them.

pub spec fn Switch.tied_to(self, port: Port) -> Int { @count_tied_to(port) }

pub spec fn Switch.is_suspended_at(self, port: Port, now: Duration) -> Bool {
  @is_suspended_in_any(port, now)
}

pub spec fn Switch.has_sound_homes(self) -> Bool { @are_homes_up() }

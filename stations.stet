// Where each station was last heard. The same address in two networks is two stations.

import ./agenda { Agenda, Reminder, canceled }
import ./census { Census, is_tied }
import ./fixed_map { FixedMap, Id }
import ./frames { Address, Vlan }
import ./segments { Port }
import ./station { MoveSettings, Station }

// The agenda has one reminder for each station. A frame only writes the time in its station's
// entry, and the reminder catches up when it falls due. So a busy station costs the agenda little,
// and the table is never searched for silent ones.
pub type Stations {
  entries: FixedMap<Station>,
  agenda: Agenda,
  census: Census,
  pub readonly latest: ProofOnly<Duration>,  // When a station was last heard.
}
  claim @agenda.capacity() == @entries.capacity
  claim every id: Id { @entries.value_of(id) is none or 1 <= id / (1 << 48) <= 4094 }
  claim are_reminders_of(@agenda.reminders(), @entries)
  claim every id: Id {
    if @entries.value_of(id) is some(station) { station.heard_at <= @latest }
  }
  claim is_census_of(@census, @entries)
  claim every method { @port_count() == (old self).port_count() }

// Whether each station is counted for just the ports where it's located or at home.
spec fn is_census_of(census: Census, entries: FixedMap<Station>) -> Bool {
  opaque

  every id: Id { census.ties_of(id) == entries.value_of(id)?.spec_ties() }
}

spec fn no_count_rose(before: Census, after: Census) -> Bool {
  every port: Port { after.count_tied_to(port) <= before.count_tied_to(port) }
}

// Whether each station has one reminder, which isn't later than when it was last heard.
spec fn are_reminders_of(reminders: [Reminder], entries: FixedMap<Station>) -> Bool {
  reminders.size == entries.size
    and (every id: Id {
      reminders.count(each => each.id == id) == Int(entries.value_of(id) is not none)
    })
    and every reminder in reminders {
      entries.value_of(reminder.id) is some(station) and reminder.heard_at <= station.heard_at
    }
}

// What the table knows about a station.
pub spec fn Stations.find(self, vlan: Vlan, address: Address) -> Station? {
  @entries.value_of(station_id(vlan, address))
}

pub spec fn Stations.capacity(self) -> Int { @entries.capacity }

pub spec fn Stations.port_count(self) -> Int { @census.port_count() }

// The number of stations in the table that are located or at home on a port. See `is_census_of`.
pub spec fn Stations.count_tied_to(self, port: Port) -> Int { @census.count_tied_to(port) }

fn station_id(vlan: Vlan, address: Address) -> Id {
  // Both can be read back from it, so no two stations share an entry.
  claim result / (1 << 48) == vlan and result % (1 << 48) == address

  (u64(vlan) << 48) | address
}

fn vlan_of(id: Id) -> Int {
  claim result == id / (1 << 48)

  Int(id >> 48)
}

pub fn Stations.new(capacity: Size, port_count: Size) -> Stations {
  claim result.count() == 0 and result.capacity() == capacity and result.latest == 0s
  claim result.port_count() == port_count
  claim every vlan: Vlan {
    every address: Address { result.find(vlan, address) is none }
  }

  blank = Station(0, 0s)
  Stations {
    entries: FixedMap<Station>.new(capacity, blank),
    agenda: Agenda(capacity),
    census: Census(port_count),
    latest: proof_only(0s),
  }
}

pub fn Stations.count(self) -> Size { @entries.size }

pub inline fn Stations.count_on(self, port: Port) -> Int {
  proved require port < @port_count()
  claim never panics
  claim result == @count_tied_to(port)

  @census.count_on(port)
}

pub inline fn Stations.locate(self, vlan: Vlan, address: Address) -> Port? {
  claim never panics
  claim result == @find(vlan, address)?.location()

  (try @entries.get(station_id(vlan, address))).location()
}

// The port that a frame is for, or none if it's to be flooded. A station that sends to itself has
// just shown where it is, even if it wasn't learned there.
pub inline fn Stations.route(self, vlan: Vlan, to: Address, from: Address) -> Port? {
  claim never panics
  claim result
    == if to == from { @find(vlan, to)?.last_port() } else { @find(vlan, to)?.location() }

  known = try @entries.get(station_id(vlan, to))
  if to == from { known.last_port() } else { known.location() }
}

// Records that a station was heard on a port. A full table takes no new stations, so that a stream
// of made-up addresses can't push out real ones, but it still follows those that move.
// Unless `may_learn` is true, the port gains no station that it doesn't already count.
// Returns false if the address is bouncing, and this port is the offender.
pub inline fn Stations.learn(
  edit self,
  vlan: Vlan,
  address: Address,
  port: Port,
  now: Duration,
  settings: MoveSettings,
  may_learn: Bool,
) -> Bool {
  spec before = (old self).find(vlan, address)
  spec has_room = may_learn and (old self).count() < (old self).capacity()

  proved require now >= @latest and port < @port_count()
  claim never panics
  claim @latest == now and @capacity() == (old self).capacity()
  claim @count() == (old self).count() + Int(before is none and has_room)
  claim every other: Port {
    @count_tied_to(other)
      == (old self).count_tied_to(other)
        - Int(before?.is_tied_to(other) == true)
        + Int(@find(vlan, address)?.is_tied_to(other) == true)
  }

  claim result == not (before is some(station) and station.blames(port, now, settings))
  claim @find(vlan, address) == match before {
    some(station) => some(station.after_hearing(port, now, settings, may_learn))
    none => if has_room { some(Station(port, now)) } else { none }
  }

  claim every other_vlan: Vlan {
    every other: Address {
      (other_vlan == vlan and other == address)
        or @find(other_vlan, other) == (old self).find(other_vlan, other)
    }
  }

  @latest = proof_only(now)
  id = station_id(vlan, address)
  if edit @entries.get(id) is some(known) {
    // Nearly every frame is from a station that's located at home, which changes no count.
    if known.home == port and known.location() == port {
      return known.hear(port, now, settings, may_learn)
    }

    from = known.ties()
    if not known.hear(port, now, settings, may_learn) { return false }
    @census.move(id, from, to: known.ties())
    return true
  }

  if may_learn and not @entries.is_full() {
    station = Station(port, now)
    @entries.add(id, station)
    @agenda.add_newest(Reminder { id, heard_at: now })
    @census.move(id, from: none, to: station.ties())
  }

  true
}

// Cuts off the stations of one network that were last heard on this port. One that's at home
// elsewhere keeps its entry, and the others are forgotten. It looks at each reminder in the agenda.
pub fn Stations.cut_off(edit self, network: Vlan, port: Port) {
  claim never panics
  claim @latest == old @latest and @capacity() == (old self).capacity()
  claim no_count_rose(old @census, @census)
  claim every vlan: Vlan {
    every address: Address {
      before = (old self).find(vlan, address)
      @find(vlan, address) == if vlan == network { before?.after_cutting_off(port) } else { before }
    }
  }

  @revise(
    vlan => vlan == network,
    known => known.last_port() == port,
    known => known.cut_off_from(port),
  )
}

// Makes a port give up its stations, in the networks for which `is_affected` is true. It takes no
// longer for many networks than for one.
pub fn Stations.give_up(edit self, port: Port, is_affected: pure fn(Int) -> Bool) {
  claim never panics
  claim @latest == old @latest and @capacity() == (old self).capacity()
  claim no_count_rose(old @census, @census)
  claim every vlan: Vlan {
    every address: Address {
      before = (old self).find(vlan, address)
      @find(vlan, address) == if is_affected(vlan) { before?.after_giving_up(port) } else { before }
    }
  }

  @revise(is_affected, known => known.mentions(port), known => known.given_up_by(port))
}

// Forgets every station of one network, or of them all.
pub fn Stations.flush(edit self, network: Vlan?) {
  claim never panics
  claim @latest == old @latest and @capacity() == (old self).capacity()
  claim no_count_rose(old @census, @census)
  claim every vlan: Vlan {
    every address: Address {
      @find(vlan, address)
        == if network is none or network == vlan { none } else { (old self).find(vlan, address) }
    }
  }

  @revise(vlan => network is none or network == vlan, _ => true, _ => none)
}

// Each station that's picked in an affected network is replaced with what `revised` makes of it, or
// forgotten if that's none. Lookups take most of the time in a large table, so there's only one
// pass of them, and none for the other networks.
//
// `revised` has to leave `heard_at` alone, and tie no station to a new port, which the proof sees
// in each caller's closure. Saying so in a `proved require` stops an importer that has
// `must not panic` from releasing.
fn Stations.revise(
  edit self,
  is_affected: pure fn(Int) -> Bool,
  is_picked: pure fn(Station) -> Bool,
  revised: pure fn(Station) -> Station?,
) {
  claim never panics
  claim @latest == old @latest and @capacity() == (old self).capacity()
  claim no_count_rose(old @census, @census)
  claim every id: Id {
    before = (old @entries).value_of(id)
    @entries.value_of(id)
      == if before is some(known) and is_affected(vlan_of(id)) and is_picked(known) {
        revised(known)
      } else {
        before
      }
  }

  spec listed = @agenda.reminders()
  for at in 0..@count() {
    invariant @entries.capacity == old @entries.capacity and @agenda.capacity() == @entries.capacity
    invariant @agenda.reminders().size == listed.size
    invariant every later in at..listed.size { @agenda.reminders()[later] == listed[later] }
    invariant is_census_of(@census, @entries) and @census.port_count() == (old self).port_count()
    invariant no_count_rose(old @census, @census)
    invariant are_reminders_or_canceled(@agenda.reminders(), @entries)
    invariant every id: Id {
      before = (old @entries).value_of(id)
      is_done = listed[..at].count(each => each.id == id) > 0
      @entries.value_of(id)
        == if is_done and before is some(known) and is_affected(vlan_of(id)) and is_picked(known) {
          revised(known)
        } else {
          before
        }
    }

    id = @agenda.unordered()[at].id
    prove listed[..at].count(each => each.id == id) == 0
    prove @entries.value_of(id) == (old @entries).value_of(id)
    if not is_affected(vlan_of(id)) { continue }
    known = entry_for(@entries, id)
    if not is_picked(known) { continue }
    kept = revised(known)
    update(edit @entries, edit @census, id, known, kept)
    if kept is none { @agenda.cancel(at) }
  }

  @agenda.remove_canceled()
}

// The same as `are_reminders_of`, but for any that are canceled.
spec fn are_reminders_or_canceled(reminders: [Reminder], entries: FixedMap<Station>) -> Bool {
  reminders.count(each => each.id != canceled) == entries.size
    and (every id: Id {
      id == canceled
        or reminders.count(each => each.id == id) == Int(entries.value_of(id) is not none)
    })
    and every reminder in reminders {
      reminder.id == canceled
        or entries.value_of(reminder.id) is some(station) and reminder.heard_at <= station.heard_at
    }
}

// Forgets each station that hasn't been heard after `cutoff`.
pub inline fn Stations.forget_silent(edit self, cutoff: Duration) {
  claim never panics
  claim terminates
  claim @latest == old @latest and @capacity() == (old self).capacity()
  claim no_count_rose(old @census, @census)
  claim every vlan: Vlan {
    every address: Address {
      before = (old self).find(vlan, address)
      @find(vlan, address) == if is_silent(before, cutoff) { none } else { before }
    }
  }

  while @agenda.oldest() is some(reminder) and reminder.heard_at <= cutoff {
    invariant only_lost_silent(old @entries, @entries, cutoff)
    decreases @due_count(cutoff)

    @review_oldest(reminder.id, cutoff)
  }
}

spec fn is_silent(station: Station?, cutoff: Duration) -> Bool {
  station is some(known) and known.heard_at <= cutoff
}

spec fn only_lost_silent(
  before: FixedMap<Station>,
  after: FixedMap<Station>,
  cutoff: Duration,
) -> Bool {
  every id: Id {
    after.value_of(id) == before.value_of(id)
      or after.value_of(id) is none and is_silent(before.value_of(id), cutoff)
  }
}

spec fn Stations.due_count(self, cutoff: Duration) -> Int {
  @agenda.reminders().count(each => each.heard_at <= cutoff)
}

fn Stations.review_oldest(edit self, id: Id, cutoff: Duration) {
  proved require @agenda.reminders().first() is some(oldest)
    and oldest.id == id
    and oldest.heard_at <= cutoff
  claim never panics
  claim @latest == old @latest and @capacity() == (old self).capacity()
  claim no_count_rose(old @census, @census)
  claim only_lost_silent(old @entries, @entries, cutoff)
  claim @due_count(cutoff) < (old self).due_count(cutoff)

  known = entry_for(@entries, id)
  if known.heard_at > cutoff {
    @agenda.postpone_oldest(known.heard_at)
  } else {
    update(edit @entries, edit @census, id, known, none)
    @agenda.remove_oldest()
  }
}

// Replaces a station with `kept`, or removes it if that's none, and keeps the census in step. The
// station may lose a tie to a port, but can't gain one.
fn update(
  edit entries: FixedMap<Station>,
  edit census: Census,
  id: Id,
  known: Station,
  kept: Station?,
) {
  proved require is_census_of(census, entries) and entries.value_of(id) == known
  proved require if kept?.spec_ties() is some(ties) {
    is_tied(known.spec_ties(), ties.home)
      and if ties.location is some(port) { is_tied(known.spec_ties(), port) }
  }

  claim never panics
  claim is_census_of(census, entries) and census.port_count() == (old census).port_count()
  claim entries.size == old entries.size - Int(kept is none)
    and entries.capacity == old entries.capacity
  claim no_count_rose(old census, census)
  claim entries.value_of(id) == kept
  claim every other: Id {
    other == id or entries.value_of(other) == (old entries).value_of(other)
  }

  census.move(id, from: known.ties(), to: kept?.ties())
  if kept is some(station) {
    edit entry = entries.get(id) else panic("the station is in the table")
    entry = station
  } else {
    entries.remove(id)
  }
}

fn entry_for(entries: FixedMap<Station>, id: Id) -> Station {
  proved require entries.value_of(id) is not none
  claim never panics
  claim entries.value_of(id) == result

  entries.get(id) else panic("each reminder has a station")
}

// Where each station was last heard. The same address in two networks is two stations.

import ./agenda { Agenda, Reminder }
import ./fixed_map { FixedMap, Id }
import ./frames { Address, Vlan }
import ./segments { Port }
import ./station { MoveLimit, Station }

// The agenda has one reminder for each station. A frame only writes the time in its station's
// entry, and the reminder catches up when it falls due. So a busy station costs the agenda little,
// and the table is never searched for silent ones.
pub type Stations { entries: FixedMap<Station>, agenda: Agenda }

fn station_id(vlan: Vlan, address: Address) -> Id { (u64(vlan) << 48) | address }

pub fn Stations.new(capacity: Size) -> Stations {
  blank = Station(0, 0s)
  Stations { entries: FixedMap<Station>.new(capacity, blank), agenda: Agenda(capacity) }
}

pub fn Stations.count(self) -> Size { @entries.size }

pub inline fn Stations.locate(self, vlan: Vlan, address: Address) -> Port? {
  (try @entries.get(station_id(vlan, address))).port()
}

// Records that a station was heard on a port. A full table takes no new stations, so that a stream
// of made-up addresses can't push out real ones, but it still follows those that move.
// Returns false if the address is bouncing, and this port is the offender.
pub inline fn Stations.learn(
  edit self,
  vlan: Vlan,
  address: Address,
  port: Port,
  now: Duration,
  limit: MoveLimit,
) -> Bool {
  id = station_id(vlan, address)
  if edit @entries.get(id) is some(known) { return known.hear(port, now, limit) }
  if not @entries.is_full() {
    @entries.add(id, Station(port, now))
    @agenda.add_newest(Reminder { id, heard_at: now })
  }

  true
}

// Forgets the stations on one port, in every network. It looks at each station in the table.
pub fn Stations.forget_port(edit self, port: Port) {
  count = @agenda.retain(id => @entries.get(id)?.port() != port)
  for reminder in @agenda.just_removed(count) { @entries.remove(reminder.id) }
}

// Forgets each station that hasn't been heard after `cutoff`.
pub inline fn Stations.forget_silent(edit self, cutoff: Duration) {
  while @agenda.oldest() is some(reminder) and reminder.heard_at <= cutoff {
    @review_oldest(reminder.id, cutoff)
  }
}

fn Stations.review_oldest(edit self, id: Id, cutoff: Duration) {
  heard_at = entry_for(@entries, id).heard_at
  if heard_at > cutoff {
    @agenda.postpone_oldest(heard_at)
  } else {
    @entries.remove(id)
    @agenda.remove_oldest()
  }
}

fn entry_for(entries: FixedMap<Station>, id: Id) -> Station {
  entries.get(id) else panic("each reminder has a station")
}

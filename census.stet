// How many stations are located or at home on each port. It's told of every change, so that a count
// never needs a search of the table.

import ./fixed_map { Id }
import ./segments { Port }

// A station's id is a network's 12 bits and an address's 48, which is why no count can overflow.
const id_count = 1 << 60

// The ports that count a station. Most often they're the same one, which counts it once.
pub data Ties { home: Port, location: Port? }

pub spec fn is_tied(ties: Ties?, port: Int) -> Bool {
  ties is some(each) and (each.home == port or each.location is some(at) and at == port)
}

pub spec fn Ties.are_within(self, port_count: Int) -> Bool {
  @home < port_count and if @location is some(port) { port < port_count }
}

pub type Census { counts: List<Int>, stations: ProofOnly<SpecMap<Id, Ties>> }
  claim are_counts_of(@counts, @stations)

spec fn are_counts_of(counts: [Int], stations: SpecMap<Id, Ties>) -> Bool {
  opaque

  (every id, ties in stations { id < id_count and ties.are_within(counts.size) })
    and every port, count in counts { count == number_on(stations, port) }
}

spec fn number_on(stations: SpecMap<Id, Ties>, port: Int) -> Int {
  opaque

  claim result >= 0

  stations.entry_list().count(each => is_tied(each.value, port))
}

pub spec fn Census.port_count(self) -> Int { @counts.size }

// The ports that a station is counted for.
pub spec fn Census.ties_of(self, id: Id) -> Ties? {
  opaque

  claim if result is some(ties) { ties.are_within(@port_count()) }

  @stations.get(id)
}

// The number of stations whose `ties_of` has this port.
pub spec fn Census.count_tied_to(self, port: Port) -> Int { number_on(@stations, port) }

pub fn Census.new(port_count: Size) -> Census {
  claim result.port_count() == port_count
  claim every id: Id { result.ties_of(id) is none }

  Census { counts: List.filled(port_count, 0), stations: proof_only(SpecMap<Id, Ties>()) }
}

pub inline fn Census.count_on(self, port: Port) -> Int {
  require port < @counts.size
  claim never panics
  claim result == @count_tied_to(port)

  @counts[port]
}

// A station's ties are none while it isn't in the table.
pub inline fn Census.move(edit self, id: Id, from: Ties?, to: Ties?) {
  proved require @ties_of(id) == from
  proved require if to is some(ties) {
    ties.are_within(@port_count()) and (from == to or id < id_count)
  }

  claim never panics
  claim @port_count() == (old self).port_count()
  claim every port: Port {
    @count_tied_to(port)
      == (old self).count_tied_to(port) - Int(is_tied(from, port)) + Int(is_tied(to, port))
  }

  claim every other: Id {
    @ties_of(other) == if other == id { to } else { (old self).ties_of(other) }
  }

  if from == to { return }
  if from is some(ties) { @remove(id, ties) }
  if to is some(ties) { @add(id, ties) }
}

fn Census.add(edit self, id: Id, ties: Ties) {
  proved require @ties_of(id) is none and ties.are_within(@port_count()) and id < id_count
  claim never panics
  claim @port_count() == (old self).port_count()
  claim every port: Port {
    @count_tied_to(port) == (old self).count_tied_to(port) + Int(is_tied(ties, port))
  }

  claim every other: Id {
    @ties_of(other) == if other == id { some(ties) } else { (old self).ties_of(other) }
  }

  proof counts_fit(@stations)
  @counts[ties.home] += 1
  if ties.location is some(port) and port != ties.home { @counts[port] += 1 }
  @stations = proof_only(@stations.with_entry(id, ties))
}

fn Census.remove(edit self, id: Id, ties: Ties) {
  proved require @ties_of(id) == ties
  claim never panics
  claim @port_count() == (old self).port_count()
  claim every port: Port {
    @count_tied_to(port) == (old self).count_tied_to(port) - Int(is_tied(ties, port))
  }

  claim every other: Id {
    @ties_of(other) == if other == id { none } else { (old self).ties_of(other) }
  }

  @counts[ties.home] -= 1
  if ties.location is some(port) and port != ties.home { @counts[port] -= 1 }
  @stations = proof_only(@stations.without(id))
}

proof fn counts_fit(stations: SpecMap<Id, Ties>) {
  require every id, _ in stations { id < id_count }
  claim every port: Port { number_on(stations, port) <= id_count }

  pigeonhole_in_range(stations.keys(), id => Int(id), 0, id_count)
}

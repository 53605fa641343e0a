// How many stations are located on each port. It's told of every change, so that a count never
// needs a search of the table.

import ./fixed_map { Id }
import ./segments { Port }

// A station's id is a network's 12 bits and an address's 48, which is why no count can overflow.
const id_count = 1 << 60

pub type Census { counts: List<Int>, locations: ProofOnly<SpecMap<Id, Port>> }
  claim are_counts_of(@counts, @locations)

spec fn are_counts_of(counts: [Int], locations: SpecMap<Id, Port>) -> Bool {
  opaque

  (every id, port in locations { id < id_count and port < counts.size })
    and every port, count in counts { count == number_on(locations, port) }
}

spec fn number_on(locations: SpecMap<Id, Port>, port: Int) -> Int {
  opaque

  claim result >= 0

  locations.entry_list().count(each => each.value == port)
}

pub spec fn Census.port_count(self) -> Int { @counts.size }

// The port that a station is counted for.
pub spec fn Census.port_of(self, id: Id) -> Port? {
  opaque

  claim if result is some(port) { port < @port_count() }

  @locations.get(id)
}

// The number of stations whose `port_of` is this port.
pub spec fn Census.located_on(self, port: Port) -> Int { number_on(@locations, port) }

pub fn Census.new(port_count: Size) -> Census {
  claim result.port_count() == port_count
  claim every id: Id { result.port_of(id) is none }

  Census { counts: List.filled(port_count, 0), locations: proof_only(SpecMap<Id, Port>()) }
}

pub inline fn Census.count_on(self, port: Port) -> Int {
  require port < @counts.size
  claim never panics
  claim result == @located_on(port)

  @counts[port]
}

// A station's port is none while its location is unknown, or it isn't in the table.
pub inline fn Census.move(edit self, id: Id, from: Port?, to: Port?) {
  proved require @port_of(id) == from
  proved require if to is some(port) { port < @port_count() and (from == to or id < id_count) }
  claim never panics
  claim @port_count() == (old self).port_count()
  claim if to is some(port) {
    @located_on(port) == (old self).located_on(port) + Int(from != to)
  }

  claim every other: Id {
    @port_of(other) == if other == id { to } else { (old self).port_of(other) }
  }

  if from == to { return }
  if from is some(port) { @remove(id, port) }
  if to is some(port) { @add(id, port) }
}

fn Census.add(edit self, id: Id, port: Port) {
  proved require @port_of(id) is none and port < @port_count() and id < id_count
  claim never panics
  claim @port_count() == (old self).port_count()
  claim @located_on(port) == (old self).located_on(port) + 1
  claim every other: Id {
    @port_of(other) == if other == id { some(port) } else { (old self).port_of(other) }
  }

  proof counts_fit(@locations, port)
  @counts[port] += 1
  @locations = proof_only(@locations.with_entry(id, port))
}

fn Census.remove(edit self, id: Id, port: Port) {
  proved require @port_of(id) == port
  claim never panics
  claim @port_count() == (old self).port_count()
  claim every other: Port {
    other == port or @located_on(other) == (old self).located_on(other)
  }

  claim every other: Id {
    @port_of(other) == if other == id { none } else { (old self).port_of(other) }
  }

  @counts[port] -= 1
  @locations = proof_only(@locations.without(id))
}

proof fn counts_fit(locations: SpecMap<Id, Port>, port: Port) {
  require every id, _ in locations { id < id_count }
  claim number_on(locations, port) <= id_count

  pigeonhole_in_range(locations.keys(), id => Int(id), 0, id_count)
}

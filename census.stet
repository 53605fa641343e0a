// How many stations are located on each port. It's told of every change, so that a count never
// needs a search of the table.

import ./fixed_map { Id }
import ./segments { Port }

pub type Census { counts: List<Size>, locations: ProofOnly<SpecMap<Id, Port>> }
  claim are_counts_of(@counts, @locations)

spec fn are_counts_of(counts: [Size], locations: SpecMap<Id, Port>) -> Bool {
  opaque

  (every _, port in locations { port < counts.size }) and every port, count in counts {
    count == locations.entry_list().count(each => each.value == port)
  }
}

pub spec fn Census.port_count(self) -> Int { @counts.size }

// The port that a station is counted for.
pub spec fn Census.port_of(self, id: Id) -> Port? { @locations.get(id) }

pub spec fn Census.total(self) -> Int { @locations.size() }

pub fn Census.new(port_count: Size) -> Census {
  claim result.port_count() == port_count and result.total() == 0
  claim every id: Id { result.port_of(id) is none }

  Census { counts: List<Size>.filled(port_count, 0), locations: proof_only(SpecMap<Id, Port>()) }
}

pub inline fn Census.count_on(self, port: Port) -> Size { @counts[port] }

// A station's port is none while its location is unknown, or it isn't in the table.
pub inline fn Census.move(edit self, id: Id, from: Port?, to: Port?) {
  proved require @port_of(id) == from
  proved require if to is some(port) { port < @port_count() }
  claim @port_count() == (old self).port_count()
  claim @total() == (old self).total() - Int(from is not none) + Int(to is not none)
  claim every other: Id {
    @port_of(other) == if other == id { to } else { (old self).port_of(other) }
  }

  if from == to { return }
  if from is some(port) { @counts[port] -= 1 }
  if to is some(port) { @counts[port] += 1 }
  @locations = proof_only(
    if to is some(port) { @locations.with_entry(id, port) } else { @locations.without(id) }
  )
}

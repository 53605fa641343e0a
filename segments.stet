// Which ports belong to which virtual networks.

import ./frames { Vlan }

pub const max_ports = 1 << 16

// Ports are numbered from 0. The station table keeps a port's number in 16 bits.
pub type Port = Int where 0 <= it < max_ports

// The networks that one port belongs to. A network that's in both fields leaves untagged.
pub data Membership { untagged: Vlan? = none, tagged: List<Vlan> = [] }

pub spec fn Membership.carries(self, vlan: Vlan) -> Bool { @untagged == vlan or @tagged.has(vlan) }

// `rows` has a row for each network up to the highest that has been used, with a bit for each port.
// A row is empty until a port joins it, so a network that's new to the switch only costs its own.
pub type Segments {
  untagged: List<Vlan?>,
  rows: List<List<u64>>,
  row_size: Size,
  pub readonly ports: ProofOnly<List<Membership>>,  // Each port's membership, as it was given.
} where untagged.size <= max_ports and row_size == (untagged.size + 63) / 64
  claim @untagged.size == @ports.size
  claim every port, membership in @ports { @untagged[port] == membership.untagged }
  claim has_whole_rows(@rows, @row_size) and marks_exactly(@rows, @ports)

// Whether the bits that are set are just those of these ports' networks.
spec fn marks_exactly(rows: [List<u64>], ports: [Membership]) -> Bool {
  every vlan: Vlan {
    every port: Port {
      is_marked(rows, vlan, port) == (port < ports.size and ports[port].carries(vlan))
    }
  }
}

spec fn is_marked(rows: [List<u64>], vlan: Int, port: Int) -> Bool {
  0 <= vlan < rows.size
    and 0 <= port
    and port / 64 < rows[vlan].size
    and has_bit(rows[vlan][port / 64], port % 64)
}

spec fn has_whole_rows(rows: [List<u64>], row_size: Int) -> Bool {
  every row in rows { row.size == 0 or row.size == row_size }
}

pub fn Segments.new(ports: [Membership]) -> Segments {
  require ports.size <= max_ports
  claim never panics
  claim result.ports == ports

  row_size = ports.size.ceil_div(64)
  var rows = List<List<u64>>()
  for port, membership in ports { join(edit rows, row_size, port, membership) }

  Segments {
    untagged: ports.map(membership => membership.untagged),
    rows,
    row_size,
    ports: proof_only(ports),
  }
}

pub fn Segments.set_membership(edit self, port: Port, membership: Membership) {
  require port < @port_count()
  claim never panics
  claim @ports == (old @ports).with_item_at(port, membership)

  leave_all(edit @rows, port)
  join(edit @rows, @row_size, port, membership)
  @untagged[port] = membership.untagged
  @ports = proof_only(@ports.with_item_at(port, membership))
}

fn leave_all(edit rows: [List<u64>], port: Port) {
  claim never panics
  claim every at, row in rows { row.size == (old rows)[at].size }
  claim every id: Vlan {
    every other: Port {
      is_marked(rows, id, other) == (is_marked(old rows, id, other) and other != port)
    }
  }

  for vlan in 0..rows.size {
    if port / 64 < rows[vlan].size { rows[vlan][port / 64] &= ~(u64(1) << (port % 64)) }
  }
}

fn join(edit rows: List<List<u64>>, row_size: Size, port: Port, membership: Membership) {
  require port < 64 * row_size, row_size <= max_ports / 64
  claim never panics
  claim if has_whole_rows(old rows, row_size) { has_whole_rows(rows, row_size) }
  claim every id: Vlan {
    every other: Port {
      is_marked(rows, id, other)
        == (is_marked(old rows, id, other) or other == port and membership.carries(id))
    }
  }

  for done, vlan in membership.tagged {
    invariant every id: Vlan {
      every other: Port {
        is_marked(rows, id, other)
          == (is_marked(old rows, id, other) or other == port and membership.tagged[..done].has(id))
      }
    }

    add_member(edit rows, row_size, vlan, port)
  }

  if membership.untagged is some(vlan) { add_member(edit rows, row_size, vlan, port) }
}

fn add_member(edit rows: List<List<u64>>, row_size: Size, vlan: Vlan, port: Port) {
  require port < 64 * row_size, row_size <= max_ports / 64
  claim never panics
  claim if has_whole_rows(old rows, row_size) { has_whole_rows(rows, row_size) }
  claim every id: Vlan {
    every other: Port {
      is_marked(rows, id, other) == (is_marked(old rows, id, other) or id == vlan and other == port)
    }
  }

  rows.grow_to(vlan + 1, [])
  rows[vlan].grow_to(row_size, 0)
  rows[vlan][port / 64] |= u64(1) << (port % 64)
}

pub fn Segments.port_count(self) -> Size {
  claim result == @ports.size

  @untagged.size
}

// The network whose frames have no tag on this port's cable.
pub fn Segments.untagged_on(self, port: Port) -> Vlan? {
  require port < @port_count()
  claim result == @ports[port].untagged

  @untagged[port]
}

pub fn Segments.has(self, vlan: Vlan, port: Port) -> Bool {
  claim result == (port < @ports.size and @ports[port].carries(vlan))

  vlan < @rows.size
    and @rows[vlan].get(port / 64) is some(word)
    and ((word >> (port % 64)) & 1) == 1
}

// The network that a frame belongs to, given the port that it entered and the id in its tag.
// Returns none if that isn't one of the port's networks.
pub inline fn Segments.classify(self, port: Port, vlan_id: u16?) -> Vlan? {
  require port < @port_count()
  claim match vlan_id {
    none => result == @ports[port].untagged
    some(id) => if 1 <= id <= 4094 and @ports[port].carries(id) {
      result == Int(id)
    } else {
      result is none
    }
  }

  id = vlan_id else return @untagged[port]
  vlan = try Vlan.of(id)
  if @has(vlan, port) { vlan } else { none }
}

// Visits a network's ports, lowest first. It has to be a network that some port belongs to.
pub inline fn Segments.each_member<E>(self, vlan: Vlan, visit: fn(Port) fails E) fails E {
  proved require @ports.any(port => port.carries(vlan))
  claim before visit_port(port) { port < @ports.size and @ports[port].carries(vlan) }
  claim before visit_port(port) {
    every visit_port(earlier) returned _ { earlier < port }
  }

  claim if succeeds {
    every port, each in @ports {
      if each.carries(vlan) { visit_port(port) returned _ }
    }
  }

  // Without this, an importer's search doesn't always find that the row is in range.
  proof has_row(self, vlan)
  row = @rows[vlan]
  for column in 0..row.size {
    // The ports that have been visited are just the members before this word.
    invariant every visit_port(earlier) returned _ { earlier < column * 64 }

    // None of those has been missed.
    invariant every port, each in @ports {
      if port < column * 64 and each.carries(vlan) { visit_port(port) returned _ }
    }

    var word = row[column]
    spec var next = column * 64
    while word != 0 {
      invariant column * 64 <= next <= column * 64 + 64

      // `word` has the members that are still to come.
      invariant every bit in 0..64 {
        has_bit(word, bit)
          == (column * 64 + bit >= next and is_marked(@rows, vlan, column * 64 + bit))
      }

      // Inside a word, they're just the members before `next`.
      invariant every visit_port(earlier) returned _ { earlier < next }
      invariant every port, each in @ports {
        if port < next and each.carries(vlan) { visit_port(port) returned _ }
      }

      decreases word

      proof lowest_bit(word)
      visit_port(column * 64 + word.trailing_zeros(), visit)
      spec next = column * 64 + word.trailing_zeros() + 1
      word &= word - 1
    }
  }
}

proof fn has_row(segments: Segments, vlan: Vlan) {
  require segments.ports.any(port => port.carries(vlan))
  claim vlan < segments.rows.size and segments.rows[vlan].size == segments.row_size

  port = segments.ports.find_where(each => each.carries(vlan)) else 0

  // That port's bit is set, so the row isn't empty.
  prove is_marked(segments.rows, vlan, port)
}

// `trailing_zeros` finds the lowest bit that's set, and `word & (word - 1)` clears it.
proof fn lowest_bit(word: u64) {
  require word != 0
  claim word.trailing_zeros() < 64 and has_bit(word, word.trailing_zeros())
  claim every bit in 0..64 {
    if has_bit(word, bit) { bit >= word.trailing_zeros() }
  }

  claim every bit in 0..64 {
    has_bit(word & (word - 1), bit) == (has_bit(word, bit) and bit != word.trailing_zeros())
  }
}

// A claim can't name the calls of `visit`, so it names the calls of this.
inline fn visit_port<E>(port: Port, visit: fn(Port) fails E) fails E { visit(port) }

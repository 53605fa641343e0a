// A hash table that takes all of its memory at the start. It uses linear probing, and holds exactly
// as many keys as its capacity says, however they collide.

// 0 marks an empty slot.
pub type Id = u64 where it != 0

// With two slots for each key, a lookup took twice as long, from mispredicted branches.
const slots_per_key = 4

type Slot<V: Plain> { id: u64, value: V }

pub type FixedMap<V: Plain> {
  slots: List<Slot<V>>,
  pub readonly capacity: Size,
  pub readonly size: Size,
  positions: ProofOnly<SpecMap<u64, Size>>,  // The slot that each key is in.
} where slots.size.is_power_of_two()
  claim @size == @slots.count(slot => slot.id != 0) and @size <= @capacity < @slots.size
  claim every id, at in @positions { id != 0 and at < @slots.size and @slots[at].id == id }
  claim every at, slot in @slots { slot.id == 0 or @positions.get(slot.id) == at }
  claim has_no_holes(@slots)

// The value that a key stands for, however the search for it goes.
pub spec fn FixedMap.value_of(self, id: Id) -> V? { @slots[try @positions.get(id)].value }

// Whether a search can reach each key without meeting an empty slot.
spec fn has_no_holes<V: Plain>(slots: [Slot<V>]) -> Bool {
  every at, slot in slots {
    every passed, other in slots {
      if slot.id != 0 and is_on_the_way(passed, first_slot(slot.id, slots.size), at) {
        other.id != 0
      }
    }
  }
}

// `start` as the proofs see it, since they hold whatever the hash is.
spec fn first_slot(id: u64, slot_count: Int) -> Int {
  opaque

  claim if 0 < slot_count <= 1 << 48 { 0 <= result < slot_count }

  if 0 < slot_count <= 1 << 48 { start(id, slot_count) } else { 0 }
}

// Whether a walk that starts at `from`, and stops before `to`, visits a slot.
spec fn is_on_the_way(at: Int, from: Int, to: Int) -> Bool {
  if from <= to { from <= at < to } else { at >= from or at < to }
}

// There's always one, which is why every search ends.
spec fn FixedMap.empty_slot(self) -> Int {
  opaque

  claim 0 <= result < @slots.size and @slots[result].id == 0

  @slots.find_where(slot => slot.id == 0) else 0
}

// The empty slots are filled with `blank`, which is never returned.
pub fn FixedMap.new(capacity: Size, blank: V) -> FixedMap<V> {
  claim result.capacity == capacity and result.size == 0
  claim every id: Id { result.value_of(id) is none }

  var slot_count = 1
  while slot_count < capacity * slots_per_key { slot_count *= 2 }

  FixedMap {
    slots: List.filled(slot_count, Slot { id: 0, value: blank }),
    capacity,
    size: 0,
    positions: proof_only(SpecMap<u64, Size>()),
  }
}

pub fn FixedMap.is_full(self) -> Bool { @size == @capacity }

pub inline fn FixedMap.get(self, id: Id) -> edit V? {
  edit slot = @slots[@probe(id)]
  if slot.id == id { slot.value } else { none }
}

// `get` lends a place, so it can't have this claim itself.
pub proof fn get_finds_value<V: Plain>(map: FixedMap<V>, id: Id) {
  claim identical(map.get(id), map.value_of(id))
}

// Adds a key that the map doesn't have.
pub fn FixedMap.add(edit self, id: Id, value: V) {
  require not @is_full()
  proved require @value_of(id) is none
  claim never panics
  claim @size == old @size + 1 and @capacity == old @capacity
  claim identical(@value_of(id), some(value))
  claim every other: Id {
    other == id or identical(@value_of(other), (old self).value_of(other))
  }

  at = @probe(id)
  if @slots[at].id == id { panic("a key is only added once") }
  @slots[at] = Slot { id, value }
  @positions = proof_only(@positions.with_entry(id, at))
  @size += 1
}

// Removes a key that the map has. Later keys move back into the gap, and no marker is left, so
// lookups stay short however many keys have come and gone.
pub fn FixedMap.remove(edit self, id: Id) {
  proved require @value_of(id) is not none
  claim never panics
  claim terminates
  claim @size == old @size - 1 and @capacity == old @capacity
  claim @value_of(id) is none
  claim every other: Id {
    other == id or identical(@value_of(other), (old self).value_of(other))
  }

  spec empty = @empty_slot()
  slot_count = @slots.size
  var gap = @probe(id)
  if @slots[gap].id != id { panic("a key is only removed once") }

  var at = next(gap, slot_count)
  @positions = proof_only(@positions.without(id))
  while @slots[at].id != 0 {
    invariant @slots.size == slot_count and gap < slot_count and at < slot_count and at != gap
    invariant @slots[empty].id == 0 and not is_on_the_way(empty, gap, at)
    invariant @slots[gap].id != 0 and @size == @slots.count(slot => slot.id != 0)
    invariant has_no_holes(@slots)

    // Each other key is in one slot, which isn't the gap, and still has its value.
    invariant every key: u64 {
      @positions.has(key) == (key != id and (old @positions).has(key))
    }

    invariant every key, place in @positions {
      place < slot_count
        and place != gap
        and identical(@slots[place], (old @slots)[(old @positions)[key]])
    }

    invariant every place, slot in @slots {
      slot.id == 0 or place == gap or @positions.get(slot.id) == place
    }

    // No key that has been looked at needs the gap to be filled.
    invariant every place, slot in @slots {
      if place != gap and is_on_the_way(place, gap, at) {
        not is_on_the_way(gap, first_slot(slot.id, slot_count), place)
      }
    }

    decreases steps(at, empty, slot_count)

    // A key can only move back as far as the slot where its search starts.
    if distance(start(@slots[at].id, slot_count), at, slot_count) >= distance(gap, at, slot_count) {
      @slots[gap] = @slots[at]
      @positions = proof_only(@positions.with_entry(@slots[at].id, gap))
      gap = at
    }

    at = next(at, slot_count)
  }

  @slots[gap].id = 0
  @size -= 1
}

// Returns the slot that has this key, or else the empty one where it would go.
inline fn FixedMap.probe(self, id: Id) -> Size {
  claim never panics
  claim terminates
  claim result < @slots.size
  claim if @positions.get(id) is some(at) { result == at } else { @slots[result].id == 0 }
  claim every passed, slot in @slots {
    if is_on_the_way(passed, first_slot(id, @slots.size), result) { slot.id != 0 }
  }

  var at = start(id, @slots.size)
  while @slots[at].id != id and @slots[at].id != 0 {
    invariant at < @slots.size
    invariant every passed, slot in @slots {
      if is_on_the_way(passed, first_slot(id, @slots.size), at) { slot.id != 0 and slot.id != id }
    }

    decreases steps(at, @empty_slot(), @slots.size)

    at = next(at, @slots.size)
  }

  at
}

// A simulation's addresses are often numbered in steps, and for some steps a single product piles
// them up. So its halves are folded together, and multiplied again to bring the low bits, where
// they mix, to the top, where the slot is chosen.
inline fn start(id: u64, slot_count: Size) -> Size {
  claim slot_count == 0 or result < slot_count

  multiplier: u64 = 0x9e37_79b9_7f4a_7c15
  folded = (id *% multiplier) ^ id.mul_high(multiplier)
  hash = folded *% multiplier
  Size(hash.mul_high(u64(slot_count)))
}

inline fn next(at: Size, slot_count: Size) -> Size {
  require slot_count.is_power_of_two(), at < slot_count
  claim result == if at + 1 == slot_count { 0 } else { at + 1 }

  (at + 1) & (slot_count - 1)
}

// The number of steps from one slot to another, going past the end if need be.
inline fn distance(from: Size, to: Size, slot_count: Size) -> Size {
  require slot_count.is_power_of_two(), from < slot_count, to < slot_count
  claim result == steps(from, to, slot_count)

  (to + slot_count - from) & (slot_count - 1)
}

spec fn steps(from: Int, to: Int, slot_count: Int) -> Int {
  if from <= to { to - from } else { to + slot_count - from }
}

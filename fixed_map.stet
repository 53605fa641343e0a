// A hash table that takes all of its memory at the start. It uses linear probing, and holds exactly
// as many keys as its capacity says, however they collide.

// 0 marks an empty slot.
pub type Id = u64 where it != 0

// With two slots for each key, a lookup took twice as long, from mispredicted branches.
const slots_per_key = 4

type Slot<V: Plain> { id: u64, value: V }

pub type FixedMap<V: Plain> { slots: List<Slot<V>>, capacity: Size, pub readonly size: Size }
  where slots.size.is_power_of_two()

// The empty slots are filled with `blank`, which is never returned.
pub fn FixedMap.new(capacity: Size, blank: V) -> FixedMap<V> {
  var slot_count = 1
  while slot_count < capacity * slots_per_key { slot_count *= 2 }
  FixedMap { slots: List.filled(slot_count, Slot { id: 0, value: blank }), capacity, size: 0 }
}

pub fn FixedMap.is_full(self) -> Bool { @size == @capacity }

pub inline fn FixedMap.get(self, id: Id) -> edit V? {
  edit slot = @slots[@probe(id)]
  if slot.id == id { slot.value } else { none }
}

// Adds a key that the map doesn't have.
pub fn FixedMap.add(edit self, id: Id, value: V) {
  require not @is_full()

  edit slot = @slots[@probe(id)]
  if slot.id == id { panic("a key is only added once") }
  slot = Slot { id, value }
  @size += 1
}

// Removes a key that the map has. Later keys move back into the gap, and no marker is left, so
// lookups stay short however many keys have come and gone.
pub fn FixedMap.remove(edit self, id: Id) {
  var gap = @probe(id)
  if @slots[gap].id != id { panic("a key is only removed once") }

  var at = @next(gap)
  while @slots[at].id != 0 {
    // A key can only move back as far as the slot where its search starts.
    if @distance(@start(@slots[at].id), at) >= @distance(gap, at) {
      @slots[gap] = @slots[at]
      gap = at
    }

    at = @next(at)
  }

  @slots[gap].id = 0
  @size -= 1
}

// Returns the slot that has this key, or else the empty one where it would go.
inline fn FixedMap.probe(self, id: Id) -> Size {
  var at = @start(id)
  while @slots[at].id != id and @slots[at].id != 0 { at = @next(at) }
  at
}

// Folding the two halves of the product together spreads out addresses that are numbered in a row
// or in steps, as a simulation's often are.
inline fn FixedMap.start(self, id: u64) -> Size {
  multiplier: u64 = 0x9e37_79b9_7f4a_7c15
  hash = (id *% multiplier) ^ id.mul_high(multiplier)
  Size(hash.mul_high(u64(@slots.size)))
}

inline fn FixedMap.next(self, at: Size) -> Size { (at + 1) & (@slots.size - 1) }

// The number of steps from one slot to another, going past the end if need be.
inline fn FixedMap.distance(self, from: Size, to: Size) -> Size {
  (to + @slots.size - from) & (@slots.size - 1)
}

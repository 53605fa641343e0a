// The stations in the order in which they might fall silent. It's a binary heap of fixed size,
// since std's Heap may allocate.

import ./fixed_map { Id }

// A station, and a time when it was heard. It may have been heard again since.
pub data Reminder { id: Id, heard_at: Duration }

// The id in a reminder that has been canceled. No station has it, since networks end at 4094.
pub const canceled: Id = 0xffff_ffff_ffff_ffff

pub type Agenda { heap: List<Reminder>, size: Size } where size <= heap.size
  claim is_heap_from(@heap[..@size], 0)

pub spec fn Agenda.reminders(self) -> [Reminder] { @heap[..@size] }

pub spec fn Agenda.capacity(self) -> Int { @heap.size }

// Whether each reminder from this position on is at least as old as its children.
spec fn is_heap_from(heap: [Reminder], from: Int) -> Bool {
  every at in 1..heap.size {
    (at - 1) / 2 < from or heap[(at - 1) / 2].heard_at <= heap[at].heard_at
  }
}

pub fn Agenda.new(capacity: Size) -> Agenda {
  claim result.reminders() == [] and result.capacity() == capacity

  Agenda { heap: List.filled(capacity, Reminder { id: 1, heard_at: 0s }), size: 0 }
}

pub inline fn Agenda.oldest(self) -> Reminder? {
  claim result == @reminders().first()
  claim if result is some(oldest) {
    every other in @reminders() { oldest.heard_at <= other.heard_at }
  }

  if @size == 0 { none } else { @heap[0] }
}

pub fn Agenda.unordered(self) -> [Reminder] {
  claim result == @reminders()

  @heap[..@size]
}

// Time only moves forward, so a new reminder already belongs at the bottom of the heap.
pub fn Agenda.add_newest(edit self, reminder: Reminder) {
  require @size < @heap.size
  require @size == 0 or @heap[(@size - 1) / 2].heard_at <= reminder.heard_at
  claim @reminders() == (old self).reminders() + [reminder] and @capacity() == (old self).capacity()

  @heap[@size] = reminder
  @size += 1
}

pub fn Agenda.remove_oldest(edit self) {
  require @size > 0
  claim never panics
  claim is_permutation(@reminders(), (old self).reminders()[1..])
  claim @capacity() == (old self).capacity()

  spec before = (old self).reminders()
  @size -= 1
  @heap[0] = @heap[@size]

  // The last reminder has moved to the front. Without these steps the search is so long that it
  // fails in a project that imports this one, so keep them when pruning.
  prove @size == 0 or @heap[..@size] == [before[@size]] + before[1..@size]

  // It used to come after those same reminders, so only their order has changed.
  prove @size == 0 or before[1..] == before[1..@size] + [before[@size]]
  prove is_permutation(@heap[..@size], before[1..])
  sift_down(edit @heap[..@size], 0)
}

pub fn Agenda.postpone_oldest(edit self, heard_at: Duration) {
  require @size > 0
  spec before = (old self).reminders()
  claim never panics
  claim is_permutation(
    @reminders(),
    before.with_item_at(0, Reminder { id: before[0].id, heard_at }),
  )
  claim @capacity() == (old self).capacity()

  @heap[0].heard_at = heard_at
  sift_down(edit @heap[..@size], 0)
}

// The reminder keeps its position in `unordered()` until `remove_canceled` is called.
pub fn Agenda.cancel(edit self, at: Size) {
  require at < @size
  spec before = (old self).reminders()
  claim never panics
  claim @reminders() == before.with_item_at(at, Reminder { ..before[at], id: canceled })
  claim @capacity() == (old self).capacity()

  @heap[at].id = canceled
}

pub fn Agenda.remove_canceled(edit self) {
  spec before = (old self).reminders()
  claim never panics
  claim @reminders().size == before.count(each => each.id != canceled)
  claim every kept in @reminders() { kept.id != canceled and before.has(kept) }
  claim @capacity() == (old self).capacity()
  claim every id: Id {
    @reminders().count(each => each.id == id)
      == if id == canceled { 0 } else { before.count(each => each.id == id) }
  }

  var kept = 0
  for at in 0..@size {
    invariant kept == before[..at].count(each => each.id != canceled)
    invariant every each in @heap[..kept] { each.id != canceled and before.has(each) }
    invariant every later in at..@size { @heap[later] == before[later] }
    invariant every id: Id {
      @heap[..kept].count(each => each.id == id)
        == if id == canceled { 0 } else { before[..at].count(each => each.id == id) }
    }

    if @heap[at].id != canceled {
      @heap[kept] = @heap[at]
      kept += 1
    }
  }

  @size = kept
  spec staying = @heap[..kept]
  make_heap(edit @heap[..kept])
  proof same_counts(@heap[..kept], staying)
}

proof fn same_counts(a: [Reminder], b: [Reminder]) {
  require is_permutation(a, b)
  claim every id: Id {
    a.count(each => each.id == id) == b.count(each => each.id == id)
  }
}

fn make_heap(edit heap: [Reminder]) {
  claim never panics
  claim is_heap_from(heap, 0) and is_permutation(heap, old heap)

  for at in reverse 0..heap.size / 2 {
    // It's put in order from the bottom up.
    invariant is_heap_from(heap, at) and is_permutation(heap, old heap)

    sift_down(edit heap, at)
  }
}

fn sift_down(edit heap: [Reminder], from: Size) {
  proved require is_heap_from(heap, from + 1)
  claim never panics
  claim terminates
  claim is_heap_from(heap, from) and is_permutation(heap, old heap)

  var at = from
  while 2 * at + 1 < heap.size {
    // Only the reminder at `at` may be newer than a child, and its parent isn't.
    invariant every below in 1..heap.size {
      parent = (below - 1) / 2
      if parent == at {
        at == from or heap[(at - 1) / 2].heard_at <= heap[below].heard_at
      } else {
        parent < from or heap[parent].heard_at <= heap[below].heard_at
      }
    }

    var child = 2 * at + 1
    if child + 1 < heap.size {
      child += Int(heap[child + 1].heard_at < heap[child].heard_at)
    }

    if heap[at].heard_at <= heap[child].heard_at { return }
    heap.swap(at, child)
    at = child
  }
}

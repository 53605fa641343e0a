// The stations in the order in which they might fall silent. It's a binary heap of fixed size,
// since std's Heap may allocate.

import ./fixed_map { Id }

// A station, and a time when it was heard. It may have been heard again since.
pub data Reminder { id: Id, heard_at: Duration }

pub type Agenda { heap: List<Reminder>, size: Size } where size <= heap.size

pub fn Agenda.new(capacity: Size) -> Agenda {
  Agenda { heap: List.filled(capacity, Reminder { id: 1, heard_at: 0s }), size: 0 }
}

pub inline fn Agenda.oldest(self) -> Reminder? {
  if @size == 0 { none } else { @heap[0] }
}

// Time only moves forward, so a new reminder already belongs at the bottom of the heap.
pub fn Agenda.add_newest(edit self, reminder: Reminder) {
  require @size < @heap.size
  require @size == 0 or @heap[(@size - 1) / 2].heard_at <= reminder.heard_at

  @heap[@size] = reminder
  @size += 1
}

pub fn Agenda.remove_oldest(edit self) {
  require @size > 0

  @size -= 1
  @heap[0] = @heap[@size]
  sift_down(edit @heap[..@size], 0)
}

pub fn Agenda.postpone_oldest(edit self, heard_at: Duration) {
  require @size > 0

  @heap[0].heard_at = heard_at
  sift_down(edit @heap[..@size], 0)
}

// Removes the reminders of the stations for which `keep` returns false.
pub fn Agenda.retain(edit self, keep: fn(Id) -> Bool) {
  var kept: Size = 0
  for at in 0..@size {
    if keep(@heap[at].id) {
      @heap[kept] = @heap[at]
      kept += 1
    }
  }

  @size = kept
  for at in reverse 0..kept / 2 { sift_down(edit @heap[..kept], at) }
}

fn sift_down(edit heap: [Reminder], from: Size) {
  var at = from
  while 2 * at + 1 < heap.size {
    var child = 2 * at + 1
    if child + 1 < heap.size {
      child += Int(heap[child + 1].heard_at < heap[child].heard_at)
    }

    if heap[at].heard_at <= heap[child].heard_at { return }
    heap.swap(at, child)
    at = child
  }
}

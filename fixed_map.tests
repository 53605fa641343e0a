import random

// How far a slot is from the one where a key's search starts.
fn FixedMap.steps_to(self, at: Size, id: Id) -> Size {
  distance(start(id, @slots.size), at, @slots.size)
}

// Keys whose searches all start near the end of the table, so that they collide and wrap around.
fn crowded_ids(map: FixedMap<Int>, count: Int) -> List<Id> {
  var ids = List<Id>(), id: Id = 1
  while ids.size < count {
    if map.steps_to(1 % map.slots.size, id) < 5 { ids.push(id) }
    id += 1
  }

  ids
}

test "it agrees with a Map while colliding keys come and go" (seed: u32) {
  capacity = each(0, 1, 3, 8)
  var rng = random.new(seed), map = FixedMap<Int>.new(capacity, 0), model = Map<Id, Int>()
  ids = crowded_ids(map, 12)
  for step in 0..60 {
    id = ids[rng.below(ids.size)]
    if model.swap_remove(id) is not none {
      map.remove(id)
    } else if model.size < capacity {
      map.add(id, step)
      model[id] = step
    }

    expect map.size == model.size and map.is_full() == (model.size == capacity)
    for other in ids { expect map.get(other) == model.get(other) }
  }
}

// Fills a table, and returns how many slots it takes to find all of its keys, beyond one for each.
fn extra_probes(count: Size, id_of: fn(Int) -> Id) -> Int {
  var map = FixedMap<Int>.new(count, 0), total = 0
  for n in 0..count {
    id = id_of(n)
    map.add(id, n)
    total += map.steps_to(map.probe(id), id)
  }

  total
}

test "keys that are numbered in steps don't pile up" {
  step = each(u64(1), 2, 1 << 8, 1 << 16, 1 << 24, 1 << 32, 1 << 48, 3864, 832_040)
  expect extra_probes(4096, n => 0x02_00_00_00_00_00 + u64(n + 1) * step) < 4096 / 2
}

// Keys that were spread at random would take about 170 extra probes.
test "addresses don't pile up, whatever their start and step and however many networks" (
  seed: u32,
) {
  var rng = random.new(seed)
  for _ in 0..4 {
    first = rng.below(1 << 46)
    step = 1 + rng.below(1 << rng.below(36))
    networks = 1 << rng.below(11)
    probes = extra_probes(1024, n => u64(((1 + n % networks) << 48) + first + n / networks * step))
    expect probes < 1024 / 2
  }
}

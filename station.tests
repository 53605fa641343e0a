const settings = MoveSettings { max_moves: 3, settle_time: 1s, max_age: 5m }

// Hears the station on each port in turn, `gap` apart, and returns the first port that's blamed.
fn Station.offender(edit self, ports: [Port], gap: Duration, may_learn: Bool = true) -> Port? {
  for port in ports {
    if not @hear(port, @heard_at + gap, settings, may_learn) { return port }
  }

  none
}

test "a station may move max_moves times in a row, and no more" {
  var station = Station(0, 0s)
  expect station.offender([1, 1, 2, 3], 1ms) is none
  expect station.offender([4], 1ms) == 4 and station.last_port() == 3
}

test "a station stays located where it was when another port is blamed" {
  var station = Station(0, 0s)
  strict = MoveSettings { ..settings, max_moves: 1 }
  expect station.hear(1, 1s, strict, may_learn: true)
  expect not station.hear(2, 1001ms, strict, may_learn: true) and station.location() == 1
}

test "staying put for the settle time starts the count again" {
  var slow = Station(0, 0s), fast = Station(0, 0s)
  ports: List<Port> = [1, 0, 1, 0, 1, 0, 1, 0]
  expect slow.offender(ports, 1s) is none
  expect fast.offender(ports, 1s - 1us) == 1
}

test "the port that still hears a station the maximum age after it came is the one that's spared" {
  var station = Station(0, 0s)
  stay = each(1s, 5m - 2us, 5m)
  expect station.offender([1, 1, 1], stay / 2) is none
  expect station.offender([0, 1, 0, 1, 0, 1], 1ms) == if stay == 5m { 0 } else { 1 }
}

test "a port that echoes a quiet station doesn't become its home" {
  var station = Station(0, 0s)
  expect station.offender([1], 1ms) is none
  expect station.offender([0], each(1m, 5m)) is none
  expect station.offender([1, 0, 1, 0, 1], 1ms) == 1
}

test "after one port is blamed, the next move isn't" {
  var station = Station(0, 0s)
  expect station.offender([1, 2, 1, 2], 1ms) == 2
  expect station.offender([3], 1ms) is none
}

test "the highest max_moves is exact, even if the move that passes it is a move home" {
  highest = MoveSettings { ..settings, max_moves: 0xffff }
  var station = Station(0, 0s)
  for move in 1..=0x1_0000 { expect station.hear(move % 2, 0s, highest, may_learn: true) }
  expect not station.hear(1, 0s, highest, may_learn: true)
}

test "arriving on a port that may not learn is one move, however long it waits to be learned" {
  var station = Station(0, 0s)
  expect station.offender([1; 10], 1ms, may_learn: false) is none
  expect station.location() is none and station.moves == 1
  expect station.offender([1], 1s) is none
  expect station.location() == 1 and station.moves == 1
}

test "bouncing is caught even if neither port may learn" {
  var station = Station(0, 0s)
  expect station.offender([1, 0, 1, 0], 1ms, may_learn: false) is none
  expect station.offender([1], 1ms, may_learn: false) == 1
}

test "a port only becomes a station's home once it has learned it" {
  var station = Station(0, 0s)
  is_learned = each(false, true)
  expect station.offender([1, 1, 1], 150s, may_learn: false) is none
  expect station.offender([1], 1ms, may_learn: is_learned) is none
  expect station.offender([0, 1, 0, 1, 0, 1], 1ms) == if is_learned { 0 } else { 1 }
}

const limit = MoveLimit { max_moves: 3, settle_time: 1s }

// Hears the station on each port in turn, `gap` apart, and returns the first port that's blamed.
fn Station.offender(edit self, ports: [Port], gap: Duration) -> Port? {
  for port in ports {
    if not @hear(port, @heard_at + gap, limit) { return port }
  }

  none
}

test "a station may move max_moves times in a row, and no more" {
  var station = Station(0, 0s)
  expect station.offender([1, 1, 2, 3], 1ms) is none
  expect station.offender([4], 1ms) == 4 and station.port() == 3
}

test "staying put for the settle time starts the count again" {
  var slow = Station(0, 0s), fast = Station(0, 0s)
  ports: List<Port> = [1, 0, 1, 0, 1, 0, 1, 0]
  expect slow.offender(ports, 1s) is none
  expect fast.offender(ports, 1s - 1us) == 1
}

test "the port where a station has settled is the one that's spared" {
  var station = Station(0, 0s)
  expect station.offender([1, 1], 1s) is none
  expect station.offender([0, 1, 0, 1, 0, 1], 1ms) == 0
}

test "a port that echoes a quiet station doesn't become its home" {
  var station = Station(0, 0s)
  expect station.offender([1], 1ms) is none
  expect station.offender([0], 1m) is none
  expect station.offender([1, 0, 1, 0, 1], 1ms) == 1
}

test "after one port is blamed, the next move isn't" {
  var station = Station(0, 0s)
  expect station.offender([1, 2, 1, 2], 1ms) == 2
  expect station.offender([3], 1ms) is none
}

test "the highest limit is exact, even if the move that passes it is a move home" {
  highest = MoveLimit { ..limit, max_moves: 0xffff }
  var station = Station(0, 0s)
  for move in 1..=0x1_0000 { expect station.hear(move % 2, 0s, highest) }
  expect not station.hear(1, 0s, highest)
}

// How to cable switches together. Every test of a whole network carries its frames this way.
//
// Each frame that leaves a switch by a cable goes into one queue, with the time when it comes out
// at the far end. The queue is run in order of time, so no switch's time ever goes backward.

import netswitch { Outcome, Port, Switch, Vlan }

// One port of one of the network's switches.
pub data Socket { switch: Int, port: Port }

// A station that's plugged straight into a socket.
pub data Host { socket: Socket, vlan: Vlan }

// One direction of a cable.
pub data Cable { far_end: Socket, delay: Duration }

// A frame, and where and when it enters a switch.
pub data Entry { at: Duration, socket: Socket, bytes: List<u8> }

// A frame that came out at a host.
pub data Arrival { host: Int, bytes: List<u8> }

pub data Network {
  switches: List<Switch>,
  hosts: List<Host>,
  cables: Map<Socket, Cable> = Map(),
  in_flight: List<Entry> = [],  // In the order of their times, and then of their sending.
  // These two only record what happened, for the tests to look at.
  history: List<(Entry, Outcome)> = [],
  arrivals: List<Arrival> = [],
}

// Give both ends the same membership, or the cable may join two virtual networks.
pub fn Network.connect(edit self, a: Socket, b: Socket, delay: Duration = 0s) {
  @cables[a] = Cable { far_end: b, delay }
  @cables[b] = Cable { far_end: a, delay }
}

// Has a host send a frame at the time `now`, and returns what its own switch did with it.
pub fn Network.send(edit self, host: Int, bytes: [u8], now: Duration) -> Outcome {
  @advance_to(now)
  @handle(Entry { at: now, socket: @hosts[host].socket, bytes })
}

// Lets time pass, and handles each frame that comes out of a cable meanwhile. A frame can circle
// for ever, so a loop needs a delay for this to be sure to end.
pub fn Network.advance_to(edit self, now: Duration) {
  while @in_flight.first()?.at is some(at) and at <= now { @handle_next() }
  for edit switch in @switches { switch.advance_to(now) }
}

// Sends a frame, runs the network until it's quiet, and returns what came out at the hosts.
pub fn Network.deliver(edit self, host: Int, bytes: [u8], now: Duration) -> List<Arrival> {
  (earlier_hops, earlier_arrivals) = (@history.size, @arrivals.size)
  _ = @send(host, bytes, now)
  while not @in_flight.is_empty() {
    @handle_next()
    expect @history.size - earlier_hops < 2000
  }

  @arrivals[earlier_arrivals..]
}

fn Network.handle_next(edit self) { _ = @handle(@in_flight.remove(0)) }

fn Network.handle(edit self, take entry: Entry) -> Outcome {
  socket = entry.socket
  outcome = @switches[socket.switch].receive(socket.port, entry.bytes, entry.at, (port, frame) => {
    expect port != socket.port
    exit = Socket { ..socket, port }
    if @cables.get(exit) is some(cable) {
      next = Entry { at: entry.at + cable.delay, socket: cable.far_end, bytes: frame.bytes() }
      @in_flight.insert(@in_flight.partition_point(each => each.at <= next.at), next)
    }

    if @hosts.find_where(each => each.socket == exit) is some(host) {
      @arrivals.push(Arrival { host, bytes: frame.bytes() })
    }
  })

  @history.push((entry, outcome))
  outcome
}

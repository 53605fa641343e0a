// When each port was last suspended in each of its networks.

import ./frames { Vlan }
import ./port_suspensions { PortSuspensions }
import ./segments { Membership, Port }

// `latest_starts` has when each port's latest suspension began, so that a port with no trouble
// needs no search. It's a list of its own, and not a field of each port, since a flood reads it
// for every port. Only `change` writes either list.
pub type Suspensions { ports: List<PortSuspensions>, latest_starts: List<Duration?> }
  claim @latest_starts.size == @ports.size
  claim every port, each in @ports { each.is_latest(@latest_starts[port]) }
  claim every method { @port_count() == (old self).port_count() }

pub spec fn Suspensions.port_count(self) -> Int { @ports.size }

// Whether a port has a place for a suspension in this network.
pub spec fn Suspensions.covers(self, port: Port, vlan: Vlan) -> Bool {
  port < @ports.size and @ports[port].covers(vlan)
}

// It's none if the port has never been suspended in this network, or has been resumed since.
pub spec fn Suspensions.start_of(self, port: Port, vlan: Vlan) -> Duration? {
  (try @ports.get(port)).start_in(vlan)
}

pub fn Suspensions.new(ports: [Membership]) -> Suspensions {
  claim result.port_count() == ports.size
  claim every port: Port {
    every vlan: Vlan {
      result.covers(port, vlan) == (port < ports.size and ports[port].carries(vlan))
        and result.start_of(port, vlan) is none
    }
  }

  Suspensions {
    ports: ports.map(membership => PortSuspensions(membership)),
    latest_starts: List<Duration?>.filled(ports.size, none),
  }
}

// This searches the port's networks, so ask `latest_start` first.
pub inline fn Suspensions.get(self, port: Port, vlan: Vlan) -> Duration? {
  proved require port < @port_count()
  claim never panics
  claim result == @start_of(port, vlan)

  @ports[port].get(vlan)
}

// When a port's latest suspension began, in any network.
pub inline fn Suspensions.latest_start(self, port: Port) -> Duration? {
  proved require port < @port_count()
  claim never panics
  claim @ports[port].is_latest(result)

  @latest_starts[port]
}

pub fn Suspensions.start(edit self, port: Port, vlan: Vlan, now: Duration) {
  proved require @covers(port, vlan)
  claim never panics
  claim every other: Port {
    every id: Vlan {
      @covers(other, id) == (old self).covers(other, id)
        and @start_of(other, id)
          == if other == port and id == vlan { some(now) } else { (old self).start_of(other, id) }
    }
  }

  @change(port, each => each.set(vlan, now))
}

// Ends a port's suspension in `vlan`, if it has one. Without a `vlan`, it ends them all.
pub fn Suspensions.end(edit self, port: Port, vlan: Vlan?) {
  proved require port < @port_count()
  claim never panics
  claim every other: Port {
    every id: Vlan {
      is_ended = other == port and (vlan is none or vlan == id)
      @covers(other, id) == (old self).covers(other, id)
        and @start_of(other, id) == if is_ended { none } else { (old self).start_of(other, id) }
    }
  }

  @change(port, each => {
    if vlan is some(id) { each.set(id, none) } else { each.clear() }
  })
}

// The port keeps its suspensions in the networks that it keeps.
pub fn Suspensions.set_membership(edit self, port: Port, membership: Membership) {
  proved require port < @port_count()
  claim never panics
  claim every other: Port {
    every id: Vlan {
      @covers(other, id)
          == (if other == port { membership.carries(id) } else { (old self).covers(other, id) })
        and @start_of(other, id)
          == if @covers(other, id) { (old self).start_of(other, id) } else { none }
    }
  }

  @change(port, each => each.set_membership(membership))
}

inline fn Suspensions.change(edit self, port: Port, apply: fn(edit PortSuspensions)) {
  proved require port < @port_count()

  apply(edit @ports[port])
  @latest_starts[port] = @ports[port].latest_start()
}

// When one port was last suspended in each of its networks. Each of those has its place in
// advance, so a suspension never allocates, and the port pays for no network that it doesn't carry.

import ./frames { Vlan }
import ./segments { Membership }

pub type PortSuspensions { vlans: List<Vlan>, starts: List<Duration?> }
  where starts.size == vlans.size
  claim is_rising(@vlans)

pub spec fn PortSuspensions.covers(self, vlan: Vlan) -> Bool {
  opaque

  @vlans.has(vlan)
}

// It's none if the port has never been suspended in this network, or has been resumed since.
pub spec fn PortSuspensions.start_in(self, vlan: Vlan) -> Duration? {
  opaque

  claim @covers(vlan) or result is none

  @starts[try @vlans.find(vlan)]
}

spec fn is_rising(vlans: [Vlan]) -> Bool {
  every later in 0..vlans.size {
    every earlier in 0..later { vlans[earlier] < vlans[later] }
  }
}

// Whether this is the latest start in any network, or none if there's no start.
pub spec fn PortSuspensions.is_latest(self, latest: Duration?) -> Bool {
  opaque

  (latest is none or any vlan: Vlan { @start_in(vlan) == latest })
    and every vlan: Vlan { is_no_later(@start_in(vlan), latest) }
}

spec fn is_no_later(start: Duration?, other: Duration?) -> Bool {
  if start is some(time) { other is some(latest) and time <= latest } else { true }
}

pub fn PortSuspensions.new(membership: Membership) -> PortSuspensions {
  claim every vlan: Vlan {
    result.covers(vlan) == membership.carries(vlan) and result.start_in(vlan) is none
  }

  vlans = networks_of(membership)
  PortSuspensions { starts: List<Duration?>.filled(vlans.size, none), vlans }
}

// The starts in the networks that the port keeps are carried over.
pub fn PortSuspensions.set_membership(edit self, membership: Membership) {
  claim never panics
  claim every vlan: Vlan {
    @covers(vlan) == membership.carries(vlan)
      and @start_in(vlan) == if membership.carries(vlan) { (old self).start_in(vlan) } else { none }
  }

  vlans = networks_of(membership)
  self = PortSuspensions { starts: vlans.map(vlan => @get(vlan)), vlans }
}

fn networks_of(membership: Membership) -> List<Vlan> {
  claim is_rising(result) and every vlan: Vlan { result.has(vlan) == membership.carries(vlan) }

  var vlans = copy membership.tagged
  if membership.untagged is some(vlan) { vlans.push(vlan) }
  vlans.sort()
  vlans.dedup()
  vlans
}

pub fn PortSuspensions.get(self, vlan: Vlan) -> Duration? {
  claim never panics
  claim result == @start_in(vlan)

  @starts[try @position(vlan)]
}

pub fn PortSuspensions.latest_start(self) -> Duration? {
  claim never panics
  claim @is_latest(result)

  var latest: Duration? = none
  for done, start in @starts {
    invariant latest is none or @starts.has(latest)
    invariant every earlier in @starts[..done] { is_no_later(earlier, latest) }

    if start is some(time) { latest = max(time, latest else time) }
  }

  // The network that it belongs to.
  prove if @starts.find(latest) is some(at) { @start_in(@vlans[at]) == latest }
  latest
}

// It does nothing for a network that the port doesn't carry.
pub fn PortSuspensions.set(edit self, vlan: Vlan, start: Duration?) {
  claim never panics
  claim every id: Vlan {
    @covers(id) == (old self).covers(id)
      and @start_in(id) == if id == vlan and @covers(id) { start } else { (old self).start_in(id) }
  }

  at = @position(vlan) else return
  @starts[at] = start
}

pub fn PortSuspensions.clear(edit self) {
  claim never panics
  claim every vlan: Vlan {
    @covers(vlan) == (old self).covers(vlan) and @start_in(vlan) is none
  }

  @starts.fill(none)
}

fn PortSuspensions.position(self, vlan: Vlan) -> Int? {
  claim never panics
  claim result == @vlans.find(vlan)

  at = @vlans.partition_point(each => each < vlan)
  if @vlans.get(at) == vlan { at } else { none }
}

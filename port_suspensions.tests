type Few = Int where 1 <= it <= 8
type Step = suspend(Few, Duration) | resume(Few) | clear

// The list of networks may be out of order, and may have repeats or the untagged one.
test "each network that a port carries keeps its own start" (
  untagged: Few?,
  tagged: List<Few>,
  steps: List<Step>,
) {
  membership = Membership {
    untagged: untagged.map(id => Vlan(id)),
    tagged: tagged.map(id => Vlan(id)),
  }

  var suspensions = PortSuspensions(membership), plain = Map<Int, Duration>()
  for step in steps {
    match step {
      :suspend(vlan, time) => {
        suspensions.set(vlan, time)
        if untagged == vlan or tagged.has(vlan) { plain[vlan] = time }
      }
      :resume(vlan) => {
        suspensions.set(vlan, none)
        _ = plain.swap_remove(vlan)
      }
      :clear => {
        suspensions.clear()
        plain.clear()
      }
    }

    for vlan in 1..=9 { expect suspensions.get(vlan) == plain.get(vlan) }
    expect suspensions.latest_start() == plain.values().max()
  }
}

test "a port has one place for each network that it carries" {
  expect PortSuspensions(Membership {}).starts.size == 0
  expect PortSuspensions(Membership { untagged: 4094 }).starts.size == 1
  expect PortSuspensions(Membership { untagged: 7, tagged: [4094, 7, 1, 4094] }).starts.size == 3
}

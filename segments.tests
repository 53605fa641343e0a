fn Segments.members_of(self, vlan: Vlan) -> List<Port> {
  var ports = List<Port>()
  @each_member(vlan, port => ports.push(port))
  ports
}

test "a port belongs to the networks that it was given, and no others" (
  ports: List<Membership>,
  stranger: Vlan,
) {
  segments = Segments(ports)
  named = ports.flat_map(port => port.tagged) + ports.filter_map(port => port.untagged)
  for vlan in named + [stranger] {
    var expected = List<Port>()
    for port, membership in ports {
      is_member = membership.untagged == vlan or membership.tagged.has(vlan)
      expect segments.has(vlan, port) == is_member
      if is_member { expected.push(port) }
    }

    if not expected.is_empty() { expect segments.members_of(vlan) == expected }
  }
}

test "networks stay apart when a row takes several words" {
  count = each(63, 64, 65, 128, 129, max_ports)
  segments = Segments(List.filled_by(count, port => Membership { untagged: 1 + port % 2 }))
  expect segments.members_of(1) == List.filled_by((count + 1) / 2, i => Port(2 * i))
  expect segments.members_of(2) == List.filled_by(count / 2, i => Port(2 * i + 1))
  expect not segments.has(3, count - 1)
}

test "a frame is put in its tag's network, or else its port's untagged one" {
  segments = Segments([Membership { untagged: 1, tagged: [4094] }, Membership { tagged: [7] }])
  expect segments.classify(0, none) == 1 and segments.classify(0, 1) == 1
  expect segments.classify(0, 4094) == 4094 and segments.classify(1, 7) == 7
  expect segments.classify(1, none) is none and segments.classify(0, 7) is none
  expect segments.classify(0, 4095) is none
}

test "a new membership moves one port, and none of its neighbors" {
  moved: Port = each(0, 63, 64, 129)
  var segments = Segments(List.filled(130, Membership { untagged: 1 }))
  segments.set_membership(moved, Membership { tagged: [4094] })
  expect segments.members_of(4094) == [moved] and segments.untagged_on(moved) is none
  expect segments.members_of(1) == List.filled_by(130, at => Port(at)).filter(port => port != moved)
}

#!/bin/sh
# Proves the package as other projects have to, with no saved searches. A proof that only just
# passes here can fail there, so run this from the project's top after changing a proof.
set -eu

package=$PWD
work=$(mktemp -d)
trap 'rm -rf "$work"' EXIT
export STET_CACHE="$work/cache"

# Releases the program on standard input, in a project of its own.
release() {
  echo "== $1"
  stet new "$work/$1" tool empty > /dev/null
  cd "$work/$1"
  stet add "$package" local/netswitch > /dev/null
  cat > src/main.stet
  stet release
}

# Its `send` calls another switch's `receive`.
release cabled <<'END'
import local/netswitch { Switch, access, broadcast, frame, trunk }

fn main() {
  var left = Switch([access(10), trunk([10])]), right = Switch([access(10), trunk([10])])
  _ = left.receive(0, frame(broadcast, 2, "hi"), 0s, (_, outgoing) => {
    _ = right.receive(1, outgoing.bytes(), 0s, (port, _) => Console.print("port {port}"))
  })
}
END

# Its `send` can fail, and it relies on our claims to rule out panics and allocation.
release strict <<'END'
must not panic

import local/netswitch { Port, Switch, access, broadcast, frame, trunk }

data NoRoom {}

fn deliver(edit switch: Switch, port: Port, bytes: [u8], edit buffer: [u8]) {
  claim never allocates

  if port >= switch.port_count() { return }
  if switch.is_suspended(port, 10) { switch.resume(port, 10) }
  if switch.is_suspended(port) { switch.resume(port) }
  _ = switch.receive(port, bytes, switch.now, (_, outgoing) => {
    if outgoing.size() > buffer.size { fail NoRoom {} }
    outgoing.write_to(edit buffer)
  })
}

fn replug(edit switch: Switch, port: Port) {
  claim never allocates

  if port >= switch.port_count() { return }
  switch.take_down(port)
  if switch.is_down(port) { switch.bring_up(port) }
  if switch.carries(port, 10) { switch.flush_port(port, 10) }
  switch.flush(switch.untagged_on(port))
}

fn toggle_limit(edit switch: Switch, port: Port) {
  claim never allocates

  if port >= switch.port_count() { return }
  if switch.station_limit(port) is none {
    switch.set_station_limit(port, switch.station_count_on(port))
  } else {
    switch.set_station_limit(port, none)
  }
}

fn main() {
  var switch = Switch([access(10), trunk([10])]), buffer = [u8(0); 64]
  replug(edit switch, 1)
  toggle_limit(edit switch, 0)
  if switch.port_count() > 1 { switch.set_membership(1, trunk([20], native: 10)) }
  deliver(edit switch, 0, frame(broadcast, 2, "hi"), edit buffer)
}
END

echo "== every claim, including those that neither program needs"
stet prove deps

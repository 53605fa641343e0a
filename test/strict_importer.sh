#!/bin/sh
# A program that must not panic can only flush the table if it may rely on our claims, and a
# `proved require` that calls ordinary code takes that away. slow/importers.sh tries more calls.
# Its claims use the older names that rules.stet keeps for importers.
set -eu

package=$PWD
work=$(mktemp -d)
trap 'rm -rf "$work"' EXIT

stet new "$work/app" tool empty > /dev/null
cd "$work/app"
stet add "$package" local/netswitch > /dev/null
cat > src/main.stet <<'END'
must not panic

import local/netswitch { Switch, access }

fn empty(edit switch: Switch) {
  require switch.port_count() > 0
  claim if (old switch).has_sound_homes() { switch.has_sound_homes() }
  claim switch.station_count_on(0) == switch.tied_to(0)
  claim switch.is_suspended(0) == switch.is_suspended_at(0, switch.now)

  switch.flush()
}

fn main() {
  var switch = Switch([access(10)])
  empty(edit switch)
}
END

stet prove

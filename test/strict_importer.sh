#!/bin/sh
# A program that must not panic can only flush the table if it may rely on our claims, and a
# `proved require` that calls ordinary code takes that away. slow/importers.sh tries more calls.
set -eu

package=$PWD
work=$(mktemp -d)
trap 'rm -rf "$work"' EXIT

stet new "$work/app" tool empty > /dev/null
cd "$work/app"
stet add "$package" local/netswitch > /dev/null
cat > src/main.stet <<'END'
must not panic

import local/netswitch { Switch, access }

fn main() {
  var switch = Switch([access(10)])
  switch.flush()
}
END

stet prove

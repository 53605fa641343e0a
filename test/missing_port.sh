#!/bin/sh
# Each call that changes a port or asks about one takes the last port, and panics on the next.
set -eu

on_port() {
  stet eval netswitch.stet "{ port = $1; var switch = Switch([access(10)]); switch.$2 }"
}

for call in 'take_down(port)' 'bring_up(port)' 'is_down(port)' 'set_membership(port, access(20))' \
  'carries(port, 20)' 'untagged_on(port)' 'flush_port(port)' 'flush_port(port, 20)' \
  'station_count_on(port)' 'station_limit(port)' 'set_station_limit(port, 1)' \
  'set_station_limit(port, none)'; do
  echo "$call"
  on_port 0 "$call" | grep '=> ok$'
  on_port 1 "$call" | grep '=> PANIC: Requires'
done

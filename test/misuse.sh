#!/bin/sh
# A port that the switch doesn't have is a panic, and so is a time that goes backward.
set -eu

# Runs some calls on a new switch of four ports, after a line that sets up their arguments.
run() {
  stet eval netswitch.stet "{ $1; var switch = Switch(List.filled(4, access(10))); $2 }"
}

# The calls have to work after the first of those lines, and panic after the second.
check() {
  echo "$3"
  run "$1" "$3" | grep '=> ok$'
  run "$2" "$3" | grep '=> PANIC: Requires'
}

for call in 'take_down(port)' 'bring_up(port)' 'is_down(port)' 'set_membership(port, access(20))' \
  'carries(port, 20)' 'untagged_on(port)' 'flush_port(port)' 'flush_port(port, 20)' \
  'station_count_on(port)' 'station_limit(port)' 'set_station_limit(port, 1)' \
  'set_station_limit(port, none)' 'receive(port, frame(broadcast, 2, ""), 0s, (_, _) => {})'; do
  check 'port = 3' 'port = 4' "switch.$call"
done

for call in 'advance_to(now)' 'receive(0, frame(broadcast, 2, ""), now, (_, _) => {})'; do
  check 'now = 1s' 'now = 999ms' "switch.advance_to(1s); switch.$call"
done

#!/bin/sh
# Does what README.md tells a user to, in a new project, and releases the result. That project has
# to prove our claims again, without the searches that proofs/found/ has saved, and has to print
# what README.md shows.
set -eu

package=$PWD
work=$(mktemp -d)
trap 'rm -rf "$work"' EXIT
export STET_CACHE="$work/cache"

stet new "$work/user" tool empty
cd "$work/user"
stet add "$package" local/netswitch
sed -n '/^```stet$/,/^```$/p' "$package/README.md" | grep -v '^```' > src/main.stet
stet release

sed -n '/^```text$/,/^```$/p' "$package/README.md" | grep -v '^```' > shown
stet run > printed
diff shown printed
out/main > printed
diff shown printed

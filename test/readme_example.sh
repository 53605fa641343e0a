#!/bin/sh
# Does what README.md tells a user to, in a new project, and releases the result. That project has
# to prove our claims again, without the searches that proofs/found/ has saved.
set -eu

package=$PWD
work=$(mktemp -d)
trap 'rm -rf "$work"' EXIT
export STET_CACHE="$work/cache"

stet new "$work/user" tool empty
cd "$work/user"
stet add "$package" local/netswitch
sed -n '/^```stet$/,/^```$/p' "$package/README.md" | grep -v '^```' > src/main.stet
stet release

out/main > printed
diff - printed <<END
port 1: 19 bytes
port 3: 23 bytes
port 0: 16 bytes
END

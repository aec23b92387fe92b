#!/bin/sh
# Proves and releases new programs that add this package, as a user would. The package's claims are
# proved again in each, and one that passes here can fail there.
set -eu

package=$PWD
work=$(mktemp -d)
trap 'rm -rf "$work"' EXIT

# Makes a new program of the code on standard input, and runs its release.
ship() (
  cd "$(mktemp -d "$work/program.XXXXXX")"
  code=$(cat)
  stet new . tool empty
  stet add "$package" seatback/flightmap
  printf '%s\n' "$code" > src/main.stet
  stet prove
  stet release
  out/main > "$work/printed"
)

awk '/^```$/ { exit } inside; /^```stet$/ { inside = 1 }' README.md | ship
diff - "$work/printed" <<END
sunset at 2027-06-21T09:40:16.000Z, on the left
sunrise at 2027-06-21T14:03:16.000Z, on the left
END

#!/bin/sh
# Runs README.md's example as a user would, in a new program that adds this package.
set -eu

package=$PWD
work=$(mktemp -d)
trap 'rm -rf "$work"' EXIT

cd "$work"
stet new . tool empty
stet add "$package" seatback/flightmap
sed -n '/^```stet$/,/^```$/p' "$package/README.md" | grep -v '^```' > src/main.stet

stet run src/main.stet > printed
diff - printed <<END
sunset at 2027-06-21T09:40:16.000Z, on the left
sunrise at 2027-06-21T14:03:16.000Z, on the left
END

# Callers copy the example for their own routes, so it has to be right for each kind of window. From
# its second waypoint, the aircraft here flies north, flies south or holds.
cp src/main.stet example
for ending in '60.0:, on the left' '10.0:, on the right' '35.9:'; do
  sed "s/38.6, longitude: -125.0/${ending%:*}, longitude: 143.0/" example > src/main.stet
  stet run src/main.stet > printed
  echo "sunset at TIME${ending#*:}" > expected
  head -n 1 printed | sed 's/2027[^Z]*Z/TIME/' | diff expected -
done

#!/bin/sh
# Runs README.md's example as a user would, in a new program that adds this package.
set -eu

package=$PWD
work=$(mktemp -d)
trap 'rm -rf "$work"' EXIT

cd "$work"
stet new . tool empty
stet add "$package" seatback/flightmap
sed -n '/^```stet$/,/^```$/p' "$package/README.md" | grep -v '^```' > src/main.stet

stet run src/main.stet > printed
diff - printed <<END
sunset at 2027-06-21T09:40:16.000Z, on the left
sunrise at 2027-06-21T14:03:16.000Z, on the left
END

# Callers copy the example for their own routes. In this one, the aircraft holds at 11,000 m.
sed 's/latitude: 38.6, longitude: -125.0/latitude: 35.9, longitude: 143.0/' src/main.stet > holding
mv holding src/main.stet
stet run src/main.stet > printed
diff - printed <<END
sunset at 2027-06-21T10:07:09.000Z
END

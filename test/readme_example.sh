#!/bin/sh
# Runs README.md's examples as a user would, in a new program that adds this package.
set -eu

package=$PWD
work=$(mktemp -d)
trap 'rm -rf "$work"' EXIT

cd "$work"
stet new . tool empty
stet add "$package" seatback/flightmap
sed -n '/^```stet$/,/^```$/p' "$package/README.md" | grep -v '^```' > src/main.stet

stet run src/main.stet > printed
diff - printed <<END
sunset at 2027-06-21T09:40:16.000Z, on the left
sunrise at 2027-06-21T14:03:16.000Z, on the left
END

# Callers copy the example for their own routes, so it has to be right for each kind of window. From
# its second waypoint, the aircraft here flies north, flies south or holds.
cp src/main.stet example
for ending in '60.0:, on the left' '10.0:, on the right' '35.9:'; do
  sed "s/38.6, longitude: -125.0/${ending%:*}, longitude: 143.0/" example > src/main.stet
  stet run src/main.stet > printed
  echo "sunset at TIME${ending#*:}" > expected
  head -n 1 printed | sed 's/2027[^Z]*Z/TIME/' | diff expected -
done

# The second example is a function, so it gets a main that prints where it marks the aircraft. Just
# before the arrival, that's nearly 90% of the way across, or in the middle if it's followed.
cat > calls <<'END'
  for (now, follows) in [(takeoff + 539m, false), (takeoff + 539m, true), (takeoff + 10h, true)] {
    marker = screen(day, night, route, now, follows).pixels.find(0xff_ff_ff_ff)
    Console.print(marker.map(at => "{at % 1280}, {at / 1280}") else "no marker")
  }
END
sed '/^  ])$/r calls' example > src/main.stet
stet run src/main.stet > printed
head -n 3 printed > markers
diff - markers <<END
1150, 391
640, 360
no marker
END

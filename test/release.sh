#!/bin/sh
# Proves and releases new programs that add this package, as a user would. The package's claims are
# proved again in each, and one that passes here can fail there.
set -eu

package=$PWD
work=$(mktemp -d)
trap 'rm -rf "$work"' EXIT

# Makes a new program of the code on standard input, and runs its release.
ship() (
  cd "$(mktemp -d "$work/program.XXXXXX")"
  code=$(cat)
  stet new . tool empty
  stet add "$package" seatback/flightmap
  printf '%s\n' "$code" > src/main.stet
  stet prove
  stet release
  out/main > "$work/printed"
)

# Each of these is a number, which the program prints so that the call isn't dropped.
cat > "$work/calls" <<'END'
flightmap.render(picture(), picture(), start, route()).upcoming.size
flightmap.shade(picture(), picture(), start).width
drawn((edit frame) => flightmap.shade_into(edit frame, picture(), picture(), start))
flightmap.sun_events(route()).size
flightmap.sun_place(start).latitude
route().place_at(start)?.latitude else panic("no place")
route().with_arrival(start, start + 10h).arrival().seconds()
route().departure().seconds()
View(2, 1, 0.0, 0.0, 360.0).span
flightmap.flight_view(route(), 2, 1).span
flightmap.render_view(picture(), picture(), start, route(), view()).upcoming.size
flightmap.shade_view(picture(), picture(), start, view()).width
drawn((edit frame) => flightmap.shade_view_into(edit frame, picture(), picture(), start, view()))
view().pixel_of(view().center)?.row else panic("no pixel")
view().pixel_at(38.6, 235.0)?.row else panic("no pixel")
view().place_of(flightmap.Pixel { column: 0, row: 0 })?.latitude else panic("no place")
END

for name in $(grep '^| `' README.md | cut -d '|' -f 2 | sed 's/([^)]*)//g; s/[a-z]*\.//g; s/[`,]//g'); do
  grep -Eq "(^|\.)$name\(" "$work/calls" || { echo "README.md's $name isn't called" >&2; exit 1; }
done

# Prints a program that makes the calls on standard input.
program() {
  cat <<'END'
import seatback/flightmap { Picture, Route, View, Waypoint }

const start = Moment.from_seconds(1_813_564_800)

fn picture() -> Picture { Picture(2, 1, [1, 2]) }

fn view() -> View { View(2, 1, 0.0, 0.0, 360.0) }

fn route() -> Route {
  first = Waypoint { time: start, latitude: 35.55, longitude: 139.78, altitude: 0.0 }
  Route([first, Waypoint { ..first, time: start + 9h, longitude: -125.0 }])
}

fn drawn<E>(draw: fn(edit [u32]) fails E) -> u32 fails E {
  var frame = List.filled(2, u32(0))
  draw(edit frame)
  frame[0]
}

fn main() {
END
  awk '{ print "  answer" NR " = " $0; print "  Console.print(\"{answer" NR "}\")" }'
  echo '}'
}

grep -v 'picture()' "$work/calls" | program | ship

# The shading takes a new program minutes to prove, so the rest is left to slow/first_release.sh.
[ "${1:-}" = --all ] || exit 0

awk '/^```$/ { exit } inside; /^```stet$/ { inside = 1 }' README.md | ship
diff - "$work/printed" <<END
sunset at 2027-06-21T09:40:16.000Z, on the left
sunrise at 2027-06-21T14:03:16.000Z, on the left
END

program < "$work/calls" | ship

# What's proved depends on which code a program reaches, so each call is also tried by itself.
while read -r call; do
  echo "Releasing just $call"
  echo "$call" | program | ship
done < "$work/calls"

#!/bin/sh
# Runs the demo as README.md says to, and reads what it prints and draws.
set -eu

work=$(mktemp -d)
trap 'rm -rf "$work"' EXIT

stet build demo/main.stet -o "$work/demo"
cd "$work"

expect() {
  [ "$2" = "$3" ] || { echo "$1: expected '$3', but found '$2'" >&2; exit 1; }
}

# Prints the four bytes at an offset in the map, in one of od's formats.
word() { od -An -j "$1" -N4 -t "$2" map.bmp | tr -d ' '; }

# Prints the color at a place, given in hundredths of a degree north and east. The flight's view is
# centered on 41.60°N 188.70°E, with a span of 122.30°.
color() {
  column=$(((640 * 12230 + ($2 - 18870) * 1280) / 12230))
  row=$(((360 * 12230 + (4160 - $1) * 1280) / 12230))
  word $((54 + 4 * (row * 1280 + column))) x4
}

status() { "$@" 2> /dev/null && echo 0 || echo $?; }

sea_by_day=ff1d569c
sea_by_night=ff030716
path=ffdce6f0
sun=ffffe060

./demo map.bmp > printed
diff - printed <<END
sunset in 0 h 40 min, on the left, 117° from the nose
sunrise in 5 h 3 min, on the left, 51° from the nose
END

size=$((54 + 4 * 1280 * 720))
expect "the file's size" $(wc -c < map.bmp) $size
expect "the header" "$(head -c 2 map.bmp) $(word 2 d4) $(word 10 d4)" "BM $size 54"
expect "the map's size" "$(word 18 d4) $(word 22 d4)" "1280 -720"
expect "the Philippine Sea at 09:00" "$(color 2500 13000)" $sea_by_day
expect "the sea off Mexico at 09:00" "$(color 2000 24500)" $sea_by_night
expect "the path at Tokyo" "$(color 3555 13978)" $path
expect "the path near San Francisco" "$(color 3769 23745)" $path

./demo map.bmp 2027-06-21T14:00:00Z > printed
echo "sunrise in 0 h 3 min, on the left, 51° from the nose" | diff - printed
expect "the Philippine Sea at 14:00" "$(color 2500 13000)" $sea_by_night
expect "the sea off Mexico at 14:00" "$(color 2000 24500)" $sea_by_day

./demo map.bmp 2027-06-21T17:00:00Z
expect "the aircraft at its third waypoint" "$(color 3860 23500)" ffffffff

./demo map.bmp 2027-06-22T00:00:00Z
expect "the sun over the date line" "$(color 2344 18000)" $sun

./demo map.bmp 2027-06-22T03:30:00Z
expect "the sun at the left edge" "$(color 2344 12760)" $sun
expect "the right edge, which it mustn't spill onto" "$(color 2344 24980 | grep -c $sun)" 0

expect "no arguments" "$(status ./demo)" 2
expect "a bad time" "$(status ./demo map.bmp noon)" 2

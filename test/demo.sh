#!/bin/sh
# Runs the demo as README.md says to, and reads what it prints and draws.
set -eu

work=$(mktemp -d)
trap 'rm -rf "$work"' EXIT

stet build demo/main.stet -o "$work/demo"
cd "$work"

expect() {
  [ "$2" = "$3" ] || { echo "$1: expected '$3', but found '$2'" >&2; exit 1; }
}

# Prints the four bytes at an offset in the map, in one of od's formats.
word() { od -An -j "$1" -N4 -t "$2" map.bmp | tr -d ' '; }

# Prints the color at a latitude and a longitude. The map has four pixels to a degree.
color() { word $((54 + 4 * ((90 - $1) * 4 * 1440 + ($2 + 180) * 4))) x4; }

status() { "$@" 2> /dev/null && echo 0 || echo $?; }

sea_by_day=ff1d569c
sea_by_night=ff030716

./demo map.bmp > printed
diff - printed <<END
sunset in 0 h 40 min, on the left, 117° from the nose
sunrise in 5 h 3 min, on the left, 51° from the nose
END

size=$((54 + 4 * 1440 * 720))
expect "the file's size" $(wc -c < map.bmp) $size
expect "the header" "$(head -c 2 map.bmp) $(word 2 d4) $(word 10 d4)" "BM $size 54"
expect "the map's size" "$(word 18 d4) $(word 22 d4)" "1440 -720"
expect "the Indian Ocean at 09:00" "$(color -20 100)" $sea_by_day
expect "the Pacific at 09:00" "$(color 0 -100)" $sea_by_night
expect "the sun over Arabia" "$(color 23 45)" ffffe060

./demo map.bmp 2027-06-21T14:00:00Z > printed
echo "sunrise in 0 h 3 min, on the left, 51° from the nose" | diff - printed
expect "the Indian Ocean at 14:00" "$(color -20 100)" $sea_by_night
expect "the Pacific at 14:00" "$(color 0 -100)" $sea_by_day

expect "no arguments" "$(status ./demo)" 2
expect "a bad time" "$(status ./demo map.bmp noon)" 2

#!/bin/sh
# A machine with AVX-512 never runs the narrower vector code that most others do, unless it's asked.
set -eu

[ "$(uname -m)" = x86_64 ] || exit 0

work=$(mktemp -d)
trap 'rm -rf "$work"' EXIT

stet build test/same_maps.stet --no-avx512 -o "$work/same_maps"
"$work/same_maps"

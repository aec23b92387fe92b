#!/bin/sh
# The maps have the same fingerprints on any number of cores. A machine with fewer uses all it has.
set -eu

work=$(mktemp -d)
trap 'rm -rf "$work"' EXIT

stet build test/same_maps.stet -o "$work/same_maps"
for count in 1 2 3 16; do
  STET_CORES=$count "$work/same_maps" || { echo "that was on $count cores" >&2; exit 1; }
done

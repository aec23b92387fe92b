#!/bin/sh
# Releases programs as on a user's machine, which has none of the package's proofs in its cache.
# Run it from the package's folder. It takes a few minutes.
set -eu

cache=$(mktemp -d)
trap 'rm -rf "$cache"' EXIT

STET_CACHE=$cache test/release.sh --all

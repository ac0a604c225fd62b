#!/bin/sh
# Runs the benchmark on large maps. It panics if any reading loses its entry, or if a code isn't
# exact when it's typed with a look-alike that was added to the full map. Any arguments go to the
# benchmark, after the number of codes.
set -e
work=$(mktemp -d)
trap 'rm -rf "$work"' EXIT

stet build bench/main.stet -o "$work/bench"
"$work/bench" 200000 "$@"

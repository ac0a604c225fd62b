#!/bin/sh
# Does what test/large.sh does, for typed maps of digits or with a long prefix. The gate leaves this
# out, since the two together take over a minute. Run it from the top of the project.
set -e
work=$(mktemp -d)
trap 'rm -rf "$work"' EXIT

stet build bench/main.stet -o "$work/bench"
"$work/bench" 200000 slow

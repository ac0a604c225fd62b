#!/bin/sh
# Runs test/large.sh on typed maps of digits or with a long prefix. The gate leaves this out, since
# the two runs together take over a minute. Run it from the top of the project.
exec sh test/large.sh slow

#!/bin/sh
# Runs the built program, PROGRAM, with options, and checks what it prints and how it exits.
set -eux

"$PROGRAM" --help > help
grep -qx 'usage: dragonboat' help
grep -qx 'Dragon Boat Drummer: tap Space to beat time for twenty paddlers.' help

code=0
"$PROGRAM" --fast > output 2> errors || code=$?
test "$code" = 2
test ! -s output
grep -q 'unknown option --fast' errors

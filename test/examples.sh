#!/bin/sh
# Runs the built program, $PROGRAM, on the jobs in examples/. It starts in an empty folder.
set -eu

examples=$(dirname "$0")/../examples

cp -R "$examples/as-drawn" right
"$PROGRAM" right > out
grep -qF '9 devices drawn: 9 assigned now' out
"$PROGRAM" right > out
grep -qF '0 assigned now, 9 already configured' out

cp -R "$examples/miswired" wrong
code=0
"$PROGRAM" wrong > out || code=$?
test "$code" = 1
grep -qF 'wrong type: found sensor' out

#!/bin/sh
# Runs demo/keep.stet, which keeps its disk in a real file.
set -e

stet build demo/keep.stet -o tmp/keep
rm -rf tmp/two_runs
mkdir tmp/two_runs
cd tmp/two_runs
[ "$(../keep)" = "To redo: " ]
[ "$(../keep)" = "To redo: ages" ]

# A damaged image stops the program, and isn't replaced by an empty disk.
printf x >> cave.image
cp cave.image damaged
../keep 2>&1 | grep -q "the image is bad"
cmp cave.image damaged

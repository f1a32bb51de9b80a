#!/bin/sh
# Times appends at sizes where a long search for a loop at each one would take minutes.
set -e

stet build bench/appends.stet -o tmp/appends
tmp/appends

#!/bin/sh
# Runs the benchmark, which checks its own answers, at a size where recursion would overflow the
# stack and quadratic work would take hours.
set -e

stet build bench/main.stet -o tmp/bench
timeout 120 tmp/bench 300000

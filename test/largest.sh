#!/bin/sh
# Runs the largest shapes through an optimized build. The benchmark checks its own positions.
set -e

stet build bench/main.stet -o tmp/bench
tmp/bench > tmp/bench.txt
cat tmp/bench.txt

# The first is the published count, and the second was checked by adding up every row.
grep -qx 'disk of radius 10^9: 3,141,592,653,589,764,829 points' tmp/bench.txt
grep -qx 'largest disk: 9,223,372,033,454,612,373 points' tmp/bench.txt

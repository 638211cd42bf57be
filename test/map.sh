#!/bin/sh
# Times disks and ponds in map coordinates in an optimized build. The benchmark judges itself.
set -e

stet build bench/map.stet -o tmp/map
tmp/map

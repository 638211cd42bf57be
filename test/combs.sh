#!/bin/sh
# Checks polygons of a million level edges in an optimized build. The benchmark judges its own times.
set -e

stet build bench/combs.stet -o tmp/combs
tmp/combs

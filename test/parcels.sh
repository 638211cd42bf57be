#!/bin/sh
# Sorts 10,000 trees into 1,000 parcels in an optimized build. The benchmark judges itself.
set -e

stet build bench/parcels.stet -o tmp/parcels
tmp/parcels

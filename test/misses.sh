#!/bin/sh
# Cuts whole lists from 1,000 parcels in an optimized build. The benchmark judges itself.
set -e

stet build bench/misses.stet -o tmp/misses
tmp/misses

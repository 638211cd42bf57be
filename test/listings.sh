#!/bin/sh
# Lists sparse sets in an optimized build. The benchmark judges itself.
set -e

stet build bench/listings.stet -o tmp/listings
tmp/listings

#!/bin/sh
# Cuts ponds, yards and roads out of forests in an optimized build. The benchmark judges itself.
set -e

stet build bench/forest.stet -o tmp/forest
tmp/forest

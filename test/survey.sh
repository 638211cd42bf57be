#!/bin/sh
# Runs the planting survey through an optimized build, on one core and on all of them. The expected
# answers are from before the package used floats, when all its arithmetic was exact.
set -e

stet build bench/survey.stet -o tmp/survey
tmp/survey > tmp/survey.txt
diff test/survey.txt tmp/survey.txt
STET_CORES=1 tmp/survey > tmp/survey.txt
diff test/survey.txt tmp/survey.txt

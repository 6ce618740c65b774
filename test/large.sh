#!/bin/sh
# Grows twenty objects into about 100,000, and checks that the density holds that far out,
# with no margin and with one.
set -e
stet build bench/main.stet -o tmp/bench
tmp/bench 20 3 120000
tmp/bench 20 3 120000 50

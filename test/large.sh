#!/bin/sh
# Grows twenty objects into about 100,000, and checks that the density holds that far out,
# with no margin and with one. Then it spends a small budget in a region that has room for a million.
set -e
stet build bench/main.stet -o tmp/bench
tmp/bench 20 3 120000
tmp/bench 20 3 120000 50
tmp/bench 20 3 1200000 budget=1000

#!/bin/sh
# Grows twenty objects into about 100,000, and checks that the density holds that far out.
set -e
stet build bench/main.stet -o tmp/bench
tmp/bench 20 3 120000

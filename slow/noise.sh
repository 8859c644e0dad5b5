#!/bin/sh
# Makes test/noise.sh's check on 100,000 batteries. Run this from the package's top.
set -e
stet build bench/noise.stet -o tmp/noise
tmp/noise 100000 5000

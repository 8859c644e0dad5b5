#!/bin/sh
# Noise on a curve's resistances mustn't make either call more than twice as slow. That's only
# worth timing in an optimized build.
set -e
stet build bench/noise.stet -o tmp/noise
# The lanes take a different way through the curve at each of these numbers of points.
tmp/noise 2000 100 1000 5000 50000

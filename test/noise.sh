#!/bin/sh
# Noise on a curve's resistances mustn't make either call more than twice as slow. That's only
# worth timing in an optimized build.
set -e
stet build bench/noise.stet -o tmp/noise
tmp/noise 3000

#!/bin/sh
# Counts the misses of noise that is matched to a palette, where the tables cause most of them.
set -e

program=tmp/turn_to_palettes
. tests/cache_checks.sh

check noisy-rgb16 indexed8 antitransposed 150 2048 70
check noisy-rgb32 indexed8 transposed 150 2048 95
check opaque-argb32 clear-web8 clockwise 150 2048 100

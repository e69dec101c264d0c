#!/bin/sh
# Counts the misses of noise that is matched to made-up palettes.
set -e

program=tmp/turn_to_drawn_palettes
. tests/cache_checks.sh

# Scattered colors cost under a miss a pixel, however many are clear, if at most 3 are translucent.
for size in 16 100 256; do
  for clears in 0 1 $((size / 2)); do
    for translucents in 0 3; do
      draw clockwise counterclockwise transposed antitransposed; turn=$drawn
      draw rgb32 argb32 argb32 opaque-argb32
      check $drawn $seed-$size-$clears-$translucents-indexed8 $turn 150 512 100
    done
  done
done

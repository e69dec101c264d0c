#!/bin/sh
# Counts the misses of noise that is matched to made-up palettes.
set -e

. tests/cache_checks.sh

# Scattered colors cost under a miss a pixel, however many are clear, if at most 3 are translucent.
for size in 16 100 256; do
  for clears in 0 1 $((size / 2)); do
    for translucents in 0 3; do
      draw $sideways_turns; turn=$drawn
      draw xrgb8888 argb8888 argb8888 "argb8888 --picture opaque-noise"; source=$drawn
      check_frame --from $source --to indexed8 --turn $turn --height 512 \
        --palette scattered --seed $seed --colors $size --clear $clears --translucent $translucents \
        --misses-a-pixel 1
    done
  done
done

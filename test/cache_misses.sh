#!/bin/sh
# Counts a sideways copy's misses, in a simulated 32 KB first-level and 256 KB second-level cache.
set -e

program=tmp/turn_frames
. tests/cache_checks.sh

for depth in 1 2 4 8 16 24 32; do
  check gray$depth gray$depth clockwise
done

# The other turns take the source's rows, or the target's, in the opposite order.
for turn in counterclockwise transposed antitransposed; do
  check gray1 gray1 $turn
  check rgb32 rgb32 $turn
done

# Pixels are turned where they're smallest. These are turned before they're converted,
check gray1 rgb16 clockwise
check gray2 gray4 antitransposed
check gray4 rgb24 transposed
check indexed8 rgb32 counterclockwise
check rgb16 rgb24 counterclockwise
check rgb16 rgb32 transposed

# and these afterward.
check rgb24 rgb32 antitransposed
check rgb24 gray8 clockwise
check rgb32 rgb16 transposed
check rgb32 gray4 clockwise
check rgb32 gray1 counterclockwise

# One color leaves out the misses in a palette's tables, which test/palette_misses.sh counts.
check flat-rgb16 indexed8 antitransposed
check flat-rgb32 indexed8 transposed

# This has words between its stages, so its tiles are shorter.
check rgb32 rgb24 antitransposed

# A band of 1-bit pixels has 512 of the target's rows, and a tile writes only part of a line in each.
# At these strides that many lines don't stay in the cache, so most are fetched twice.
check gray1 gray2 counterclockwise 200
check gray1 gray4 transposed 200

# These are too thin to be turned in blocks, like a progress bar or a scroll bar.
check_strip rgb32 rgb32 clockwise 0 0 2048 7
check_strip rgb32 rgb32 clockwise 0 0 7 2048
check_strip rgb32 rgb16 counterclockwise 0 0 500 7
check_strip gray8 gray8 transposed 0 0 3 500

# Two pixels to a row need 50 misses. The second of these shares a byte at each end of a row.
check_strip rgb32 rgb32 clockwise 0 0 2048 2 60
check_strip gray2 gray2 transposed 0 3 2000 2 60

formats="gray1 gray2 gray4 gray8 indexed8 rgb16 rgb24 rgb32"
check_shapes ""

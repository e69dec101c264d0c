#!/bin/sh
# Counts a sideways copy's misses, in a simulated 32 KB first-level and 256 KB second-level cache.
set -e

. tests/cache_checks.sh

for depth in 1 2 4 8 16 24 32; do
  check_frame --from gray$depth --to gray$depth --turn clockwise
done

# The other turns take the source's rows, or the target's, in the opposite order.
for turn in counterclockwise transposed antitransposed; do
  check_frame --from gray1 --to gray1 --turn $turn
  check_frame --from xrgb8888 --to xrgb8888 --turn $turn
done

# Pixels are turned where they're smallest. These are turned before they're converted,
check_frame --from gray1 --to rgb565 --turn clockwise
check_frame --from gray2 --to gray4 --turn antitransposed
check_frame --from gray4 --to rgb888 --turn transposed
check_frame --from indexed8 --to xrgb8888 --turn counterclockwise
check_frame --from rgb565 --to rgb888 --turn counterclockwise
check_frame --from rgb565 --to xrgb8888 --turn transposed

# and these afterward.
check_frame --from rgb888 --to xrgb8888 --turn antitransposed
check_frame --from rgb888 --to gray8 --turn clockwise
check_frame --from xrgb8888 --to rgb565 --turn transposed
check_frame --from xrgb8888 --to gray4 --turn clockwise
check_frame --from xrgb8888 --to gray1 --turn counterclockwise

# One color leaves out the misses in a palette's tables, which test/palette_misses.sh counts.
check_frame --from rgb565 --to indexed8 --turn antitransposed --picture one-color
check_frame --from xrgb8888 --to indexed8 --turn transposed --picture one-color

# This has words between its stages, so its tiles are shorter.
check_frame --from xrgb8888 --to rgb888 --turn antitransposed

# A band of 1-bit pixels has 512 of the target's rows, and a tile writes only part of a line in each.
# At these strides that many lines don't stay in the cache, so most are fetched twice.
check_frame --from gray1 --to gray2 --turn counterclockwise --fetches-a-line 2
check_frame --from gray1 --to gray4 --turn transposed --fetches-a-line 2

# These are too thin to be turned in blocks, like a progress bar or a scroll bar.
check_strip --from xrgb8888 --to xrgb8888 --turn clockwise --width 2048 --height 7
check_strip --from xrgb8888 --to xrgb8888 --turn clockwise --width 7 --height 2048
check_strip --from xrgb8888 --to rgb565 --turn counterclockwise --width 500 --height 7
check_strip --from gray8 --to gray8 --turn transposed --width 3 --height 500

# Two pixels to a row need 50 misses. The second of these shares a byte at each end of a row.
check_strip --from xrgb8888 --to xrgb8888 --turn clockwise --width 2048 --height 2 \
  --misses-a-pixel 0.6
check_strip --from gray2 --to gray2 --turn transposed --y 3 --width 2000 --height 2 \
  --misses-a-pixel 0.6

formats="gray1 gray2 gray4 gray8 indexed8 rgb565 rgb888 xrgb8888"
check_shapes

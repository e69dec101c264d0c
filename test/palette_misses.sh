#!/bin/sh
# Counts the misses of noise that is matched to a palette, where the tables cause most of them.
set -e

. tests/cache_checks.sh

check_frame --from rgb565 --to indexed8 --turn antitransposed --misses-a-pixel 0.7
check_frame --from xrgb8888 --to indexed8 --turn transposed --misses-a-pixel 0.95
check_frame --from argb8888 --to indexed8 --turn clockwise --picture opaque-noise \
  --palette clear-and-web --misses-a-pixel 0.3

# A palette of grays needs little of any table.
check_frame --from xrgb8888 --to indexed8 --turn clockwise --height 512 --palette grays
check_frame --from argb8888 --to indexed8 --turn counterclockwise --height 512 \
  --palette clear-and-grays

# These pixels' channels are moved first, and the table pushes them out of the cache again.
check_frame --from rgb888 --to indexed8 --turn antitransposed --height 512 \
  --palette scattered --misses-a-pixel 1.15
check_frame --from abgr8888 --to indexed8 --turn transposed --height 512 \
  --palette scattered --misses-a-pixel 1.15

# These are the kinds of palette that the README names as costing more.
check_frame --from xrgb8888 --to indexed8 --turn clockwise --height 512 \
  --palette sepia --misses-a-pixel 1.3
check_frame --from argb8888 --to indexed8 --turn clockwise --height 512 \
  --palette clear-and-sepia --misses-a-pixel 1.7
check_frame --from argb8888 --to indexed8 --turn clockwise --height 512 \
  --palette scattered --clear 128 --translucent 4 --misses-a-pixel 1.1
check_frame --from argb8888 --to indexed8 --turn clockwise --height 512 \
  --palette scattered --clear 1 --translucent 16 --misses-a-pixel 1.5
check_frame --from argb8888 --to indexed8 --turn clockwise --height 256 \
  --palette scattered --translucent 256 --misses-a-pixel 5.5 --fetches-a-line 50

# A thin strip's own misses come on top of the tables'.
check_strip --from xrgb8888 --to indexed8 --turn clockwise --width 2048 --height 3 \
  --misses-a-pixel 1.4
check_strip --from xrgb8888 --to indexed8 --turn transposed --width 17 --height 2048 \
  --misses-a-pixel 1

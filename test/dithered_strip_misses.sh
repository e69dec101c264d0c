#!/bin/sh
# Holds dithered strips to the limits that test/cache_misses.sh sets for the others.
set -e

. tests/cache_checks.sh

check_strip --from xrgb8888 --to rgb565 --turn counterclockwise --dither --width 500 --height 7
check_strip --from xrgb8888 --to gray1 --turn clockwise --dither --width 7 --height 2048

# Only a strip of 1 or 2 pixels may miss for every pixel. Three to a row need 34 misses.
check_strip --from xrgb8888 --to gray1 --turn clockwise --dither --width 2048 --height 3
check_strip --from xrgb8888 --to rgb565 --turn transposed --dither --width 3 --height 2048
check_strip --from indexed8 --to indexed4 --turn transposed --dither --width 3 --height 500

formats="gray1 gray2 gray4 gray8 indexed4 indexed8 rgb565 rgb888 xrgb8888"
check_shapes --dither

#!/bin/sh
# Holds dithered strips to the limits that test/cache_misses.sh sets for the others.
set -e

program=tmp/turn_dithered_strips
. tests/cache_checks.sh

check_strip rgb32 dithered-rgb16 counterclockwise 0 0 500 7
check_strip rgb32 dithered-gray1 clockwise 0 0 7 2048

# Only a strip of 1 or 2 pixels may miss for every pixel. Three to a row need 34 misses.
check_strip rgb32 dithered-gray1 clockwise 0 0 2048 3
check_strip rgb32 dithered-rgb16 transposed 0 0 3 2048
check_strip indexed8 dithered-indexed4 transposed 0 0 3 500

formats="gray1 gray2 gray4 gray8 indexed4 indexed8 rgb16 rgb24 rgb32"
check_shapes dithered-

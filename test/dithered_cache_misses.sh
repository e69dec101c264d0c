#!/bin/sh
# Holds dithered frames to the limits that test/cache_misses.sh sets for the others.
set -e

program=tmp/turn_dithered_frames
. tests/cache_checks.sh

# These go through each kind of stage that dithers, from deep pixels,
check rgb32 dithered-rgb16 clockwise
check rgb32 dithered-gray1 counterclockwise
check rgb24 dithered-gray8 transposed
check gray32 dithered-gray24 clockwise

# and from small ones, which would be turned first if they weren't dithered.
check gray8 dithered-gray1 transposed
check gray8 dithered-indexed4 counterclockwise
check gray2 dithered-gray1 antitransposed
check indexed1 dithered-rgb16 clockwise
check indexed8 dithered-gray4 transposed

# Mixing is slow under valgrind, so this is only part of a frame.
check rgb32 dithered-indexed4 antitransposed 150 256

# This is fetched twice for the same reason as gray1 to gray4.
check gray1 dithered-indexed4 transposed 200

#!/bin/sh
# Holds dithered frames to the limits that test/cache_misses.sh sets for the others.
set -e

. tests/cache_checks.sh

# These go through each kind of stage that dithers, from deep pixels,
check_frame --from xrgb8888 --to rgb565 --turn clockwise --dither
check_frame --from xrgb8888 --to gray1 --turn counterclockwise --dither
check_frame --from rgb888 --to gray8 --turn transposed --dither
check_frame --from gray32 --to gray24 --turn clockwise --dither

# and from small ones, which would be turned first if they weren't dithered.
check_frame --from gray8 --to gray1 --turn transposed --dither
check_frame --from gray8 --to indexed4 --turn counterclockwise --dither
check_frame --from gray2 --to gray1 --turn antitransposed --dither
check_frame --from indexed1 --to rgb565 --turn clockwise --dither
check_frame --from indexed8 --to gray4 --turn transposed --dither

# Mixing is slow under valgrind, so this is only part of a frame.
check_frame --from xrgb8888 --to indexed4 --turn antitransposed --dither --height 256

# This is fetched twice for the same reason as gray1 to gray4.
check_frame --from gray1 --to indexed4 --turn transposed --dither --fetches-a-line 2

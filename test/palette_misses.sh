#!/bin/sh
# Counts the misses of noise that is matched to a palette, where the tables cause most of them.
set -e

program=tmp/turn_to_palettes
. tests/cache_checks.sh

check rgb16 indexed8 antitransposed 150 2048 70
check rgb32 indexed8 transposed 150 2048 95
check opaque-argb32 clear-web8 clockwise 150 2048 30

# A palette of grays needs little of any table.
check rgb32 grays8 clockwise 150 512
check argb32 clear-grays8 counterclockwise 150 512

# These pixels' channels are moved first, and the table pushes them out of the cache again.
check rgb24 1-256-0-0-indexed8 antitransposed 150 512 115
check abgr32 1-256-0-0-indexed8 transposed 150 512 115

# These are the kinds of palette that the README names as costing more.
check rgb32 sepia8 clockwise 150 512 130
check argb32 clear-sepia8 clockwise 150 512 170
check argb32 1-256-128-4-indexed8 clockwise 150 512 110
check argb32 1-256-1-16-indexed8 clockwise 150 512 150
check argb32 1-256-0-256-indexed8 clockwise 5000 256 550

# A thin strip's own misses come on top of the tables'.
check_strip rgb32 indexed8 clockwise 0 0 2048 3 140
check_strip rgb32 indexed8 transposed 0 0 17 2048 100

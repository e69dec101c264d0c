#!/bin/sh
# Ordinary tests run vector code a lane at a time. This compares the real instructions with the
# plain version, both with and without AVX-512.
set -e

stet build tests/full_size.stet -o tmp/full_size
tmp/full_size
stet build tests/full_size.stet --no-avx512 -o tmp/full_size_narrow
tmp/full_size_narrow

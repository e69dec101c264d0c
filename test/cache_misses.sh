#!/bin/sh
# Counts a sideways copy's misses, in a simulated 32 KB first-level and 256 KB second-level cache.
set -e

if ! command -v valgrind > /dev/null; then
  echo "valgrind isn't installed" > "$SKIP_FILE"
  exit 0
fi

stet build tests/turn_frames.stet -o tmp/turn_frames

# Prints the misses at each level, for a depth and a number of frames.
misses() {
  valgrind --tool=cachegrind --cache-sim=yes --D1=32768,8,64 --LL=262144,8,64 \
    --cachegrind-out-file=/dev/null tmp/turn_frames "$1" "$2" 2>&1 |
    awk '/D1  misses|LLd misses/ { gsub(",", ""); printf "%s ", $4 }'
}

pixels=$((2048 * 2048))
for depth in 1 2 4 8 16 24 32; do
  # The difference between one frame and two leaves out the program's start.
  set -- $(misses $depth 1) $(misses $depth 2)
  first=$(($3 - $1))
  second=$(($4 - $2))
  lines=$((2 * pixels * depth / 512))
  echo "depth $depth: $first and $second misses, for $pixels pixels in $lines cache lines"

  test $first -lt $((pixels / 4))

  # Each line of the two pictures has to be fetched once, so far fewer means that nothing was copied.
  test $second -gt $((lines * 3 / 4))
  test $second -lt $((lines * 3 / 2))
done

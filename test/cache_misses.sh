#!/bin/sh
# Counts a sideways copy's misses, in a simulated 32 KB first-level and 256 KB second-level cache.
set -e

if ! command -v valgrind > /dev/null; then
  echo "valgrind isn't installed" > "$SKIP_FILE"
  exit 0
fi

stet build tests/turn_frames.stet -o tmp/turn_frames

# Prints the misses at each level, for the arguments of tests/turn_frames.stet.
misses() {
  valgrind --tool=cachegrind --cache-sim=yes --D1=32768,8,64 --LL=262144,8,64 \
    --cachegrind-out-file=/dev/null tmp/turn_frames "$@" 2>&1 |
    awk '/D1  misses|LLd misses/ { gsub(",", ""); printf "%s ", $4 }'
}

pixels=$((2048 * 2048))

# Takes two formats, a turn, and the limit on second-level misses for 100 cache lines.
check() {
  name="$1 to $2, $3"
  limit=${4:-150}
  lines=$((pixels * (${1##*[a-z]} + ${2##*[a-z]}) / 512))

  # The difference between one frame and two leaves out the program's start.
  set -- $(misses $1 $2 $3 0 0 2048 2048 copy) $(misses $1 $2 $3 0 0 2048 2048 copy copy)
  first=$(($3 - $1))
  second=$(($4 - $2))
  echo "$name: $first and $second misses, for $pixels pixels in $lines cache lines"

  test $first -lt $((pixels / 4))

  # Each line of the two pictures has to be fetched once, so far fewer means that nothing was copied.
  test $second -gt $((lines * 3 / 4))
  test $second -lt $((lines * limit / 100))
}

for depth in 1 2 4 8 16 24 32; do
  check gray$depth gray$depth clockwise
done

# The other turns take the source's rows, or the target's, in the opposite order.
for turn in counterclockwise transposed antitransposed; do
  check gray1 gray1 $turn
  check rgb32 rgb32 $turn
done

# Pixels are turned where they're smallest. These are turned before they're converted,
check gray1 rgb16 clockwise
check gray2 gray4 antitransposed
check gray4 rgb24 transposed
check indexed8 rgb32 counterclockwise
check rgb16 rgb24 counterclockwise
check rgb16 rgb32 transposed

# and these afterward.
check rgb16 indexed8 antitransposed
check rgb24 rgb32 antitransposed
check rgb24 gray8 clockwise
check rgb32 rgb16 transposed
check rgb32 gray4 clockwise
check rgb32 gray1 counterclockwise
check rgb32 indexed8 transposed

# This has words between its stages, so its tiles are shorter.
check rgb32 rgb24 antitransposed

# A band of 1-bit pixels has 512 of the target's rows, and a tile writes only part of a line in each.
# At these strides that many lines don't stay in the cache, so most are fetched twice.
check gray1 gray2 counterclockwise 200
check gray1 gray4 transposed 200

# Takes two formats, a turn, an area, and the limit on first-level misses for 100 pixels.
check_strip() {
  name="$1 to $2, $3, $6 x $7"
  size=$(($6 * $7))
  limit=${8:-50}
  set -- $(misses $1 $2 $3 $4 $5 $6 $7 copy) $(misses $1 $2 $3 $4 $5 $6 $7 copy copy)
  echo "$name: $(($3 - $1)) misses, for $size pixels"
  test $(($3 - $1)) -lt $((size * limit / 100))
}

# These are too thin to be turned in blocks, like a progress bar or a scroll bar.
check_strip rgb32 rgb32 clockwise 0 0 2048 7
check_strip rgb32 rgb32 clockwise 0 0 7 2048
check_strip rgb32 rgb16 counterclockwise 0 0 500 7
check_strip gray8 gray8 transposed 0 0 3 500

# Two pixels to a row need 50 misses. The second of these shares a byte at each end of a row.
check_strip rgb32 rgb32 clockwise 0 0 2048 2 60
check_strip gray2 gray2 transposed 0 3 2000 2 60

# An area of any shape misses for under half of its pixels. If it's too thin for that, it misses
# under 2.5 times as often as when its pixels are only touched.
check_shape() {
  name="$*"
  size=$(($6 * $7))
  set -- $(misses "$@" copy) $(misses "$@" copy copy) $(misses "$@" copy touch)
  first=$(($3 - $1))
  least=$(($5 - $1))
  echo "$name: $first misses, for $size pixels that need $least"
  test $first -lt $((size / 2)) || test $first -lt $((least * 5 / 2))
}

# Sets `drawn` to one of its arguments. Every run draws the same ones.
seed=1
draw() {
  seed=$(((seed * 1103515245 + 12345) % 2147483648))
  shift $((seed / 65536 % $#))
  drawn=$1
}

formats="gray1 gray2 gray4 gray8 indexed8 rgb16 rgb24 rgb32"
for thickness in 1 2 3 4 5 6 7 8 9 13 17 40; do
  for length in 300 700 2000; do
    for shape in "$thickness $length" "$length $thickness"; do
      draw $formats; from=$drawn
      draw $formats $from $from; to=$drawn
      draw clockwise counterclockwise transposed antitransposed; turn=$drawn
      draw $(seq 0 47); x=$drawn
      draw $(seq 0 47); y=$drawn
      check_shape $from $to $turn $x $y $shape
    done
  done
done

# What the scripts that count cache misses share. They set `program` to a path of their own first.

if ! command -v valgrind > /dev/null; then
  echo "valgrind isn't installed" > "$SKIP_FILE"
  exit 0
fi

stet build tests/turn_frames.stet -o $program

# Prints the misses at each level, for the arguments of tests/turn_frames.stet.
misses() {
  valgrind --tool=cachegrind --cache-sim=yes --D1=32768,8,64 --LL=262144,8,64 \
    --cachegrind-out-file=/dev/null $program "$@" 2>&1 |
    awk '/D1  misses|LLd misses/ { gsub(",", ""); printf "%s ", $4 }'
}

# Takes two formats, a turn, the limit on second-level misses for 100 cache lines, a height, and the
# limit on first-level misses for 100 pixels.
check() {
  name="$1 to $2, $3"
  limit=${4:-150}
  height=${5:-2048}
  first_limit=${6:-25}
  pixels=$((2048 * height))
  lines=$((pixels * (${1##*[a-z]} + ${2##*[a-z]}) / 512))

  # The difference between one frame and two leaves out the program's start.
  set -- $(misses $1 $2 $3 0 0 2048 $height copy) $(misses $1 $2 $3 0 0 2048 $height copy copy)
  first=$(($3 - $1))
  second=$(($4 - $2))
  echo "$name: $first and $second misses, for $pixels pixels in $lines cache lines"

  test $first -lt $((pixels * first_limit / 100))

  # Each line of the two pictures has to be fetched once, so far fewer means that nothing was copied.
  test $second -gt $((lines * 3 / 4))
  test $second -lt $((lines * limit / 100))
}

# Takes two formats, a turn, an area, and the limit on first-level misses for 100 pixels.
check_strip() {
  name="$1 to $2, $3, $6 x $7"
  size=$(($6 * $7))
  limit=${8:-50}
  set -- $(misses $1 $2 $3 $4 $5 $6 $7 copy) $(misses $1 $2 $3 $4 $5 $6 $7 copy copy)
  echo "$name: $(($3 - $1)) misses, for $size pixels"
  test $(($3 - $1)) -lt $((size * limit / 100))
}

# An area of any shape misses for under half of its pixels. If it's too thin for that, it misses
# under 2.5 times as often as when its pixels are only touched.
check_shape() {
  name="$*"
  size=$(($6 * $7))
  set -- $(misses "$@" copy) $(misses "$@" copy copy) $(misses "$@" copy touch)
  first=$(($3 - $1))
  least=$(($5 - $1))
  echo "$name: $first misses, for $size pixels that need $least"
  test $first -lt $((size / 2)) || test $first -lt $((least * 5 / 2))
}

# Sets `drawn` to one of its arguments. Every run draws the same ones.
seed=1
draw() {
  seed=$(((seed * 1103515245 + 12345) % 2147483648))
  shift $((seed / 65536 % $#))
  drawn=$1
}

# Tries 72 strips between some of the `formats`. Its argument goes before each target's name.
check_shapes() {
  for thickness in 1 2 3 4 5 6 7 8 9 13 17 40; do
    for length in 300 700 2000; do
      for shape in "$thickness $length" "$length $thickness"; do
        draw $formats; from=$drawn
        draw $formats $from $from; to=$drawn
        draw clockwise counterclockwise transposed antitransposed; turn=$drawn
        draw $(seq 0 47); x=$drawn
        draw $(seq 0 47); y=$drawn

        # One color leaves out the misses in a palette's tables.
        case $from-$1$to in rgb*-indexed*) from=flat-$from ;; esac
        check_shape $from $1$to $turn $x $y $shape
      done
    done
  done
}

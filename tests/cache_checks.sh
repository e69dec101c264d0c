# What each test/*_misses.sh uses to count a copy's misses, in a simulated cache whose first level has
# 32 KB and whose second has 256 KB.
#
# A check takes the options of tests/turn_frames.stet, which describe the copy. `check_frame` and
# `check_strip` also take limits, which the copy has to stay under:
#
#   --misses-a-pixel N   first-level misses for each pixel
#   --fetches-a-line N   second-level misses for each cache line of the two pictures, in a frame

if ! command -v valgrind > /dev/null; then
  echo "valgrind isn't installed" > "$SKIP_FILE"
  exit 0
fi

# The scripts run side by side, so each builds its own program.
program=tmp/$(basename "$0" .sh)
stet build tests/turn_frames.stet -o "$program"

sideways_turns="clockwise counterclockwise transposed antitransposed"

# Sets the limits that are among its arguments, and sets `copy` to the other arguments.
take_limits() {
  copy=
  while [ $# -gt 0 ]; do
    case $1 in
      --misses-a-pixel) misses_a_pixel=$2; shift ;;
      --fetches-a-line) fetches_a_line=$2; shift ;;
      *) copy="$copy $1" ;;
    esac
    shift
  done
}

# Runs the program. Sets `pixels` and `lines`, and the `first_level` and `second_level` misses.
simulate() {
  report=$(valgrind --tool=cachegrind --cache-sim=yes --D1=32768,8,64 --LL=262144,8,64 \
    --cachegrind-out-file=/dev/null "$program" "$@" 2>&1) || { echo "$report"; exit 1; }
  read -r pixels lines first_level second_level <<END
$(echo "$report" | awk '
  /^(pixels|lines):/ { printf "%s ", $2 }
  /D1  misses|LLd misses/ { gsub(",", ""); printf "%s ", $4 }')
END
}

# Sets the `misses` and `fetches` of one copy. They're the difference between making it once and
# twice, which leaves out the program's start.
measure() {
  simulate "$@" --copies 1
  first_level_once=$first_level
  second_level_once=$second_level
  simulate "$@" --copies 2
  misses=$((first_level - first_level_once))
  fetches=$((second_level - second_level_once))
  echo "$*: $misses misses for $pixels pixels, and $fetches fetches for $lines lines"
}

# The shell's own arithmetic has no fractions.
holds() {
  awk "BEGIN { exit !($1) }" || { echo "expected $1"; exit 1; }
}

check_frame() {
  take_limits --misses-a-pixel 0.25 --fetches-a-line 1.5 "$@"
  measure $copy
  holds "$misses < int($misses_a_pixel * $pixels)"
  holds "$fetches < int($fetches_a_line * $lines)"

  # Each line has to be fetched once, so far fewer means that nothing was copied.
  holds "$fetches > 0.75 * $lines"
}

check_strip() {
  take_limits --misses-a-pixel 0.5 "$@"
  measure $copy
  holds "$misses < int($misses_a_pixel * $pixels)"
}

# An area of any shape misses for under half of its pixels. If it's too thin for that, it misses
# under 2.5 times as often as when its pixels are only touched.
check_shape() {
  measure "$@"
  simulate "$@" --copies 1 --touch
  touching=$((first_level - first_level_once))
  holds "$misses < int(0.5 * $pixels) || $misses < int(2.5 * $touching)"
}

# Sets `drawn` to one of its arguments. Every run draws the same ones.
seed=1
draw() {
  seed=$(((seed * 1103515245 + 12345) % 2147483648))
  shift $((seed / 65536 % $#))
  drawn=$1
}

# Tries 72 strips between some of the `formats`. Its only argument, if it has one, is --dither.
check_shapes() {
  dither=$1
  for thickness in 1 2 3 4 5 6 7 8 9 13 17 40; do
    for length in 300 700 2000; do
      for shape in "--width $thickness --height $length" "--width $length --height $thickness"; do
        draw $formats; from=$drawn
        draw $formats $from $from; to=$drawn
        draw $sideways_turns; turn=$drawn
        draw $(seq 0 47); x=$drawn
        draw $(seq 0 47); y=$drawn

        # test/palette_misses.sh counts the misses in the tables that match colors to a palette.
        picture=noise
        case $from-$to in *rgb*-indexed*) picture=one-color ;; esac
        check_shape --from $from --to $to --turn $turn $dither --picture $picture --x $x --y $y $shape
      done
    done
  done
}

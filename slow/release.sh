#!/bin/sh
# Releases programs from projects of their own, as a user would. Such a release proves the package's
# claims again, without proofs/found, so it can fail where `stet prove` passes here. Run this from
# the package's folder. It takes several minutes.
set -e

package=$PWD
projects=$(mktemp -d)
trap 'rm -rf "$projects"' EXIT

# Takes the scope to add the package under, and what the program should print. The program is read
# from stdin.
check_release() (
  mkdir "$projects/$1"
  cd "$projects/$1"
  cat > "../$1.stet"
  stet new . tool empty > /dev/null
  stet add "$package" "$1/blitter"
  mv "../$1.stet" src/main.stet
  stet release --fresh -o out/program
  test "$(out/program)" = "$2"
  echo "$1: released"
)

# This is the README's first example.
awk 'is_code && /^```$/ { exit } is_code; /^```stet$/ { is_code = 1 }' README.md |
  check_release me f800

# A release only proves the claims that its program depends on, so this one calls all of the package.
# Its plans are made from values that aren't known until it runs.
check_release panels "16 plans, 3072 pixels" <<'END'
import panels/blitter { Anchor, Color, Format, Plan, Rect, Surface, Turn }

fn plan_to(target: Format, turn: Turn, dither: Bool, anchor: Anchor) -> Plan {
  Plan(Surface(blitter.argb8888, 8, 8), Surface(target, 8, 8), turn, dither, anchor)
}

fn pixels_in(written: Rect?) -> Int {
  if written is some(area) { area.width * area.height } else { 0 }
}

// Makes all three copies, and returns how many pixels they wrote.
fn copy_thrice(plan: Plan) -> Int {
  var from = plan.source.new_buffer(), to = plan.target.new_buffer()
  white = Color { red: 255, green: 255, blue: 255 }
  plan.source.set(edit from, 0, 0, plan.source.format.value_of(white))
  count = pixels_in(plan.update(from, edit to))
    + pixels_in(plan.update_in_parallel(from, edit to))
    + pixels_in(plan.blit(from, edit to, plan.source.bounds(), 0, 0, screen_x: 3, screen_y: 5))
  corner = plan.turn.apply(Rect { width: 1, height: 1 }, 8, 8)
  if plan.target.format.color_of(plan.target.get(to, corner.x, corner.y)) != white {
    panic("{plan.method()} lost the white pixel")
  }

  count
}

fn main() {
  colors = [
    Color { red: 0, green: 0, blue: 0, alpha: 0 },
    Color { red: 255, green: 255, blue: 255 },
    Color { red: 255, green: 0, blue: 0 },
  ]
  targets = [
    Format.rgb(16, 0xf800, 0x07e0, 0x1f).with_order(:high_first),
    Format.gray(1),
    Format.indexed(1, colors[..2]),
    Format.indexed(2, colors),
  ]

  var plans = 0, pixels = 0
  for target in targets {
    for anchor in Anchor.all {
      for dither in [false, true] {
        pixels += copy_thrice(plan_to(target, Turn.all[plans % 8].inverse(), dither, anchor))
        plans += 1
      }
    }
  }

  Console.print("{plans} plans, {pixels} pixels")
}
END

// Turns an area of a frame, for test/cache_misses.sh to watch. Its arguments are two formats, a
// turn, the area's x, y, width and height, and then any number of steps, each `copy` or `touch`.
// A target whose name starts with `dithered-` is dithered. The picture is noise, unless the
// source's name starts with `flat-`.
// The frame's sides are a power of two, which is the worst case for a cache.

import blitter { Color, Format, Plan, Rect, Surface, Turn }
import random
import ./layouts { web_colors }

fn reds(count: Int) -> List<Color> {
  List.filled_by(count, i => Color { red: u8(36 * i), green: 9, blue: 9 })
}

const clear = Color { red: 0, green: 0, blue: 0, alpha: 0 }

// Takes a seed, the number of colors, and how many of those are clear and how many translucent.
fn made_up_palette(seed: Int, size: Int, clears: Int, translucents: Int) -> List<Color> {
  var rng = random.new(u64(seed))
  List.filled_by(size, i => Color {
    red: u8(rng.below(256)),
    green: u8(rng.below(256)),
    blue: u8(rng.below(256)),
    alpha: u8(
      if i < clears { 0 } else if i < clears + translucents { rng.between(1, 254) } else { 255 }
    ),
  })
}

// From black to full red and green, with this much blue.
fn ramp(blue: Int) -> List<Color> {
  List.filled_by(256, i => Color { red: u8(i), green: u8(i), blue: u8(i * blue / 255) })
}

// A name is a kind of format and a depth, as in gray4.
// A made-up palette's name starts with its numbers, as in 7-256-1-0-indexed8.
fn format_named(name: Str) -> Format? {
  if name.split('-').filter_map(part => part.to_int()) is [seed, size, clears, translucents] {
    return Format.indexed(8, made_up_palette(seed, size, clears, translucents))
  }

  match name {
    "rgb16" => blitter.rgb565
    "rgb24" => blitter.rgb888
    "rgb32" => blitter.xrgb8888
    "argb32" | "opaque-argb32" => blitter.argb8888
    "abgr32" => blitter.abgr8888
    "clear-web8" => Format.indexed(8, [clear] + web_colors())
    "grays8" => Format.indexed(8, ramp(255))
    "clear-grays8" => Format.indexed(8, [clear] + ramp(255)[1..])
    "sepia8" => Format.indexed(8, ramp(191))
    "clear-sepia8" => Format.indexed(8, [clear] + ramp(191)[1..])
    "indexed1" => Format.indexed(1, reds(2))
    "indexed4" => Format.indexed(4, reds(7))
    "indexed8" => Format.indexed(8, reds(8))
    else => Format.gray(try (try name.strip_prefix("gray")).to_int())
  }
}

// Visits the area's pixels in one picture and then in the other, a row at a time. That fetches each
// cache line once, so no copy can miss less often.
fn touch(plan: Plan, from: [u8], edit to: [u8], area: Rect) {
  var bits = u32(0)
  for y in area.y..area.y + area.height {
    for x in area.x..area.x + area.width { bits |= plan.source.get(from, x, y) }
  }

  place = plan.turn.apply(area, plan.source.width, plan.source.height)
  for y in place.y..place.y + place.height {
    for x in place.x..place.x + place.width { plan.target.set(edit to, x, y, bits & 1) }
  }
}

fn main() -> u8 {
  args = Env.args()
  [from_name, to_name, turn_name, _, _, _, _, ..] = args else return 2
  [x, y, width, height] = args[3..7].filter_map(arg => arg.to_int()) else return 2
  area = Rect { x, y, width, height }
  source =
    Surface(format_named(from_name.utf8_lossy().trim_prefix("flat-")) else return 2, 2048, 2048)
  dither = to_name.utf8_lossy().starts_with("dithered-")
  target =
    Surface(format_named(to_name.utf8_lossy().trim_prefix("dithered-")) else return 2, 2048, 2048)
  plan = Plan(source, target, Turn.from_name(turn_name.utf8_lossy()) else return 2, dither)

  // Noise reaches all of a table. It's repeated, since making it is slow under valgrind.
  var rng = random.new(1), from = List.filled(source.min_bytes(), u8(1))
  if not from_name.starts_with("flat-") {
    noise = rng.bytes(200_003)
    for at in 0..from.size by noise.size {
      count = min(noise.size, from.size - at)
      from[at..at + count].copy_from(noise[..count])
    }
  }

  if from_name.starts_with("opaque-") {
    for at in 3..from.size by 4 { from[at] = 255 }
  }

  var to = target.new_buffer()
  for step in args[7..] {
    match step.utf8_lossy() {
      "copy" => _ = plan.update(from, edit to, area)
      "touch" => touch(plan, from, edit to, area)
      else => return 2
    }
  }

  Console.print("{to[0]}")
  0
}

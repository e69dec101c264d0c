// Turns an area of a frame, so that its cache misses can be counted. Each test/*_misses.sh runs it
// under valgrind, by way of tests/cache_checks.sh. It prints the number of pixels in the area, and
// the number of cache lines that they fill in the two pictures together.

import blitter { Color, Format, Plan, Rect, Surface, Turn }
import cli
import random
import ./layouts { web_colors }

// A power of two is the worst case for a cache.
const side = 2048
const bits_in_line = 512

// Turns an area of a frame of 2048 x 2048.
data Options {
  from: FormatName,
  to: FormatName,
  turn: Turn,
  dither: Bool,
  picture: Picture = :noise,
  x: Int = 0,
  y: Int = 0,
  width: Int = side,
  height: Int = side,
  palette: PaletteName = :reds,  // the colors of each indexed format
  seed: u64 = 1,                 // which scattered palette to make up
  colors: Int = 256,             // how many entries it has
  clear: Int = 0,                // how many of those are clear
  translucent: Int = 0,          // how many are neither clear nor opaque
  copies: Int = 1,               // how many times to copy the area
  touch: Bool,                   // afterward, visit its pixels without copying them
}

Options is cli.Cli {
  from as "--from",
  to as "--to",
  turn as "--turn",
  picture as "--picture",
  palette as "--palette",
  x as "--x",
  y as "--y"
}

type FormatName =
  | gray1
  | gray2
  | gray4
  | gray8
  | gray16
  | gray24
  | gray32
  | rgb565
  | rgb888
  | xrgb8888
  | argb8888
  | abgr8888
  | indexed1
  | indexed4
  | indexed8

type PaletteName =
  | reds
  | clear_and_web
  | grays
  | clear_and_grays
  | sepia
  | clear_and_sepia
  | scattered

// Noise reaches all of a palette's tables, and one color leaves out the misses in those.
type Picture = noise | opaque_noise | one_color

fn Options.format(self, name: FormatName) -> Format {
  match name {
    :gray1 => blitter.gray1
    :gray2 => blitter.gray2
    :gray4 => blitter.gray4
    :gray8 => blitter.gray8
    :gray16 => Format.gray(16)
    :gray24 => Format.gray(24)
    :gray32 => Format.gray(32)
    :rgb565 => blitter.rgb565
    :rgb888 => blitter.rgb888
    :xrgb8888 => blitter.xrgb8888
    :argb8888 => blitter.argb8888
    :abgr8888 => blitter.abgr8888
    :indexed1 => Format.indexed(1, @entries(red_count: 2))
    :indexed4 => Format.indexed(4, @entries(red_count: 7))
    :indexed8 => Format.indexed(8, @entries(red_count: 8))
  }
}

fn Options.entries(self, red_count: Int) -> List<Color> {
  clear = Color { red: 0, green: 0, blue: 0, alpha: 0 }
  match @palette {
    :reds => List.filled_by(red_count, i => Color { red: u8(36 * i), green: 9, blue: 9 })
    :clear_and_web => [clear] + web_colors()
    :grays => ramp(blue: 255)
    :clear_and_grays => [clear] + ramp(blue: 255)[1..]
    :sepia => ramp(blue: 191)
    :clear_and_sepia => [clear] + ramp(blue: 191)[1..]
    :scattered => @scattered_colors()
  }
}

// From black to full red and green, with this much blue.
fn ramp(blue: Int) -> List<Color> {
  List.filled_by(256, i => Color { red: u8(i), green: u8(i), blue: u8(i * blue / 255) })
}

fn Options.scattered_colors(self) -> List<Color> {
  var rng = random.new(@seed)
  List.filled_by(@colors, i => Color {
    red: u8(rng.below(256)),
    green: u8(rng.below(256)),
    blue: u8(rng.below(256)),
    alpha: u8(
      if i < @clear { 0 } else if i < @clear + @translucent { rng.between(1, 254) } else { 255 }
    ),
  })
}

fn Picture.bytes(self, size: Int) -> List<u8> {
  var bytes = List.filled(size, u8(1))
  if self is :one_color { return bytes }

  // The noise is repeated, since making it is slow under valgrind.
  var rng = random.new(1)
  noise = rng.bytes(200_003)
  for at in 0..size by noise.size {
    count = min(noise.size, size - at)
    bytes[at..at + count].copy_from(noise[..count])
  }

  if self is :opaque_noise {
    for at in 3..size by 4 { bytes[at] = 255 }
  }

  bytes
}

// Visits the area's pixels in one picture and then in the other, a row at a time. That fetches each
// cache line once, so no copy can miss less often.
fn touch(plan: Plan, from: [u8], edit to: [u8], area: Rect) {
  var bits = u32(0)
  for y in area.y..area.y + area.height {
    for x in area.x..area.x + area.width { bits |= plan.source.get(from, x, y) }
  }

  place = plan.turn.apply(area, plan.source.width, plan.source.height)
  for y in place.y..place.y + place.height {
    for x in place.x..place.x + place.width { plan.target.set(edit to, x, y, bits & 1) }
  }
}

fn main() -> u8 {
  options = cli.read<Options>("turn_frames") catch e { return cli.report(e) }
  source = Surface(options.format(options.from), side, side)
  target = Surface(options.format(options.to), side, side)
  plan = Plan(source, target, options.turn, options.dither)
  area = Rect { x: options.x, y: options.y, width: options.width, height: options.height }

  from = options.picture.bytes(source.min_bytes())
  var to = target.new_buffer()
  for _ in 0..options.copies { _ = plan.update(from, edit to, area) }
  if options.touch { touch(plan, from, edit to, area) }

  // Printing a byte of the target keeps the copies from being optimized away.
  pixels = area.width * area.height
  Console.print("first byte: {to[0]}")
  Console.print("pixels: {pixels}")
  Console.print("lines: {pixels * (source.format.depth + target.format.depth) / bits_in_line}")
  0
}

// Makes up what a display shows: flat panels, text and photographs, in about equal parts.

import blitter { Color, Rect, Surface }
import random { Rng }

// Returns a screen's pixels in xrgb8888, as a grid of 4 x 3 windows.
pub fn screen(edit rng: Rng, canvas: Surface) -> List<u8> {
  var pixels = canvas.new_buffer()
  first_kind = rng.below(3)
  for i in 0..12 {
    (left, right) = (i % 4 * canvas.width / 4, (i % 4 + 1) * canvas.width / 4)
    (top, bottom) = (i / 4 * canvas.height / 3, (i / 4 + 1) * canvas.height / 3)
    window = Rect { x: left, y: top, width: right - left, height: bottom - top }
    match (first_kind + i) % 3 {
      0 => draw_panel(edit rng, canvas, edit pixels, window)
      1 => draw_text(edit rng, canvas, edit pixels, window)
      else => draw_photograph(edit rng, canvas, edit pixels, window)
    }
  }

  pixels
}

fn paint(canvas: Surface, edit pixels: [u8], area: Rect, color_at: fn(Int, Int) -> u32) {
  for y in 0..area.height {
    for x in 0..area.width {
      pixels.store_le32((area.y + y) * canvas.stride + 4 * (area.x + x), color_at(x, y))
    }
  }
}

fn any_color(edit rng: Rng) -> u32 { u32(rng.below(1 << 24)) }

// A background with rows of buttons.
fn draw_panel(edit rng: Rng, canvas: Surface, edit pixels: [u8], window: Rect) {
  (background, button) = (any_color(edit rng), any_color(edit rng))
  paint(canvas, edit pixels, window, (x, y) => {
    if x % 150 > 20 and y % 60 > 25 { button } else { background }
  })
}

// Lines of 8 x 16 glyphs, with smoothed edges.
fn draw_text(edit rng: Rng, canvas: Surface, edit pixels: [u8], window: Rect) {
  shades: [u32; 8] = [
    0xf8f8f0, 0xf8f8f0, 0xf8f8f0, 0xf8f8f0, 0xb0b0b0, 0x686870, 0x202030, 0x202030,
  ]
  font = List.filled_by(64 * 128, i => {
    if i < 12 * 128 or i % 8 == 7 or i % 128 >= 96 { 0 } else { rng.below(8) }
  })

  letters = List.filled_by(997, _ => rng.below(64))
  paint(canvas, edit pixels, window, (x, y) => {
    letter = letters[(y / 16 * 61 + x / 8) % 997]
    shades[font[letter * 128 + y % 16 * 8 + x % 8]]
  })
}

// Colors that blend from point to point of a grid, under a camera's grain.
fn draw_photograph(edit rng: Rng, canvas: Surface, edit pixels: [u8], window: Rect) {
  across = window.width / 64 + 2
  points = rng.bytes(3 * across * (window.height / 64 + 2))
  paint(canvas, edit pixels, window, (x, y) => {
    grain = rng.below(1 << 12)
    var color = u32(0)
    for channel in 0..3 {
      at = 3 * (y / 64 * across + x / 64) + channel
      above = mix(points[at], points[at + 3], x % 64)
      below = mix(points[at + 3 * across], points[at + 3 * across + 3], x % 64)
      level = mix(above, below, y % 64) + ((grain >> (4 * channel)) & 15) - 8
      color |= u32(level.clamp(0, 255)) << (8 * channel)
    }

    color
  })
}

fn mix(a: Int, b: Int, share: Int) -> Int { (a * (64 - share) + b * share) / 64 }

// A cube of 6 x 6 x 6 colors and 40 grays, as many 8-bit displays have.
pub fn usual_palette() -> List<Color> {
  List.filled_by(256, i => if i < 216 {
    Color { red: u8(i / 36 * 51), green: u8(i / 6 % 6 * 51), blue: u8(i % 6 * 51) }
  } else {
    level = u8((i - 215) * 255 / 41)
    Color { red: level, green: level, blue: level }
  })
}

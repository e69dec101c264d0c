// How far some colors are from some entries, lane by lane. Both are words with blue in the low
// byte, then green, red and alpha.

import ../pixels/color { Color, Palette, alpha_weight, cost, distance, showing_cost }
import ./pass { add_products, byte_of, is_sum }

pub spec fn color_in(word: u32) -> Color {
  Color {
    red: byte_of(word, 2),
    green: byte_of(word, 1),
    blue: byte_of(word, 0),
    alpha: byte_of(word, 3),
  }
}

pub fn word_of(color: Color) -> u32 {
  claim color_in(result) == color

  [color.blue, color.green, color.red, color.alpha].load_le32(0)
}

// A table that any byte can be looked up in.
pub fn words_of(palette: Palette) -> List<u32> {
  claim result.size == 256 and every i in 0..palette.size { color_in(result[i]) == palette[i] }

  var words = palette.map(color => word_of(color))
  words.grow_to(256, 0)
  words
}

// With the index in the low byte, the least key is the nearest entry, and the first of a tie.
// Nothing here wraps, since a cost is under 2^20.
pub inline fn keys_between<n>(entries: [u32; n], indexes: [u32; n], colors: [u32; n]) -> [u32; n] {
  claim never panics
  claim every k in 0..n {
    indexes[k] > 0xff
      or result[k] == 256 * cost(color_in(entries[k]), color_in(colors[k])) + indexes[k]
  }

  var costs = distances_between<n>(entries, colors), showing = [u32(0); n], keys = [u32(0); n]
  for k in 0..n {
    showing[k] = if colors[k] >> 24 == 0 { showing_cost } else { 0 }
  }

  // Any alpha but 0 is more than that, where it stands in its word.
  for k in 0..n { costs[k] +%= min(entries[k] & 0xff00_0000, showing[k]) }
  for k in 0..n { keys[k] = (costs[k] <<% 8) | indexes[k] }
  keys
}

pub inline fn distances_between<n>(entries: [u32; n], colors: [u32; n]) -> [u32; n] {
  claim never panics
  claim every k in 0..n {
    result[k] == distance(color_in(entries[k]), color_in(colors[k]))
  }

  var entry_bytes = [u8(0); 4 * n], color_bytes = [u8(0); 4 * n]
  for k in 0..n {
    invariant every j in 0..4 * k { entry_bytes[j] == byte_of(entries[j / 4], j % 4) }

    entry_bytes.store_le32(4 * k, entries[k])
  }

  for k in 0..n {
    invariant every j in 0..4 * k { color_bytes[j] == byte_of(colors[j / 4], j % 4) }

    color_bytes.store_le32(4 * k, colors[k])
  }

  // These are the gaps in blue and red, and in green and alpha.
  var even = [i16(0); 2 * n], odd = [i16(0); 2 * n], weighted = [i16(0); 2 * n]
  for k in 0..2 * n {
    invariant every j in 0..k {
      even[j] == entry_bytes[2 * j] - color_bytes[2 * j]
        and odd[j] == entry_bytes[2 * j + 1] - color_bytes[2 * j + 1]
    }

    (entry, color) = (entry_bytes.load_le16(2 * k), color_bytes.load_le16(2 * k))
    even[k] = i16(entry & 0xff) -% i16(color & 0xff)
    odd[k] = i16(entry >> 8) -% i16(color >> 8)
  }

  for k in 0..2 * n {
    weighted[k] = odd[k] *% if k % 2 == 0 { i16(1) } else { alpha_weight }
  }

  var sums = [u32(0); n]
  (a, b) = (add_products<n>(even, even), add_products<n>(odd, weighted))
  for k in 0..n {
    spec (entry, color) = (color_in(entries[k]), color_in(colors[k]))
    prove even[2 * k] == entry.blue - color.blue and even[2 * k + 1] == entry.red - color.red
    prove odd[2 * k] == entry.green - color.green and odd[2 * k + 1] == entry.alpha - color.alpha
    proof products_are_distance(
      entry,
      color,
      even[2 * k],
      even[2 * k + 1],
      odd[2 * k],
      odd[2 * k + 1],
      a[k],
      b[k],
    )
    sums[k] = a[k] +% b[k]
  }

  sums
}

proof fn products_are_distance(
  entry: Color,
  color: Color,
  blue: Int,
  red: Int,
  green: Int,
  alpha: Int,
  a: u32,
  b: u32,
) {
  require blue == entry.blue - color.blue, red == entry.red - color.red
  require green == entry.green - color.green, alpha == entry.alpha - color.alpha
  require is_sum(a, blue * blue + red * red),
    is_sum(b, green * green + alpha * (alpha_weight * alpha))
  claim a +% b == distance(entry, color)
}

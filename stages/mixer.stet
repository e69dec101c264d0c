// Mixes colors from a palette's entries, for 16 pixels at once.
//
// A color plus its error may be far outside the cube of colors that the searches cover, so each
// pick looks at every entry.

import cpu/simd512
import ../pixels/color { Color, Palette, alpha_weight }
import ../pixels/mixing { picks, rank, rank_bits }
import ./pass { Group, Pass, map_dithered }

// The color has blue in its low byte, then green, red and alpha.
data Entry { color: u32, rank: u32 }

pub type Mixer { entries: List<Entry> }

pub fn Mixer.new(palette: Palette) -> Mixer {
  Mixer { entries: List.filled_by(palette.size, index => entry_of(palette[index], u8(index))) }
}

fn entry_of(color: Color, index: u8) -> Entry {
  Entry {
    color: [color.blue, color.green, color.red, color.alpha].load_le32(0),
    rank: rank(color, index),
  }
}

// Reads words like an entry's color, and writes indexes.
pub simd fn Mixer.run(self, from: [u8], edit to: [u8], pass: Pass) {
  proved require pass.source(4).fits(from.size), pass.target(1).fits(to.size)
  claim never panics
  claim pass.target(1).has_changes(old to, to)

  simd512.enable()
  map_dithered<4, 1>(from, edit to, pass, (colors, thresholds) => @apply(colors, thresholds))
}

type Channels = [i32; 16]

// Each lane's answer is in its low byte. Nothing here wraps, since an error grows by at most 255
// with each pick.
inline fn Mixer.apply(self, colors: Group, thresholds: Group) -> Group {
  var red: Channels = [0; 16], green: Channels = [0; 16], blue: Channels = [0; 16]
  var ranks = [[u32(0); 16]; picks]
  for k in 0..16 {
    (red[k], green[k], blue[k]) = (byte(colors[k], 2), byte(colors[k], 1), byte(colors[k], 0))
  }

  for pick in 0..picks {
    (found, found_ranks) = @nearest(red, green, blue, colors)
    for k in 0..16 {
      red[k] +%= byte(colors[k], 2) - byte(found[k], 2)
      green[k] +%= byte(colors[k], 1) - byte(found[k], 1)
      blue[k] +%= byte(colors[k], 0) - byte(found[k], 0)
    }

    ranks[pick] = found_ranks
  }

  choose(ranks, thresholds)
}

// Returns the color and the rank of each lane's nearest entry. Only the alpha of `colors` is used.
inline fn Mixer.nearest(
  self,
  red: Channels,
  green: Channels,
  blue: Channels,
  colors: Group,
) -> (Group, Group) {
  var least = [i32.max_value(); 16], found: Group = [0; 16], ranks: Group = [0; 16]
  for entry in @entries {
    for k in 0..16 {
      distance = square(red[k] -% byte(entry.color, 2))
        +% square(green[k] -% byte(entry.color, 1))
        +% square(blue[k] -% byte(entry.color, 0))
        +% alpha_weight *% square(byte(colors[k], 3) - byte(entry.color, 3))
      is_nearer = distance < least[k]
      found[k] = if is_nearer { entry.color } else { found[k] }
      ranks[k] = if is_nearer { entry.rank } else { ranks[k] }
      least[k] = min(least[k], distance)
    }
  }

  (found, ranks)
}

inline fn byte(color: u32, place: Int) -> i32 { i32((color >> (8 * place)) & 0xff) }

inline fn square(gap: i32) -> i32 { gap *% gap }

// Finds the rank that would be number threshold / 4 if they were sorted, a bit at a time. It's the
// highest that has no more than that many below it.
inline fn choose(ranks: [Group; picks], thresholds: Group) -> Group {
  var chosen: Group = [0; 16], bit = u32(1) << rank_bits
  while bit > 1 {
    bit >>= 1
    var below: Group = [0; 16]
    for pick in 0..picks {
      for k in 0..16 { below[k] +%= u32(ranks[pick][k] < chosen[k] +% bit) }
    }

    for k in 0..16 {
      chosen[k] +%= if below[k] <= thresholds[k] / 4 { bit } else { 0 }
    }
  }

  chosen
}

// Finds the nearest entry of a palette, without looking at most of the entries.
//
// The cube of colors is cut into 16 x 16 x 16 cells, and each lists the entries that could be the
// nearest to some color in it. That's seldom more than a few, and the answer is still exact.

import ../pixels/channel { Channel }
import ../pixels/color { Color, Palette, alpha_weight, nearest }
import ../pixels/format { Rgb }
import ./shifts { Distance }

// The channels that a search reads its colors from.
pub const search_channels = Rgb {
  red: Channel { shift: 16, width: 8 },
  green: Channel { shift: 8, width: 8 },
  blue: Channel { shift: 0, width: 8 },
  alpha: Channel { shift: 24, width: 8 },
}

// Candidates are compared this many at a time, which is enough for most cells.
const lanes = 8

// The colors are laid out as `search_channels` says. A batch that isn't full repeats an entry.
data Batch { colors: [u32; lanes], indexes: [u8; lanes] }

// A cell's batches go from its start to the next cell's.
pub type Search { starts: List<u32>, batches: List<Batch> }

// If `is_opaque`, it will only be asked about opaque colors, which lets it rule out more entries.
pub fn Search.new(palette: Palette, is_opaque: Bool) -> Search {
  var starts: List<u32> = [0], batches = List<Batch>(), candidates = List<u8>()
  for cell in 0..4096 {
    (red, green, blue) = (u8(cell / 256 * 16), u8(cell / 16 % 16 * 16), u8(cell % 16 * 16))
    low = Color { red, green, blue, alpha: if is_opaque { 255 } else { 0 } }
    high = Color { red: red + 15, green: green + 15, blue: blue + 15 }

    // Any entry would do as the rival, but the one nearest to the middle rules out the most.
    rival = nearest(palette, Color { red: red + 8, green: green + 8, blue: blue + 8 })
    candidates.clear()
    for index, color in palette {
      lead = best_lead(color, palette[rival], low, high)
      if lead > 0 or (lead == 0 and index <= rival) { candidates.push(u8(index)) }
    }

    for indexes in candidates.chunks(lanes) { batches.push(batch_of(indexes, palette)) }
    starts.push(u32(batches.size))
  }

  Search { starts, batches }
}

fn batch_of(indexes: [u8], palette: Palette) -> Batch {
  var batch = Batch { colors: [0; lanes], indexes: [0; lanes] }
  for k in 0..lanes {
    index = indexes[min(k, indexes.size - 1)]
    color = palette[index]
    batch.colors[k] = [color.blue, color.green, color.red, color.alpha].load_le32(0)
    batch.indexes[k] = index
  }

  batch
}

// Returns the most by which an entry is nearer than its rival, to any color from `low` to `high`.
fn best_lead(entry: Color, rival: Color, low: Color, high: Color) -> Int {
  channel_lead(entry.red, rival.red, low.red, high.red)
    + channel_lead(entry.green, rival.green, low.green, high.green)
    + channel_lead(entry.blue, rival.blue, low.blue, high.blue)
    + alpha_weight * channel_lead(entry.alpha, rival.alpha, low.alpha, high.alpha)
}

// The difference between the two squared gaps is linear, so it's largest at one end of the range.
fn channel_lead(entry: u8, rival: u8, low: u8, high: u8) -> Int {
  end = if entry > rival { high } else { low }
  (Int(entry) - rival) * (2 * Int(end) - entry - rival)
}

// Replaces each color with the index of its nearest entry.
pub simd fn Search.apply(self, edit values: [u32]) {
  // Screens are mostly runs of one color, so the last answer is kept.
  var color = values.first() else return
  var index = @find(color)
  for edit value in values {
    if value != color { (color, index) = (value, @find(value)) }
    value = index
  }
}

// Nothing here wraps, since a distance is under 2^19.
inline fn Search.find(self, color: u32) -> u8 {
  cell = Int(((color >> 12) & 0xf00) | ((color >> 8) & 0xf0) | ((color >> 4) & 0xf))

  // With the index in the low byte, the least key is the nearest entry, and the first of a tie.
  var keys = [i32.max_value(); lanes]
  for batch in @batches[@starts[cell]..@starts[cell + 1]] {
    for k in 0..lanes {
      entry = batch.colors[k]
      distance = squared_gap(entry, color, 0)
        +% squared_gap(entry, color, 8)
        +% squared_gap(entry, color, 16)
        +% alpha_weight *% squared_gap(entry, color, 24)
      keys[k] = min(keys[k], (distance <<% 8) | i32(batch.indexes[k]))
    }
  }

  var least = i32.max_value()
  for k in 0..lanes { least = min(least, keys[k]) }
  u8.wrap(least)
}

inline fn squared_gap(a: u32, b: u32, shift: Distance) -> i32 {
  gap = i32((a >> shift) & 0xff) - i32((b >> shift) & 0xff)
  gap *% gap
}

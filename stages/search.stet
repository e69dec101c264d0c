// Finds the nearest entry of a palette when alpha counts, which an octree of colors can't.
//
// The cube of colors is cut into 16 x 16 x 16 cells, and each lists the entries that could be the
// nearest to some color in it. That's seldom more than a few, and the answer is still exact.

import ../pixels/color { Color, Palette, alpha_weight, nearest }
import ./octree { best_lead }
import ./pass { Pass }
import ./shifts { Distance }

// Candidates are compared this many at a time, which is enough for most cells.
const lanes = 8

// The colors have blue in their low byte, then green, red and alpha. A batch that isn't full
// repeats an entry.
data Batch { colors: [u32; lanes], indexes: [u8; lanes] }

// A cell's batches go from its start to the next cell's.
pub type Search { starts: List<u32>, batches: List<Batch> }
  claim @starts.size == 4097
  claim every cell in 0..4096 { @starts[cell] <= @starts[cell + 1] <= @batches.size }

pub fn Search.new(palette: Palette) -> Search {
  var starts: List<u32> = [0], batches = List<Batch>(), candidates = List<u8>()
  for cell in 0..4096 {
    invariant starts.size == cell + 1 and starts[cell] == batches.size
    invariant every done in 0..cell { starts[done] <= starts[done + 1] <= batches.size }

    (red, green, blue) = (u8(cell / 256 * 16), u8(cell / 16 % 16 * 16), u8(cell % 16 * 16))
    low = Color { red, green, blue, alpha: 0 }
    high = Color { red: red + 15, green: green + 15, blue: blue + 15 }

    // Any entry would do as the rival, but the one nearest to the middle rules out the most.
    rival = nearest(palette, Color { red: red + 8, green: green + 8, blue: blue + 8 })
    candidates.clear()
    for index, color in palette {
      lead = best_lead(color, palette[rival], low, high)
      if lead > 0 or (lead == 0 and index <= rival) { candidates.push(u8(index)) }
    }

    for indexes in candidates.chunks(lanes) { batches.push(batch_of(indexes, palette)) }
    starts.push(u32(batches.size))
  }

  Search { starts, batches }
}

fn batch_of(indexes: [u8], palette: Palette) -> Batch {
  var batch = Batch { colors: [0; lanes], indexes: [0; lanes] }
  for k in 0..lanes {
    index = indexes[min(k, indexes.size - 1)]
    color = palette[index]
    batch.colors[k] = [color.blue, color.green, color.red, color.alpha].load_le32(0)
    batch.indexes[k] = index
  }

  batch
}

// Reads words, and writes their nearest entries.
pub simd fn Search.run(self, from: [u8], edit to: [u8], pass: Pass) {
  require pass.fits<4, 1>(from, to)
  proved require pass.source(4).fits(from.size), pass.target(1).fits(to.size)
  claim never panics
  claim pass.target(1).has_changes(old to, to)

  // Screens are mostly runs of one color, so the last answer is kept.
  var color = u32(0)
  var index = @find(color)
  proof pass.target(1).no_change(to)
  for y in 0..pass.height {
    invariant pass.target(1).has_changes(old to, to)

    proof pass.source(4).in_row(from.size, y, pass.from.at(y), 4 * pass.width)
    proof pass.target(1).in_row(to.size, y, pass.to.at(y), pass.width)
    spec before = to
    row = from[pass.from.at(y)..pass.from.at(y) + 4 * pass.width]
    edit indexes = to[pass.to.at(y)..pass.to.at(y) + pass.width]
    for x in 0..pass.width {
      value = row.load_le32(4 * x)
      if value != color { (color, index) = (value, @find(value)) }
      indexes[x] = index
    }

    proof pass.target(1).wrote(old to, before, to, pass.to.at(y), pass.width)
  }
}

// Nothing here wraps, since a distance is under 2^19.
inline fn Search.find(self, color: u32) -> u8 {
  cell = Int(((color >> 12) & 0xf00) | ((color >> 8) & 0xf0) | ((color >> 4) & 0xf))

  // With the index in the low byte, the least key is the nearest entry, and the first of a tie.
  var keys = [i32.max_value(); lanes]
  for batch in @batches[@starts[cell]..@starts[cell + 1]] {
    for k in 0..lanes {
      entry = batch.colors[k]
      distance = squared_gap(entry, color, 0)
        +% squared_gap(entry, color, 8)
        +% squared_gap(entry, color, 16)
        +% alpha_weight *% squared_gap(entry, color, 24)
      keys[k] = min(keys[k], (distance <<% 8) | i32(batch.indexes[k]))
    }
  }

  var least = i32.max_value()
  for k in 0..lanes { least = min(least, keys[k]) }
  u8.wrap(least)
}

inline fn squared_gap(a: u32, b: u32, shift: Distance) -> i32 {
  gap = i32((a >> shift) & 0xff) - i32((b >> shift) & 0xff)
  gap *% gap
}

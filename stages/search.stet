// Finds the nearest entry of a palette when alpha counts, which an octree of colors can't.
//
// The cube of colors is cut into 16 x 16 x 16 cells, and each lists the entries that could be the
// nearest to some color in it. That's seldom more than a few, and the answer is still exact.

part proofs/search

import ../pixels/color { Color, Palette, is_nearest, key_of, nearest }
import ./distances { color_in, keys_between, word_of }
import ./octree { best_lead, is_between }
import ./pass { Pass }

// Candidates are compared this many at a time, which is enough for most cells.
const lanes = 8

// The colors have blue in their low byte, then green, red and alpha. A batch that isn't full
// repeats an entry.
data Batch { colors: [u32; lanes], indexes: [u8; lanes] }

// A cell's batches go from its start to the next cell's.
pub type Search {
  starts: List<u32>,
  batches: List<Batch>,
  pub readonly palette: ProofOnly<Palette>,
}
  claim @starts.size == 4097 and every batch in @batches { batch.is_from(@palette) }
  claim every cell in 0..4096 {
    lists_cell(@batches, @starts[cell], @starts[cell + 1], @palette, cell)
  }

pub fn Search.new(palette: Palette) -> Search {
  claim result.palette == palette

  var starts: List<u32> = [0], batches = List<Batch>(), candidates = List<u8>()
  for cell in 0..4096 {
    invariant starts.size == cell + 1 and starts[cell] == batches.size
    invariant every done in 0..cell {
      lists_cell(batches, starts[done], starts[done + 1], palette, done)
    }

    find_candidates(palette, cell, edit candidates)
    add_batches(palette, candidates, edit batches)

    starts.push(u32(batches.size))
  }

  Search { starts, batches, palette: proof_only(palette) }
}

fn find_candidates(palette: Palette, cell: Int, edit candidates: List<u8>) {
  require 0 <= cell < 4096
  claim every color: Color, index: u8 {
    if cell_of(color) == cell and is_nearest(palette, color, index) { candidates.has(index) }
  }

  (red, green, blue) = (u8(cell / 256 * 16), u8(cell / 16 % 16 * 16), u8(cell % 16 * 16))
  low = Color { red, green, blue, alpha: 0 }
  high = Color { red: red + 15, green: green + 15, blue: blue + 15 }
  prove every color: Color {
    if cell_of(color) == cell { is_between(color, low, high) }
  }

  // The entry nearest to the middle is the rival that rules out the most. But only a clear rival
  // can rule out a clear entry.
  middle = Color { red: red + 8, green: green + 8, blue: blue + 8 }
  usual_rival = nearest(palette, middle)
  clear_rival = nearest(palette, Color { ..middle, alpha: 0 })
  candidates.clear()
  for index, entry in palette {
    invariant every color: Color, done: u8 {
      if done < index and is_between(color, low, high) and is_nearest(palette, color, done) {
        candidates.has(done)
      }
    }

    rival = if entry.alpha == 0 { clear_rival } else { usual_rival }
    lead = best_lead(entry, palette[rival], low, high)
    if lead > 0 or (lead == 0 and index <= rival) { candidates.push(u8(index)) }
  }
}

fn add_batches(palette: Palette, candidates: [u8], edit batches: List<Batch>) {
  spec first = (old batches).size

  claim (old batches).is_prefix_of(batches)
  claim every at in first..batches.size { batches[at].is_from(palette) }
  claim every index in candidates { is_listed(batches, first, batches.size, index) }

  for number in 0..candidates.size.ceil_div(lanes) {
    batches.push(batch_of(candidates[lanes * number..].first_items(lanes), palette))
  }
}

fn batch_of(indexes: [u8], palette: Palette) -> Batch {
  claim result.is_from(palette)
    and every k in 0..min(indexes.size, lanes) { result.indexes[k] == indexes[k] }

  var batch = Batch { colors: [0; lanes], indexes: [0; lanes] }
  for k in 0..lanes {
    index = indexes[min(k, indexes.size - 1)]
    batch.colors[k] = word_of(palette[index])
    batch.indexes[k] = index
  }

  batch
}

// Reads words, and writes their nearest entries.
pub simd fn Search.run(self, from: [u8], edit to: [u8], pass: Pass) {
  require pass.fits<4, 1>(from, to)
  proved require pass.source(4).fits(from.size), pass.target(1).fits(to.size)
  claim never panics
  claim pass.target(1).has_changes(old to, to)

  // Screens are mostly runs of one color, so the last answer is kept.
  var color = u32(0)
  var index = @find(color)
  for y in 0..pass.height {
    invariant pass.target(1).has_changes(old to, to)
      and is_nearest(@palette, color_in(color), index)

    proof pass.target(1).in_row(to.size, y, pass.to.at(y), pass.width)
    spec before = to
    row = from[pass.from.at(y)..pass.from.at(y) + 4 * pass.width]
    edit indexes = to[pass.to.at(y)..pass.to.at(y) + pass.width]
    for x in 0..pass.width {
      value = row.load_le32(4 * x)
      if value != color { (color, index) = (value, @find(value)) }
      indexes[x] = index

      // The answer that was kept is never stale.
      prove is_nearest(@palette, color_in(value), indexes[x])
    }

    proof pass.target(1).wrote(old to, before, to, pass.to.at(y), pass.width)
  }
}

inline fn Search.find(self, color: u32) -> u8 {
  claim never panics
  claim is_nearest(@palette, color_in(color), result)

  cell = Int(((color >> 12) & 0xf00) | ((color >> 8) & 0xf0) | ((color >> 4) & 0xf))
  prove cell == cell_of(color_in(color))
  spec (first, past) = (@starts[cell], @starts[cell + 1])
  spec best = nearest(@palette, color_in(color))
  spec best_key = key_of(@palette, color_in(color), best)
  prove first <= past <= @batches.size and is_listed(@batches, first, past, best)

  var keys = [u32.max_value(); lanes]
  for done, batch in @batches[@starts[cell]..@starts[cell + 1]] {
    invariant every k in 0..lanes { keys[k] >= best_key }
    invariant every at in first..first + done {
      every k in 0..lanes {
        if @batches[at].indexes[k] == best { keys[k] == best_key }
      }
    }

    var indexes = [u32(0); lanes]
    for k in 0..lanes { indexes[k] = batch.indexes[k] }
    found = keys_between<lanes>(batch.colors, indexes, [color; lanes])
    for k in 0..lanes { keys[k] = min(keys[k], found[k]) }
  }

  prove any k in 0..lanes { keys[k] == best_key }
  var least = u32.max_value()
  for k in 0..lanes {
    invariant least >= best_key and every j in 0..k { least <= keys[j] }

    least = min(least, keys[k])
  }

  prove least == best_key
  u8.wrap(least)
}

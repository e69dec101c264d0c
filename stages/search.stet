// Finds the nearest entry of a palette when alpha counts, which an octree of colors can't.
//
// The cube of colors is cut into 16 x 16 x 16 cells, and each lists the entries that could be the
// nearest to some color in it. That's seldom more than a few, and the answer is still exact. A list
// has only a byte for each entry, so that the lists usually stay in the first-level cache.

part proofs/search

import cpu/simd
import ../pixels/color { Color, Palette, is_nearest, key_of, nearest }
import ./distances { color_in, keys_between, words_of }
import ./octree { best_lead, is_between }
import ./pass { Pass }

// Candidates are compared this many at a time, which is enough for most cells.
const lanes = 8

// A cell's indexes go from its start to the next cell's. The last few lanes may read on into the
// next list, which does no harm, since any entry may be compared.
pub type Search {
  starts: List<u32>,
  indexes: List<u8>,
  colors: List<u32>,
  pub readonly palette: ProofOnly<Palette>,
} where colors.size == 256
  claim every i in 0..@palette.size { color_in(@colors[i]) == @palette[i] }
  claim @starts.size == 4097 and every index in @indexes { index < @palette.size }
  claim every cell in 0..4096 {
    @starts[cell + 1] + lanes <= @indexes.size
      and lists_cell(@indexes, @starts[cell], @starts[cell + 1], @palette, cell)
  }

pub fn Search.new(palette: Palette) -> Search {
  claim result.palette == palette

  var starts: List<u32> = [0], indexes = List<u8>()
  for cell in 0..4096 {
    invariant starts.size == cell + 1 and starts[cell] == indexes.size
    invariant every done in 0..cell {
      starts[done + 1] <= indexes.size
        and lists_cell(indexes, starts[done], starts[done + 1], palette, done)
    }

    add_candidates(palette, cell, edit indexes)
    starts.push(u32(indexes.size))
  }

  indexes.grow_by(lanes, 0)
  Search { starts, indexes, colors: words_of(palette), palette: proof_only(palette) }
}

fn add_candidates(palette: Palette, cell: Int, edit indexes: List<u8>) {
  spec first = (old indexes).size

  require 0 <= cell < 4096

  claim (old indexes).is_prefix_of(indexes)
  claim every at in first..indexes.size { indexes[at] < palette.size }
  claim lists_cell(indexes, first, indexes.size, palette, cell)

  (red, green, blue) = (u8(cell / 256 * 16), u8(cell / 16 % 16 * 16), u8(cell % 16 * 16))
  low = Color { red, green, blue, alpha: 0 }
  high = Color { red: red + 15, green: green + 15, blue: blue + 15 }
  prove every color: Color {
    if cell_of(color) == cell { is_between(color, low, high) }
  }

  // The entry nearest to the middle is the rival that rules out the most. But only a clear rival
  // can rule out a clear entry.
  middle = Color { red: red + 8, green: green + 8, blue: blue + 8 }
  usual_rival = nearest(palette, middle)
  clear_rival = nearest(palette, Color { ..middle, alpha: 0 })
  for index, entry in palette {
    invariant every color: Color, done: u8 {
      if done < index and is_between(color, low, high) and is_nearest(palette, color, done) {
        is_listed(indexes, first, indexes.size, done)
      }
    }

    rival = if entry.alpha == 0 { clear_rival } else { usual_rival }
    lead = best_lead(entry, palette[rival], low, high)
    if lead > 0 or (lead == 0 and index <= rival) { indexes.push(u8(index)) }
  }
}

// Reads words, and writes their nearest entries.
pub simd fn Search.run(self, from: [u8], edit to: [u8], pass: Pass) {
  require pass.fits<4, 1>(from, to)
  proved require pass.source(4).fits(from.size), pass.target(1).fits(to.size)
  claim never panics
  claim pass.target(1).has_changes(old to, to)

  simd.enable_gathers()

  // Screens are mostly runs of one color, so the last answer is kept.
  var color = u32(0)
  var index = @find(color)
  for y in 0..pass.height {
    invariant pass.target(1).has_changes(old to, to)
      and is_nearest(@palette, color_in(color), index)

    proof pass.target(1).in_row(to.size, y, pass.to.at(y), pass.width)
    spec before = to
    row = from[pass.from.at(y)..pass.from.at(y) + 4 * pass.width]
    edit indexes = to[pass.to.at(y)..pass.to.at(y) + pass.width]
    for x in 0..pass.width {
      value = row.load_le32(4 * x)
      if value != color { (color, index) = (value, @find(value)) }
      indexes[x] = index

      // The answer that was kept is never stale.
      prove is_nearest(@palette, color_in(value), indexes[x])
    }

    proof pass.target(1).wrote(old to, before, to, pass.to.at(y), pass.width)
  }
}

inline fn Search.find(self, color: u32) -> u8 {
  claim never panics
  claim is_nearest(@palette, color_in(color), result)

  cell = Int(((color >> 12) & 0xf00) | ((color >> 8) & 0xf0) | ((color >> 4) & 0xf))
  prove cell == cell_of(color_in(color))
  (first, past) = (Int(@starts[cell]), Int(@starts[cell + 1]))
  spec best = nearest(@palette, color_in(color))
  spec best_key = key_of(@palette, color_in(color), best)
  prove first <= past and is_listed(@indexes, first, past, best)

  var keys = [u32.max_value(); lanes], next = first
  while next < past {
    invariant first <= next < past + lanes and every k in 0..lanes { keys[k] >= best_key }
    invariant every at in first..next {
      if @indexes[at] == best {
        any k in 0..lanes { keys[k] == best_key }
      }
    }

    found = @keys(next, color)
    for k in 0..lanes { keys[k] = min(keys[k], found[k]) }
    next += lanes
  }

  prove any k in 0..lanes { keys[k] == best_key }
  var least = u32.max_value()
  for k in 0..lanes {
    invariant least >= best_key and every j in 0..k { least <= keys[j] }

    least = min(least, keys[k])
  }

  prove least == best_key
  u8.wrap(least)
}

// The keys of the entries that are listed from a place on.
inline fn Search.keys(self, at: Int, color: u32) -> [u32; lanes] {
  proved require 0 <= at <= @indexes.size - lanes
  claim never panics
  claim every k in 0..lanes {
    result[k] == key_of(@palette, color_in(color), @indexes[at + k])
  }

  (listed, palette) = (@indexes[at..at + lanes], @colors[..256])
  var indexes = [u32(0); lanes], entries = [u32(0); lanes]
  for k in 0..lanes { indexes[k] = listed[k] }
  for k in 0..lanes { entries[k] = palette[indexes[k] & 0xff] }
  keys_between<lanes>(entries, indexes, [color; lanes])
}

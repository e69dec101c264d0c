// Finds the nearest entry of a palette, without looking at most of the entries.
//
// The cube of colors is cut into 16 x 16 x 16 cells, and each lists the entries that could be the
// nearest to some color in it. That's seldom more than a few, and the answer is still exact.

import ../pixels/channel { Channel }
import ../pixels/color { Color, Palette, alpha_weight, distance, nearest }
import ../pixels/format { Rgb }

// The channels that a search reads its colors from.
pub const search_channels = Rgb {
  red: Channel { shift: 16, width: 8 },
  green: Channel { shift: 8, width: 8 },
  blue: Channel { shift: 0, width: 8 },
  alpha: Channel { shift: 24, width: 8 },
}

data Candidate { color: Color, index: u8 }

// A cell's candidates go from its start to the next cell's.
pub type Search { starts: List<u32>, candidates: List<Candidate> }

// If `is_opaque`, it will only be asked about opaque colors, which lets it rule out more entries.
pub fn Search.new(palette: Palette, is_opaque: Bool) -> Search {
  var starts: List<u32> = [0], candidates = List<Candidate>()
  for cell in 0..4096 {
    (red, green, blue) = (u8(cell / 256 * 16), u8(cell / 16 % 16 * 16), u8(cell % 16 * 16))
    low = Color { red, green, blue, alpha: if is_opaque { 255 } else { 0 } }
    high = Color { red: red + 15, green: green + 15, blue: blue + 15 }

    // Any entry would do as the rival, but the one nearest to the middle rules out the most.
    rival = nearest(palette, Color { red: red + 8, green: green + 8, blue: blue + 8 })
    for index, color in palette {
      lead = best_lead(color, palette[rival], low, high)
      if lead > 0 or (lead == 0 and index <= rival) {
        candidates.push(Candidate { color, index: u8(index) })
      }
    }

    starts.push(u32(candidates.size))
  }

  Search { starts, candidates }
}

// Returns the most by which an entry is nearer than its rival, to any color from `low` to `high`.
fn best_lead(entry: Color, rival: Color, low: Color, high: Color) -> Int {
  channel_lead(entry.red, rival.red, low.red, high.red)
    + channel_lead(entry.green, rival.green, low.green, high.green)
    + channel_lead(entry.blue, rival.blue, low.blue, high.blue)
    + alpha_weight * channel_lead(entry.alpha, rival.alpha, low.alpha, high.alpha)
}

// The difference between the two squared gaps is linear, so it's largest at one end of the range.
fn channel_lead(entry: u8, rival: u8, low: u8, high: u8) -> Int {
  end = if entry > rival { high } else { low }
  (Int(entry) - rival) * (2 * Int(end) - entry - rival)
}

// Replaces each color with the index of its nearest entry.
pub fn Search.apply(self, edit values: [u32]) {
  // Screens are mostly runs of one color, so the last answer is kept.
  var color = values.first() else return
  var index = @find(color)
  for edit value in values {
    if value != color { (color, index) = (value, @find(value)) }
    value = index
  }
}

inline fn Search.find(self, value: u32) -> u8 {
  color = Color {
    red: u8.wrap(value >> 16),
    green: u8.wrap(value >> 8),
    blue: u8.wrap(value),
    alpha: u8(value >> 24),
  }

  cell = Int(color.red / 16) * 256 + Int(color.green / 16) * 16 + color.blue / 16

  // With the index in the low byte, the least key is the nearest entry, and the first of a tie.
  var least = Int.max_value()
  for candidate in @candidates[@starts[cell]..@starts[cell + 1]] {
    least = min(least, distance(candidate.color, color) * 256 + candidate.index)
  }

  u8.wrap(least)
}

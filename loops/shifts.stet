// Converts between formats with masks, by shifting and masking many pixels at once.
//
// Widening repeats bits and narrowing drops them, so each bit of the result is a copy of one bit of
// the source. The bits that move by the same distance share one shift, whatever their channel.

import ../pixels/channel { Channel }

// The loops work on this many values at a time, so their lists are a multiple of it.
pub const group_size = 32
pub type Group = [u32; group_size]

data Move { distance: Distance, mask: u32 }
pub type Distance = Int where 0 <= it < 32

// `ones` has the bits that are set whatever the source is.
pub type Shifts { ones: u32, left: List<Move>, right: List<Move> }

// Each pair is a channel of the source, and the channel of the target that it becomes.
pub fn Shifts.new(colors: [(Channel, Channel)], from_alpha: Channel, to_alpha: Channel) -> Shifts {
  ones = if from_alpha.width == 0 { to_alpha.mask() } else { 0 }
  var shifts = Shifts { ones, left: [], right: [] }
  for (from, to) in colors { shifts.add_channel(from, to) }
  shifts.add_channel(from_alpha, to_alpha)
  shifts
}

fn Shifts.add_channel(edit self, from: Channel, to: Channel) {
  if from.width == 0 { return }
  for below_top in 0..to.width {
    from_bit = from.shift + from.width - 1 - below_top % from.width
    to_bit = to.shift + to.width - 1 - below_top
    edit moves = if to_bit > from_bit { @left } else { @right }
    distance = (to_bit - from_bit).abs()
    if edit moves.first_where(move => move.distance == distance) is some(move) {
      move.mask |= u32(1) << to_bit
    } else {
      moves.push(Move { distance, mask: u32(1) << to_bit })
    }
  }
}

pub simd fn Shifts.apply(self, edit values: [u32]) {
  for i in 0..values.size / group_size {
    var group: Group = [0; group_size]
    for k in 0..group_size { group[k] = values[i * group_size + k] }
    moved = @apply_to_group(group)
    for k in 0..group_size { values[i * group_size + k] = moved[k] }
  }
}

pub inline fn Shifts.apply_to_group(self, group: Group) -> Group {
  var moved = [@ones; group_size]
  for move in @left {
    for k in 0..group_size { moved[k] |= (group[k] <<% move.distance) & move.mask }
  }

  for move in @right {
    for k in 0..group_size { moved[k] |= (group[k] >> move.distance) & move.mask }
  }

  moved
}

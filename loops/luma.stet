// Converts colors to grays, many pixels at once.

import ../pixels/channel { Channel }
import ../pixels/color { blue_weight, green_weight, red_weight }
import ../pixels/format { Gray, Rgb }
import ./shifts { Distance, Group, Shifts, group_size }

// One channel's share of the brightness. Its highest 16 bits or fewer are taken from the pixel, and
// repeated by a multiplication. The bits past 16 are then dropped.
data Share { shift: Distance, mask: u32, repeat: u32, excess: Distance, weight: u32 }

fn share_of(channel: Channel, weight: u32) -> Share {
  if channel.width == 0 {
    return Share { shift: 0, mask: 0, repeat: 0, excess: 0, weight }
  }

  width = min(channel.width, 16)
  repeated_width = 16.round_up(width)
  mask = u32((1 << width) - 1)
  Share {
    shift: channel.shift + channel.width - width,
    mask,
    repeat: u32(((1 << repeated_width) - 1) / mask),
    excess: repeated_width - 16,
    weight,
  }
}

pub type Luma { shares: [Share; 3], level_mask: u32, level_shift: Distance, alpha: Shifts }

pub fn Luma.new(from: Rgb, to: Gray) -> Luma {
  Luma {
    shares: [
      share_of(from.red, red_weight),
      share_of(from.green, green_weight),
      share_of(from.blue, blue_weight),
    ],
    level_mask: to.level.mask(),
    level_shift: if to.level.width == 0 { 0 } else { to.level.mask().leading_zeros() },
    alpha: Shifts([], from.alpha, to.alpha),
  }
}

// Nothing here wraps, since a share has 16 bits and the weights add up to 2^16. The wrapping
// operators only keep checks out of the vector loop.
pub simd fn Luma.apply(self, edit values: [u32]) {
  for i in 0..values.size / group_size {
    var group: Group = [0; group_size], sums: Group = [0; group_size]
    for k in 0..group_size { group[k] = values[i * group_size + k] }
    for share in @shares {
      if share.excess == 0 {
        // There's nothing to drop, as with 8-bit channels, so one multiplication does for both.
        factor = share.repeat *% share.weight
        for k in 0..group_size {
          sums[k] +%= ((group[k] >> share.shift) & share.mask) *% factor
        }
      } else {
        for k in 0..group_size {
          repeated = ((group[k] >> share.shift) & share.mask) *% share.repeat
          sums[k] +%= (repeated >> share.excess) *% share.weight
        }
      }
    }

    alphas = @alpha.apply_to_group(group)
    for k in 0..group_size {
      level = (sums[k] & 0xffff_0000) | (sums[k] >> 16)
      values[i * group_size + k] = ((level >> @level_shift) & @level_mask) | alphas[k]
    }
  }
}

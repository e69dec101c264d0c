// What every stage is told: where a block of pixels is, and where to put it.

import ../geometry { Length }

// The bytes from one row to the next, which is negative if the rows are taken from the bottom up.
pub type Step = Int where -(1 << 31) < it < 1 << 31

// Some rows of a buffer, by the byte of the first one's first pixel. As a stage goes, it prefetches
// what is `ahead` bytes from where it is, since a processor can't foresee a walk down a column.
pub data Rows { start: Size, step: Step, ahead: Distance = 0 }

type Distance = Int where -(1 << 48) < it < 1 << 48

pub inline fn Rows.at(self, row: Length) -> Int { @start + row * @step }

// The width and height are those of the block that is read.
pub data Pass { from: Rows, to: Rows, width: Length, height: Length }

// Calls `visit` with the start of each group of n, out of `count`. The last group overlaps the one
// before it, so that none is partial.
pub inline fn each_start<n>(count: Length, visit: fn(Length)) {
  require count >= n

  for start in 0..count by n { visit(min(start, count - n)) }
}

// Converts a block n pixels at a time, from `from_size` bytes each to `to_size`. A group's bytes
// are at the start of its array. If the rows have fewer than n pixels, the rest of the group is
// zeros.
pub inline fn map_groups<n, from_size, to_size, room>(
  from: [u8],
  edit to: [u8],
  pass: Pass,
  convert: fn([u8; room]) -> [u8; room],
) {
  require n * from_size <= room, n * to_size <= room

  if pass.width >= n {
    for y in 0..pass.height {
      (source, target) = (pass.from.at(y), pass.to.at(y))
      each_start<n>(pass.width, x => {
        (at, place) = (source + from_size * x, target + to_size * x)
        from.prefetch(at + pass.from.ahead)
        to.prefetch(place + pass.to.ahead)
        var group = [u8(0); room]
        group[..n * from_size].copy_from(from[at..at + n * from_size])
        to[place..place + n * to_size].copy_from(convert(group)[..n * to_size])
      })
    }
  } else {
    (from_bytes, to_bytes) = (pass.width * from_size, pass.width * to_size)
    for y in 0..pass.height {
      (at, place) = (pass.from.at(y), pass.to.at(y))
      var group = [u8(0); room]
      group[..from_bytes].copy_from(from[at..at + from_bytes])
      to[place..place + to_bytes].copy_from(convert(group)[..to_bytes])
    }
  }
}

// Sixteen pixels, each as the little-endian number that its bytes make.
pub type Group = [u32; 16]

// Like `map_groups`, for pixels of 1 to 4 bytes that are converted as numbers. The high bytes of a
// smaller pixel have no meaning, on the way in or out.
pub inline fn map_values<from_size, to_size>(
  from: [u8],
  edit to: [u8],
  pass: Pass,
  convert: fn(Group) -> Group,
) {
  map_groups<16, from_size, to_size, 64>(from, edit to, pass, bytes => {
    var spread = [u8(0); 64], group: Group = [0; 16]
    for k in 0..64 {
      spread[k] = bytes[k / 4 * from_size + min(k % 4, from_size - 1)]
    }

    for k in 0..16 { group[k] = spread.load_le32(4 * k) }
    converted = convert(group)

    var wide = [u8(0); 64], packed = [u8(0); 64]
    for k in 0..16 { wide.store_le32(4 * k, converted[k]) }
    for k in 0..64 { packed[k] = wide[(k / to_size * 4 + k % to_size) % 64] }
    packed
  })
}

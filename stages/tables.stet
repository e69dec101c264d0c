// Lookup tables, for sources that have few enough values to list. An entry is a pixel as the target
// stores it, read as a little-endian number.

import cpu/simd
import cpu/simd512
import ../pixels/channel { Threshold }
import ./pass { Group, Pass, Vector, byte_of, map_dithered, map_groups, map_values }

// A table of up to 16 entries, which is kept in registers. Plane i has byte i of each entry.
pub type SmallTable { planes: [[u8; 16]; 4] }

pub spec fn SmallTable.value(self, bytes: u32) -> u32 {
  index = bytes & 15
  [@planes[0][index], @planes[1][index], @planes[2][index], @planes[3][index]].load_le32(0)
}

pub fn SmallTable.new(entries: [u32]) -> SmallTable {
  require entries.size <= 16
  claim every i in 0..entries.size { result.value(u32(i)) == entries[i] }

  var planes = [[u8(0); 16]; 4]
  for value, entry in entries {
    for i, byte in entry.le_bytes() { planes[i][value] = byte }
  }

  SmallTable { planes }
}

pub simd fn SmallTable.run<size>(self, from: [u8], edit to: [u8], pass: Pass) {
  proved require pass.source(1).fits(from.size), pass.target(size).fits(to.size)
  claim never panics
  claim pass.target(size).has_changes(old to, to)

  simd512.enable()
  var planes = [[u8(0); 64]; size]
  for i in 0..size {
    invariant every done in 0..i {
      every k in 0..64 { planes[done][k] == @planes[done][k % 16] }
    }

    for k in 0..64 { planes[i][k] = @planes[i][k % 16] }
  }

  // Each pixel gets the low bytes of its entry. It's been unpacked, so it has at most 4 bits.
  prove every values: Vector {
    every k in 0..64 {
      if values[k / size] < 16 {
        look_up<size>(planes, values)[k] == byte_of(@value(values[k / size]), k % size)
      }
    }
  }

  map_groups<16 * (4 / size), 1, size>(
    from,
    edit to,
    pass,
    is_backward: false,
    (values, _, _) => look_up<size>(planes, values),
  )
}

inline fn look_up<size>(planes: [Vector; size], values: Vector) -> Vector {
  claim never panics
  claim every k in 0..64 {
    if values[k / size] < 16 {
      result[k] == planes[k % size][k / 16 * 16 + values[k / size]]
    }
  }

  var spread: Vector = [0; 64], bytes: Vector = [0; 64]
  for k in 0..64 { spread[k] = values[k / size] }
  for i in 0..size {
    found = simd.shuffle_u8x64(planes[i], spread)
    for k in 0..64 {
      bytes[k] = if k % size == i { found[k] } else { bytes[k] }
    }
  }

  bytes
}

// A table with an entry for each value of a byte.
pub type ByteTable { entries: List<u32> } where entries.size == 256

pub spec fn ByteTable.value(self, bytes: u32) -> u32 { @entries[bytes & 0xff] }

pub fn ByteTable.new(take entries: List<u32>) -> ByteTable { ByteTable { entries } }

pub simd fn ByteTable.run<size>(self, from: [u8], edit to: [u8], pass: Pass) {
  proved require pass.source(1).fits(from.size), pass.target(size).fits(to.size)
  claim never panics
  claim pass.target(size).has_changes(old to, to)

  simd512.enable()
  simd.enable_gathers()
  map_values<1, size>(from, edit to, pass, group => @apply(group))
}

inline fn ByteTable.apply(self, group: Group) -> Group {
  claim never panics
  claim every k in 0..16 { result[k] == @value(group[k]) }

  entries = @entries[..256]
  var found: Group = [0; 16]
  for k in 0..16 { found[k] = entries[group[k] & 0xff] }
  found
}

// A table with a byte for each value of two bytes. It's gathered as words, so it has three to
// spare.
pub type LargeTable { entries: List<u8> } where entries.size == large_size + 3

pub const large_size = 1 << 16

pub spec fn LargeTable.value(self, bytes: u32) -> u32 { @entries[bytes & 0xffff] }

pub fn LargeTable.new(entries: [u8]) -> LargeTable {
  LargeTable { entries: concat([entries, [0, 0, 0]]) }
}

pub simd fn LargeTable.run(self, from: [u8], edit to: [u8], pass: Pass) {
  proved require pass.source(2).fits(from.size), pass.target(1).fits(to.size)
  claim never panics
  claim pass.target(1).has_changes(old to, to)

  simd512.enable()
  simd.enable_gathers()
  map_values<2, 1>(from, edit to, pass, group => @apply(group))
}

inline fn LargeTable.apply(self, group: Group) -> Group {
  claim never panics
  claim every k in 0..16 { result[k] & 0xff == @value(group[k]) }

  entries = @entries[..large_size + 3]
  var found: Group = [0; 16]
  for k in 0..16 { found[k] = entries.load_le32(group[k] & 0xffff) }
  found
}

// A table with a row for each value of a pixel, which has the byte that it's dithered to at each
// threshold. A palette's entries each serve four thresholds, so no table has more than 4 KB.
pub type DitherTable { entries: List<u8>, row_bits: RowBits } where entries.size == dither_size + 3

type RowBits = Int where it is 4 | 6

const dither_size = 1 << 12

pub spec fn DitherTable.value(self, bytes: u32, threshold: Threshold) -> u32 {
  @entries[
    (if @row_bits == 6 {
      64 * (bytes & 0xff) + threshold
    } else {
      16 * (bytes & 0xff) + threshold / 4
    }) % dither_size
  ]
}

pub fn DitherTable.new(take entries: List<u8>, row_bits: RowBits) -> DitherTable {
  require entries.size <= dither_size
  claim every bytes: u32, threshold: Threshold {
    at = if row_bits == 6 {
      64 * (bytes & 0xff) + threshold
    } else {
      16 * (bytes & 0xff) + threshold / 4
    }

    if at < (old entries).size { result.value(bytes, threshold) == (old entries)[at] }
  }

  entries.grow_to(dither_size + 3, 0)
  DitherTable { entries, row_bits }
}

pub simd fn DitherTable.run(self, from: [u8], edit to: [u8], pass: Pass) {
  proved require pass.source(1).fits(from.size), pass.target(1).fits(to.size)
  claim never panics
  claim pass.target(1).has_changes(old to, to)

  simd512.enable()
  simd.enable_gathers()
  map_dithered<1, 1>(from, edit to, pass, (group, thresholds) => @apply(group, thresholds))
}

inline fn DitherTable.apply(self, group: Group, thresholds: Group) -> Group {
  claim never panics
  claim every k in 0..16 {
    thresholds[k] >= 64 or result[k] & 0xff == @value(group[k], thresholds[k])
  }

  entries = @entries[..dither_size + 3]
  var found: Group = [0; 16]
  for k in 0..16 {
    at = (group[k] <<% @row_bits) | (thresholds[k] >> (6 - @row_bits))
    found[k] = entries.load_le32(at & (dither_size - 1))
  }

  found
}

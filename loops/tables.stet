// Lookup tables, for sources that have few enough values to list.

import ./packing { Packing, pack, unpack }

// What each of a source's values becomes.
pub type PixelTable { entries: List<u32> }

pub fn PixelTable.new(take entries: List<u32>) -> PixelTable { PixelTable { entries } }

pub fn PixelTable.apply(self, edit values: [u32]) {
  for edit value in values { value = @entries[value] }
}

// What each byte of a source becomes, already packed for the target. One lookup converts up to
// eight pixels. Each entry has `size` bytes, and is padded to `slot` so that it's moved as one word
// or one vector.
pub type ByteTable { pub readonly size: EntrySize, slot: EntrySize, entries: List<u8> }

type EntrySize = Int where 1 <= it <= large_slot

const small_slot = 4
pub const large_slot = 32

pub fn ByteTable.new(pixels: PixelTable, from: Packing, to: Packing) -> ByteTable {
  require from.depth <= 8, from.depth <= to.depth

  size = to.depth / from.depth
  slot = if size <= small_slot { small_slot } else { large_slot }
  var entries = List.filled(256 * slot, u8(0))
  for byte in 0..256 {
    var values = [u32(0); 8]
    unpack([u8(byte)], from, edit values)
    pixels.apply(edit values)
    pack(values, to, edit entries[byte * slot..byte * slot + size])
  }

  ByteTable { size, slot, entries }
}

// Writes the entry for each byte, one after another. `to` needs a large slot of room to spare.
pub simd fn ByteTable.expand(self, from: [u8], edit to: [u8]) {
  if @slot == large_slot { return expand_by<large_slot>(@entries, @size, from, edit to) }

  // With a constant size, these loops need no checks.
  match @size {
    1 => expand_by<small_slot>(@entries, 1, from, edit to)
    2 => expand_by<small_slot>(@entries, 2, from, edit to)
    3 => expand_by<small_slot>(@entries, 3, from, edit to)
    else => expand_by<small_slot>(@entries, 4, from, edit to)
  }
}

// Each entry's padding is overwritten by the next entry.
inline fn expand_by<slot>(entries: [u8], size: EntrySize, from: [u8], edit to: [u8]) {
  require entries.size == 256 * slot, from.size * size + slot <= to.size

  for i, byte in from {
    at = Int(byte) * slot
    to[i * size..i * size + slot].copy_from(entries[at..at + slot])
  }
}

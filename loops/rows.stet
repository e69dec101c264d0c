// Converts rows of pixels, by an inner loop that is chosen once for a pair of formats.

import ../pixels/channel { Channel }
import ../pixels/color { Palette }
import ../pixels/format { Depth, Format, Gray, Rgb, colors_of, convert }
import ./bits {
  BitOffset, blend, copy_bits, mask_of_run, bits_between, is_same_except, is_same_outside,
}
import ./luma { Luma }
import ./packing { Packing, pack, packing_of, unpack }
import ./search { Search, search_channels }
import ./shifts { Shifts, group_size }
import ./tables { ByteTable, PixelTable, large_slot }

// The first two work on bytes as they're stored. The last unpacks the pixels and packs them again.
type Loop = slices | byte_table(ByteTable) | by_value(Mapping)
type Mapping = pixel_table(PixelTable) | shifts(Shifts) | luma(Luma) | search(Shifts, Search)

pub type Converter { pub readonly from: Packing, pub readonly to: Packing, inner: Loop }

pub fn Converter.new(from: Format, to: Format) -> Converter {
  Converter { from: packing_of(from), to: packing_of(to), inner: choose_loop(from, to) }
}

// The kinds of inner loop, for callers who want to know which one a plan chose.
pub type Method = slices | byte_table | pixel_table | shifts | luma | palette_search

pub fn Converter.method(self) -> Method {
  match @inner {
    :slices => :slices
    :byte_table(_) => :byte_table
    :by_value(:pixel_table(_)) => :pixel_table
    :by_value(:shifts(_)) => :shifts
    :by_value(:luma(_)) => :luma
    :by_value(:search(_, _)) => :palette_search
  }
}

fn choose_loop(from: Format, to: Format) -> Loop {
  if from == to {
    :slices
  } else if from.depth <= 8 and from.depth <= to.depth {
    :byte_table(ByteTable(table_of(from, to), packing_of(from), packing_of(to)))
  } else {
    :by_value(choose_mapping(from, to))
  }
}

fn choose_mapping(from: Format, to: Format) -> Mapping {
  match (colors_of(from), colors_of(to)) {
    (:rgb(source), :rgb(target)) => :shifts(rgb_to_rgb(source, target))
    (:gray(source), :rgb(target)) => :shifts(gray_to_rgb(source, target))
    (:gray(source), :gray(target)) => :shifts(gray_to_gray(source, target))
    (:rgb(source), :gray(target)) => :luma(Luma(source, target))
    (:rgb(source), :indexed(palette)) if from.depth > 8 =>
      palette_mapping(from.depth, rgb_to_rgb(source, search_channels), source.alpha, palette)
    (:gray(source), :indexed(palette)) if from.depth > 8 =>
      palette_mapping(from.depth, gray_to_rgb(source, search_channels), source.alpha, palette)
    (:indexed(_), _) | (_, :indexed(_)) => :pixel_table(table_of(from, to))
  }
}

// A source of 16 bits has few enough values to search for them all now.
fn palette_mapping(depth: Depth, take shifts: Shifts, alpha: Channel, palette: Palette) -> Mapping {
  search = Mapping.search(shifts, Search(palette, is_opaque: alpha.width == 0))
  if depth > 16 { return search }
  var entries = List.filled_by(1 << 16, value => u32(value))
  search.apply(edit entries, 1 << 16)
  :pixel_table(PixelTable(entries))
}

fn table_of(from: Format, to: Format) -> PixelTable {
  PixelTable(List.filled_by(1 << from.depth, value => convert(u32(value), from, to)))
}

fn rgb_to_rgb(from: Rgb, to: Rgb) -> Shifts {
  Shifts([(from.red, to.red), (from.green, to.green), (from.blue, to.blue)], from.alpha, to.alpha)
}

fn gray_to_rgb(from: Gray, to: Rgb) -> Shifts {
  Shifts(
    [(from.level, to.red), (from.level, to.green), (from.level, to.blue)],
    from.alpha,
    to.alpha,
  )
}

fn gray_to_gray(from: Gray, to: Gray) -> Shifts {
  Shifts([(from.level, to.level)], from.alpha, to.alpha)
}

// A row is converted in strips of this many pixels, which stay in the first-level cache.
const strip_size = 512

// The room on each side of a strip, for the pixels that share its first and last bytes.
const margin = 8

// The working memory for a strip. A copy makes one on the stack, and uses it for all of its rows.
pub type Scratch { values: [u32; values_size], bytes: [u8; bytes_size] }

const values_size = margin + strip_size + margin
const bytes_size = 4 * values_size + large_slot

pub fn Scratch.new() -> Scratch { Scratch { values: [0; values_size], bytes: [0; bytes_size] } }

// Some pixels of a row, by the position in bits of the first one.
pub data Run { buffer: [u8], start: Size, count: Size } where count > 0

// Converts a run, and writes it at the position `start`.
pub fn Converter.write_row(self, from: Run, edit to: [u8], start: Size, edit scratch: Scratch) {
  step = if @inner is :slices { from.count } else { strip_size }
  for done in 0..from.count by step {
    strip = Run {
      ..from,
      start: from.start + done * @from.depth,
      count: min(step, from.count - done),
    }

    @write_strip(strip, edit to, start + done * @to.depth, edit scratch)
  }
}

// This is the only function that is given the target's buffer to write to.
fn Converter.write_strip(self, from: Run, edit to: [u8], start: Size, edit scratch: Scratch) {
  claim is_same_outside(old to, to, start, start + from.count * @to.depth, @to.order)

  end = start + from.count * @to.depth
  (first, last) = (start / 8, (end - 1) / 8)

  // Reading a device's memory is slow, so it's only done where a byte is shared.
  shared = if start % 8 == 0 and end % 8 == 0 { none } else { (to[first], to[last]) }

  // The inner loops write whole bytes, so the neighbors that share one are put back afterward.
  @fill(from, edit to[first..last + 1], start % 8, edit scratch)
  if shared is some((first_byte, last_byte)) {
    to[first] = blend(to[first], first_byte, mask_of_run(start, end, first, @to.order))
    to[last] = blend(to[last], last_byte, mask_of_run(start, end, last, @to.order))
  }

  prove every i in 0..to.size {
    if i < first or i > last { to[i] == (old to)[i] }
  }

  prove every i in first + 1..last { bits_between(start, end, i, @to.order) == 0xff }
  prove is_same_except(to[first], (old to)[first], bits_between(start, end, first, @to.order))
  prove is_same_except(to[last], (old to)[last], bits_between(start, end, last, @to.order))
}

// Writes a strip's pixels to `to`, beginning at its bit `lead`, and anything in its other bits.
fn Converter.fill(self, from: Run, edit to: [u8], lead: BitOffset, edit scratch: Scratch) {
  bytes = from.buffer[from.start / 8..(from.start + from.count * @from.depth + 7) / 8]
  skipped = pixels_before(from.start % 8, @from.depth)
  match @inner {
    :slices => copy_bits(bytes, from.start % 8, edit to, lead, @to.order)
    :byte_table(lookup) => {
      lookup.expand(bytes, edit scratch.bytes)
      copy_bits(scratch.bytes, skipped * @to.depth, edit to, lead, @to.order)
    }
    :by_value(mapping) => {
      // The strip's first pixel goes at `margin`, whatever its place in a byte is on each side.
      unpack(bytes, @from, edit scratch.values[margin - skipped..])
      mapping.apply(edit scratch.values[margin..], from.count)
      pack(scratch.values[margin - pixels_before(lead, @to.depth)..], @to, edit to)
    }
  }
}

// This is offset / depth, without the division. The offset is 0 unless the depth is 1, 2 or 4.
fn pixels_before(offset: BitOffset, depth: Depth) -> BitOffset { offset >> min(depth / 2, 3) }

// Converts the first `count` values. The vector loops go on to the end of their last group.
fn Mapping.apply(self, edit values: [u32], count: Size) {
  match self {
    :pixel_table(lookup) => lookup.apply(edit values[..count])
    :shifts(shifts) => shifts.apply(edit values[..count.round_up(group_size)])
    :luma(luma) => luma.apply(edit values[..count.round_up(group_size)])
    :search(shifts, search) => {
      shifts.apply(edit values[..count.round_up(group_size)])
      search.apply(edit values[..count])
    }
  }
}

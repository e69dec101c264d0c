// Converts rows of pixels, by an inner loop that is chosen once for a pair of formats.

import ../pixels/format { Depth, Format, Order }
import ./bits { BitOffset, blend, copy_bits, first_bits }

type Loop = slices

pub type Converter { pub readonly from: Packing, pub readonly to: Packing, inner: Loop }

pub data Packing { depth: Depth, order: Order }

pub fn packing_of(format: Format) -> Packing {
  Packing { depth: format.depth, order: format.order }
}

// Returns none if there's no fast loop for these formats.
pub fn converter_for(from: Format, to: Format) -> Converter? {
  if from != to { return none }
  Converter { from: packing_of(from), to: packing_of(to), inner: :slices }
}

// Converts `count` pixels. `from_bit` and `to_bit` are the positions of the first one.
pub fn Converter.write_row(
  self,
  from: [u8],
  from_bit: Size,
  edit to: [u8],
  to_bit: Size,
  count: Size,
) {
  require count > 0

  end = to_bit + count * @to.depth
  (first, last) = (to_bit / 8, (end - 1) / 8)

  // The inner loops write whole bytes, so the neighbors that share one are put back afterward.
  (first_byte, last_byte) = (to[first], to[last])
  @fill(from, from_bit, edit to[first..last + 1], to_bit % 8)
  to[first] = blend(first_byte, to[first], first_bits(to_bit % 8, @to.order))
  to[last] = blend(to[last], last_byte, first_bits(end - 8 * last, @to.order))
}

fn Converter.fill(self, from: [u8], from_bit: Size, edit to: [u8], lead: BitOffset) {
  match @inner {
    :slices => copy_bits(from, from_bit, edit to, lead, @to.order)
  }
}

// Why every tile is inside both pictures, and fits its scratch buffer.

part of tiles

// The bits of the target that a tile's pixels go to.
spec fn target_of(pipeline: Pipeline, tile: Pass) -> Block {
  if pipeline.turn.is_sideways {
    tile.to.bits(tile.height * pipeline.to, tile.width)
  } else {
    tile.to.bits(tile.width * pipeline.to, tile.height)
  }
}

spec fn source_of(pipeline: Pipeline, tile: Pass) -> Block {
  tile.from.bits(tile.width * pipeline.from, tile.height)
}

// Whether a tile has some pixels, and is inside a source and a target of these sizes.
spec fn is_inside(pipeline: Pipeline, tile: Pass, from_room: Int, to_room: Int) -> Bool {
  source_of(pipeline, tile).fits(8 * from_room)
    and target_of(pipeline, tile).fits(8 * to_room)
    and tile.width * pipeline.from <= 8 * ((1 << 31) - 1)
    and (pipeline.from < 8 or tile.from.lead == 0)
    and (pipeline.to < 8 or tile.to.lead == 0)
}

spec fn writes_only(pipeline: Pipeline, tile: Pass, before: [u8], after: [u8]) -> Bool {
  opaque
  every order: Order {
    if pipeline.writes(order) {
      target_of(pipeline, tile).has_bit_changes(before, after, order)
    }
  }
}

// Whether a tile fits a scratch buffer of this size.
spec fn has_room(pipeline: Pipeline, width: Int, height: Int, room: Int) -> Bool {
  bytes =
    max(width * pipeline.pixel_size, if pipeline.from < 8 { width + neighbors } else { 0 }) * height
  (bytes + 2 * margin) * (if pipeline.stages.size > 2 { 2 } else { 1 }) <= room
}

// Whether some rows of bits are in a buffer, and clear of its margins.
spec fn is_in_buffer(rows: Rows, bits: Int, height: Int, room: Int) -> Bool {
  rows.start >= margin and rows.step >= 0 and rows.touched(bits, height).fits(room - margin)
}

// Whether some rows start `bits` further along than others, and `down` rows further down.
spec fn is_moved(rows: Rows, first: Rows, bits: Int, down: Int) -> Bool {
  rows.step == first.step
    and 8 * rows.start + rows.lead == 8 * (first.start + down * first.step) + first.lead + bits
}

proof fn pixel_is_inside(
  pipeline: Pipeline,
  whole: Pass,
  x: Int,
  y: Int,
  to_x: Int,
  to_y: Int,
  from_room: Int,
  to_room: Int,
) {
  spec (source, target) = (source_of(pipeline, whole), target_of(pipeline, whole))

  require is_inside(pipeline, whole, from_room, to_room)
  require 0 <= x < whole.width,
    0 <= y < whole.height,
    0 <= to_x * pipeline.to < target.size,
    0 <= to_y < target.rows

  claim 0 <= whole.from.start + y * whole.from.step
    and whole.from.start + y * whole.from.step + (whole.from.lead + x * pipeline.from) / 8
      < from_room
  claim 0 <= whole.to.start + to_y * whole.to.step
    and whole.to.start + to_y * whole.to.step + (whole.to.lead + to_x * pipeline.to) / 8 < to_room

  source.in_row(8 * from_room, y, source.row(y), source.size)
  target.in_row(8 * to_room, to_y, target.row(to_y), target.size)
}

proof fn tile_is_inside(
  pipeline: Pipeline,
  whole: Pass,
  tile: Pass,
  x: Int,
  y: Int,
  to_x: Int,
  to_y: Int,
  from_room: Int,
  to_room: Int,
) {
  spec target = target_of(pipeline, whole)
  spec part = target_of(pipeline, tile)

  require is_inside(pipeline, whole, from_room, to_room), tile.width > 0, tile.height > 0
  require is_moved(tile.from, whole.from, x * pipeline.from, y)
  require is_moved(tile.to, whole.to, to_x * pipeline.to, to_y)
  require 0 <= x <= whole.width - tile.width, 0 <= y <= whole.height - tile.height
  require if pipeline.turn.is_sideways {
    to_x == y and to_y == x
  } else {
    0 <= to_x <= whole.width - tile.width and to_y == y
  }

  claim is_inside(pipeline, tile, from_room, to_room) and target.contains(part)

  source_of(pipeline, whole).has_part(8 * from_room, y, source_of(pipeline, tile))
  target.has_part(8 * to_room, to_y, part)
}

proof fn tile_has_room(
  pipeline: Pipeline,
  width: Length,
  height: Length,
  columns: Length,
  rows: Int,
) {
  require width <= columns, height <= rows, rows * row_size(pipeline, columns) <= buffer_size
  claim has_room(pipeline, width, height, max_scratch)
}

proof fn tile_written(
  pipeline: Pipeline,
  whole: Pass,
  tile: Pass,
  first: [u8],
  before: [u8],
  after: [u8],
) {
  require writes_only(pipeline, whole, first, before), writes_only(pipeline, tile, before, after)
  require target_of(pipeline, whole).contains(target_of(pipeline, tile))
  claim writes_only(pipeline, whole, first, after)

  prove every order: Order {
    if pipeline.writes(order) {
      target_of(pipeline, whole).has_bit_changes(first, after, order)
    }
  } by {
    target_of(pipeline, whole).wrote_bits(first, before, after, target_of(pipeline, tile), order)
  }
}

// The rows of an area, from the top down or from the bottom up, have the area's bits.
proof fn rows_have_area(surface: Surface, area: Rect, rows: Rows, is_bottom_up: Bool, room: Int) {
  spec block = rows.bits(area.width * surface.format.depth, area.height)

  require surface.holds(area, room), rows == rows_of(surface, area, is_bottom_up)

  claim block.fits(8 * room) and surface.bits_of(area).contains(block)

  prove every y in 0..area.height { surface.bits_of(area).has(block.row(y), block.size) } by {
    surface.bits_of(area).in_row(
      8 * room,
      if is_bottom_up { area.height - 1 - y } else { y },
      block.row(y),
      block.size,
    )
  }
}

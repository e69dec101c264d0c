// A plan for copying from one surface to another, which is made once and used for many copies.

import ./geometry { Clipped, Extent, Rect, Request, Turn, clip, fits }
import ./stages/block { is_same_bit }
import ./stages/conversion { Method, convert_rightly }
import ./stages/pattern { Anchor, Spot }
import ./stages/pipeline { Pipeline }
import ./stages/tiles { copy_area, sideways_columns }
import ./surface { Surface, bytes_for }

pub type Plan {
  pub readonly source: Surface,
  pub readonly target: Surface,
  pub readonly turn: Turn,
  pub readonly dithers: Bool,
  pub readonly anchor: Anchor,
  pipeline: Pipeline,
}
  claim @pipeline.from == @source.format.depth and @pipeline.to == @target.format.depth
  claim @pipeline.turn == @turn and @pipeline.writes(@target.format.order)
  claim convert_rightly(@pipeline.stages, @source.format, @target.format, @dithers)

// Each case has the number of bytes that the surface needs.
pub type ShortBuffer = source(Int) | target(Int)

ShortBuffer is Shown {
  fn text(self) -> Text {
    match self {
      :source(needed) => "the source's buffer is shorter than its surface's {needed} bytes"
      :target(needed) => "the target's buffer is shorter than its surface's {needed} bytes"
    }
  }
}

// Chooses the inner loop and builds its tables. That takes microseconds, or milliseconds if
// pixels of more than 8 bits have to be matched to a palette. With `dither`, what the target can't
// show is mixed from what it can, in a pattern that is fixed to the screen. With
// `anchor: :picture` it's fixed to the source, which then has the same pixels wherever it's put.
pub fn Plan.new(
  take source: Surface,
  take target: Surface,
  turn: Turn = :upright,
  dither: Bool = false,
  anchor: Anchor = :screen,
) -> Plan {
  pipeline = Pipeline(source.format, target.format, turn, dither)
  Plan { source, target, turn, dithers: dither, anchor, pipeline }
}

// The inner loop that converts each row.
pub fn Plan.method(self) -> Method { @pipeline.method }

// Turns an area of the source, and copies it so that its new top left corner is at (x, y) in the
// target. What's outside either surface is left out. Returns the part of the target that was
// written, if there is any.
//
// If the target is only a piece of the screen, `screen_x` and `screen_y` say where its top left
// corner lies there. That places a pattern that is fixed to the screen, and moves no pixel.
pub fn Plan.blit(
  self,
  from: [u8],
  edit to: [u8],
  area: Rect,
  x: Int,
  y: Int,
  screen_x: Int = 0,
  screen_y: Int = 0,
) -> Rect? fails ShortBuffer {
  claim fails == (from.size < @source.min_bytes() or to.size < @target.min_bytes())
  claim if fails { to == old to }
  claim if succeeds {
    @reports(Request { area, frame: area, turn: @turn, x, y }, result)
  }

  claim if succeeds { @target.differs_only_in(result, old to, to) }
  claim never panics
  claim never allocates

  @check_buffers(from, to)
  kept = try clip(area, @source.extent(), @turn, x, y, @target.extent())
  proof @source.holds_any_area(kept.from, from.size)
  copy_area(@pipeline, @source, @target, kept, @anchor, Spot(screen_x, screen_y), from, edit to)
  kept.to
}

// Copies the whole source, turned, to the target's top left corner. With `changed`, it copies only
// that area of the source, to where it belongs in the whole.
pub fn Plan.update(self, from: [u8], edit to: [u8], changed: Rect? = none) -> Rect?
    fails ShortBuffer {
  claim fails == (from.size < @source.min_bytes() or to.size < @target.min_bytes())
  claim if fails { to == old to }
  claim if succeeds { @reports(@update_of(changed), result) }
  claim if succeeds { @target.differs_only_in(result, old to, to) }
  claim never panics
  claim never allocates

  area = (changed else @source.bounds()).within(@source.extent())
  place = @turn.apply(area, @source.width, @source.height)
  @blit(from, edit to, area, place.x, place.y)
}

// Does what `update` does, on several cores if the area is large. Unlike `update`, it may start
// threads and use the heap for them.
pub fn Plan.update_in_parallel(self, from: [u8], edit to: [u8], changed: Rect? = none) -> Rect?
    fails ShortBuffer {
  claim fails == (from.size < @source.min_bytes() or to.size < @target.min_bytes())
  claim if fails { to == old to }
  claim if succeeds { @reports(@update_of(changed), result) }
  claim if succeeds { @target.differs_only_in(result, old to, to) }
  claim never panics

  @check_buffers(from, to)
  area = (changed else @source.bounds()).within(@source.extent())
  place = @turn.apply(area, @source.width, @source.height)
  whole = try clip(area, @source.extent(), @turn, place.x, place.y, @target.extent())
  bits = @source.format.depth + @target.format.depth
  if whole.to.width * whole.to.height < 8 * parallel_bytes / bits {
    return @blit(from, edit to, area, place.x, place.y)
  }

  @copy_in_bands(from, edit to, whole)
  whole.to
}

// An update turns the whole source, whatever part of it has changed.
spec fn Plan.update_of(self, changed: Rect?) -> Request {
  whole = Rect { width: @source.width, height: @source.height }
  Request { area: changed else whole, frame: whole, turn: @turn, x: 0, y: 0 }
}

spec fn Plan.reports(self, request: Request, written: Rect?) -> Bool {
  request.fills(written, @source.extent(), @target.extent())
}

// Every row starts at a whole byte, so bands of the target's rows share none.
fn Plan.copy_in_bands(self, from: [u8], edit to: [u8], whole: Clipped) {
  spec order = @target.format.order

  proved require from.size >= @source.min_bytes(),
    to.size >= @target.min_bytes(),
    @is_clipped(whole)
  claim never panics
  claim @target.bits_of(whole.to).has_bit_changes(old to, to, order)

  (top, height, stride) = (whole.to.y, whole.to.height, @target.stride)
  spec block = @target.bits_of(Rect { ..whole.to, y: 0 })
  proof @target.rows_hold_area(whole.to, to.size)
  edit rows = to[top * stride..min((top + height) * stride, to.size)]
  spec first = rows
  rows.parallel_chunks(band_rows * stride, (start, edit band) => {
    invariant rows.size == first.size
      and every at in 0..8 * first.size { is_same_bit(first, rows, at, order) or block.has(at, 1) }

    proof @target.band_holds_area(whole.to, first.size, start, band_rows)
    @copy_band(from, edit band, whole, start)
  })

  proof @target.bits_of(whole.to).wrote_slice(old to, to, top * stride, first.size, order)
}

// The band's buffer begins `start` bytes after the copy's first row.
fn Plan.copy_band(self, from: [u8], edit band: [u8], whole: Clipped, start: Size) {
  spec order = @target.format.order
  spec block = @target.bits_of(Rect { ..whole.to, y: 0 })

  // A parallel loop's closure can't meet a `proved require` from what its caller knows, so these
  // are plain ones. `copy_in_bands` is still proved never to break them.
  require @target.stride > 0, start % @target.stride == 0, start / @target.stride < whole.to.height
  require from.size >= @source.min_bytes(), @is_clipped(whole)
  require band.size
    >= (min(band_rows, whole.to.height - start / @target.stride) - 1) * @target.stride
      + bytes_for(whole.to.x + whole.to.width, @target.format.depth)
  claim never panics
  claim every at in 0..8 * band.size {
    is_same_bit(old band, band, at, order) or block.has(8 * start + at, 1)
  }

  down = start / @target.stride
  extent = Extent { width: @target.width, height: min(band_rows, whole.to.height - down) }
  kept = clip(whole.from, @source.extent(), @turn, whole.to.x, -down, extent)
    else panic("a band is inside the area")
  prove kept.to == Rect { ..whole.to, y: 0, height: extent.height }
  proof @source.holds_any_area(kept.from, from.size)
  copy_area(@pipeline, @source, @target, kept, @anchor, Spot(0, whole.to.y + down), from, edit band)
  proof block.wrote_band(start, down, @target.bits_of(kept.to), old band, band, order)
}

fn Plan.is_clipped(self, kept: Clipped) -> Bool {
  claim result
    == (fits(kept.from, @source.extent())
      and fits(kept.to, @target.extent())
      and kept.has_turned_size(@turn))

  (width, height) = if @turn.is_sideways {
    (kept.to.height, kept.to.width)
  } else {
    (kept.to.width, kept.to.height)
  }

  kept.from.width == width
    and kept.from.height == height
    and is_on(kept.from, @source)
    and is_on(kept.to, @target)
}

fn is_on(area: Rect, surface: Surface) -> Bool {
  area.x >= 0
    and area.y >= 0
    and 0 < area.width <= surface.width - area.x
    and 0 < area.height <= surface.height - area.y
}

// A copy that reads and writes less than this is quicker in one core's cache.
const parallel_bytes = 1 << 20

// Each core takes this many of the target's rows at a time, so that no sideways tile is cut.
const band_rows = sideways_columns

inline fn Plan.check_buffers(self, from: [u8], to: [u8]) fails ShortBuffer {
  if from.size < @source.min_bytes() { fail ShortBuffer.source(@source.min_bytes()) }
  if to.size < @target.min_bytes() { fail ShortBuffer.target(@target.min_bytes()) }
}

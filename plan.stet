// A plan for copying from one surface to another, which is made once and used for many copies.

import ./geometry { Extent, Rect, Turn, clip }
import ./stages/conversion { Method }
import ./stages/pipeline { Pipeline }
import ./stages/tiles { copy_area }
import ./surface { Surface }

pub type Plan {
  pub readonly source: Surface,
  pub readonly target: Surface,
  pub readonly turn: Turn,
  pipeline: Pipeline,
}

// Each case has the number of bytes that the surface needs.
pub type ShortBuffer = source(Int) | target(Int)

ShortBuffer is Shown {
  fn text(self) -> Text {
    match self {
      :source(needed) => "the source's buffer is shorter than its surface's {needed} bytes"
      :target(needed) => "the target's buffer is shorter than its surface's {needed} bytes"
    }
  }
}

// Chooses the inner loop and builds its tables. That takes microseconds, or milliseconds if
// pixels of more than 8 bits have to be matched to a palette.
pub fn Plan.new(take source: Surface, take target: Surface, turn: Turn = :upright) -> Plan {
  pipeline = Pipeline(source.format, target.format, turn)
  Plan { source, target, turn, pipeline }
}

// The inner loop that converts each row.
pub fn Plan.method(self) -> Method { @pipeline.method }

// Turns an area of the source, and copies it so that its new top left corner is at (x, y) in the
// target. What's outside either surface is left out. Returns the part of the target that was
// written, if there is any.
pub fn Plan.blit(self, from: [u8], edit to: [u8], area: Rect, x: Int, y: Int) -> Rect?
    fails ShortBuffer {
  claim fails == (from.size < @source.min_bytes() or to.size < @target.min_bytes())
  claim if fails { to == old to }
  claim never allocates

  @check_buffers(from, to)
  kept = try clip(area, @source.extent(), @turn, x, y, @target.extent())
  copy_area(@pipeline, @source, @target, kept, from, edit to)
  kept.to
}

// Copies the whole source, turned, to the target's top left corner. With `changed`, it copies only
// that area of the source, to where it belongs in the whole.
pub fn Plan.update(self, from: [u8], edit to: [u8], changed: Rect? = none) -> Rect?
    fails ShortBuffer {
  claim fails == (from.size < @source.min_bytes() or to.size < @target.min_bytes())
  claim if fails { to == old to }
  claim never allocates

  area = (changed else @source.bounds()).within(@source.extent())
  place = @turn.apply(area, @source.width, @source.height)
  @blit(from, edit to, area, place.x, place.y)
}

// Does what `update` does, on several cores if the area is large. Unlike `update`, it may start
// threads and use the heap for them.
pub fn Plan.update_in_parallel(self, from: [u8], edit to: [u8], changed: Rect? = none) -> Rect?
    fails ShortBuffer {
  claim fails == (from.size < @source.min_bytes() or to.size < @target.min_bytes())
  claim if fails { to == old to }

  @check_buffers(from, to)
  area = (changed else @source.bounds()).within(@source.extent())
  place = @turn.apply(area, @source.width, @source.height)
  whole = (try clip(area, @source.extent(), @turn, place.x, place.y, @target.extent())).to
  bits = @source.format.depth + @target.format.depth
  if whole.width * whole.height < 8 * parallel_bytes / bits {
    return @blit(from, edit to, area, place.x, place.y)
  }

  // Every row starts at a whole byte, so bands of the target's rows share none.
  stride = @target.stride
  edit rows = to[whole.y * stride..min((whole.y + whole.height) * stride, to.size)]
  rows.parallel_chunks(band_rows * stride, (start, edit band) => {
    top = whole.y + start / stride
    extent = Extent { width: @target.width, height: min(band_rows, whole.y + whole.height - top) }
    kept = clip(area, @source.extent(), @turn, place.x, place.y - top, extent)
      else panic("a band is inside the area")
    copy_area(@pipeline, @source, @target, kept, from, edit band)
  })

  whole
}

// A copy that reads and writes less than this is quicker in one core's cache.
const parallel_bytes = 1 << 20

// This is the height of a sideways tile in the target.
const band_rows = 64

inline fn Plan.check_buffers(self, from: [u8], to: [u8]) fails ShortBuffer {
  if from.size < @source.min_bytes() { fail ShortBuffer.source(@source.min_bytes()) }
  if to.size < @target.min_bytes() { fail ShortBuffer.target(@target.min_bytes()) }
}

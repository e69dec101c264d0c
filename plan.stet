// A plan for copying from one surface to another, which is made once and used for many copies.

import ./geometry { Rect, Turn, clip }
import ./stages/conversion { Method }
import ./stages/pipeline { Pipeline }
import ./stages/tiles { copy_area }
import ./surface { Surface }

pub type Plan {
  pub readonly source: Surface,
  pub readonly target: Surface,
  pub readonly turn: Turn,
  pipeline: Pipeline,
}

// Each case has the number of bytes that the surface needs.
pub type ShortBuffer = source(Int) | target(Int)

ShortBuffer is Shown {
  fn text(self) -> Text {
    match self {
      :source(needed) => "the source's buffer is shorter than its surface's {needed} bytes"
      :target(needed) => "the target's buffer is shorter than its surface's {needed} bytes"
    }
  }
}

// Chooses the inner loop and builds its tables. That takes microseconds, or some milliseconds if
// pixels of more than 8 bits have to be matched to a palette.
pub fn Plan.new(take source: Surface, take target: Surface, turn: Turn = :upright) -> Plan {
  pipeline = Pipeline(source.format, target.format, turn)
  Plan { source, target, turn, pipeline }
}

// The inner loop that converts each row.
pub fn Plan.method(self) -> Method { @pipeline.method }

// Turns an area of the source, and copies it so that its new top left corner is at (x, y) in the
// target. What's outside either surface is left out. Returns the part of the target that was
// written, if there is any.
pub fn Plan.blit(self, from: [u8], edit to: [u8], area: Rect, x: Int, y: Int) -> Rect?
    fails ShortBuffer {
  claim fails == (from.size < @source.min_bytes() or to.size < @target.min_bytes())
  claim if fails { to == old to }
  claim never allocates

  if from.size < @source.min_bytes() { fail ShortBuffer.source(@source.min_bytes()) }
  if to.size < @target.min_bytes() { fail ShortBuffer.target(@target.min_bytes()) }
  kept = try clip(area, @source.extent(), @turn, x, y, @target.extent())
  copy_area(@pipeline, @source, @target, kept, from, edit to)
  kept.to
}

// Copies the whole source, turned, to the target's top left corner. With `changed`, it copies only
// that area of the source, to where it belongs in the whole.
pub fn Plan.update(self, from: [u8], edit to: [u8], changed: Rect? = none) -> Rect?
    fails ShortBuffer {
  claim fails == (from.size < @source.min_bytes() or to.size < @target.min_bytes())
  claim if fails { to == old to }
  claim never allocates

  area = (changed else @source.bounds()).within(@source.extent())
  place = @turn.apply(area, @source.width, @source.height)
  @blit(from, edit to, area, place.x, place.y)
}

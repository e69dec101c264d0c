// A plan for copying from one surface to another, which is made once and used for many copies.

import ./geometry { Clipped, Rect, Turn, clip }
import ./loops/rows { Converter, converter_for }
import ./loops/walk { Walk }
import ./pixels/format { convert }
import ./surface { Surface }

pub type Plan {
  pub readonly source: Surface,
  pub readonly target: Surface,
  pub readonly turn: Turn,
  converter: Converter?,
}

// Each case has the number of bytes that the surface needs.
pub type ShortBuffer = source(Int) | target(Int)

ShortBuffer is Shown {
  fn text(self) -> Text {
    match self {
      :source(needed) => "the source's buffer is shorter than its surface's {needed} bytes"
      :target(needed) => "the target's buffer is shorter than its surface's {needed} bytes"
    }
  }
}

pub fn Plan.new(take source: Surface, take target: Surface, turn: Turn = :upright) -> Plan {
  converter = converter_for(source.format, target.format)
  Plan { source, target, turn, converter }
}

// Turns an area of the source, and copies it so that its new top left corner is at (x, y) in the
// target. What's outside either surface is left out. Returns the part of the target that was
// written, if there is any.
pub fn Plan.blit(self, from: [u8], edit to: [u8], area: Rect, x: Int, y: Int) -> Rect?
    fails ShortBuffer {
  claim fails == (from.size < @source.min_bytes() or to.size < @target.min_bytes())
  claim if fails { to == old to }

  if from.size < @source.min_bytes() { fail ShortBuffer.source(@source.min_bytes()) }
  if to.size < @target.min_bytes() { fail ShortBuffer.target(@target.min_bytes()) }
  kept = try clip(area, @source.extent(), @turn, x, y, @target.extent())
  if @converter is some(converter) {
    Walk(@source, @target, kept, @turn).run(converter, from, edit to)
  } else {
    @copy_pixels(from, edit to, kept)
  }

  kept.to
}

// Copies the whole source, turned, to the target's top left corner. With `changed`, it copies only
// that area of the source, to where it belongs in the whole.
pub fn Plan.update(self, from: [u8], edit to: [u8], changed: Rect? = none) -> Rect?
    fails ShortBuffer {
  area = (changed else @source.bounds()).within(@source.extent())
  place = @turn.apply(area, @source.width, @source.height)
  @blit(from, edit to, area, place.x, place.y)
}

fn Plan.copy_pixels(self, from: [u8], edit to: [u8], kept: Clipped) {
  is_same_format = @source.format == @target.format
  for y in 0..kept.from.height {
    for x in 0..kept.from.width {
      value = @source.get(from, kept.from.x + x, kept.from.y + y)
      converted = if is_same_format {
        value
      } else {
        convert(value, @source.format, @target.format)
      }

      place = @turn.apply(Rect { x, y, width: 1, height: 1 }, kept.from.width, kept.from.height)
      @target.set(edit to, kept.to.x + place.x, kept.to.y + place.y, converted)
    }
  }
}

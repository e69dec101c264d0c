# Notes

## Open questions about the spec
- **How is a color widened and narrowed?** The spec only asks that the round trip be exact. A channel
  is widened by repeating its bits, so that full stays full, and narrowed by dropping its low bits.
  There's no rounding and no dithering.
- **Is it still the "original value" if a palette lists a color twice?** After a trip through a
  format with channels, the color is the same, but the index is the first one that has it.
- **What if a rectangle sticks out of a surface?** It's clipped, and the copy reports what it wrote.

## Rules that must always hold
1. Whichever fast path a copy takes, I get the same bytes as if it had gone pixel by pixel.
2. If I widen a color and narrow it again, I get my original value back.
3. Nothing outside the target rectangle changes, even a pixel that shares a byte with one inside it.
4. A sideways copy makes no temporary picture, and doesn't miss the cache for every pixel.
5. A rectangle that sticks out loses only the part that sticks out, and the rest doesn't move.
6. A description or a buffer that can't be right is refused before anything is written.

# Notes

## Open questions about the spec
- **How is a color widened and narrowed?** The spec only asks that the round trip be exact. A channel
  is widened by repeating its bits, so that full stays full, and narrowed by dropping its low bits.
  There's no rounding and no dithering.
- **Is it still the "original value" if a palette lists a color twice?** After a trip through a
  format with channels, the color is the same, but the index is the first one that has it.
- **What if a rectangle sticks out of a surface?** It's clipped, and the copy reports what it wrote.
- **May `update` use several cores?** That would copy frames over twice as fast, but threads need the
  heap, and `update` and `blit` promise to use none. So a caller has to ask, by `update_in_parallel`.
- **May a sideways strip of 1 or 2 pixels miss the cache for each of them?** Each of its rows has a
  cache line of its own, so one miss a row can't be helped. It may take a second, since a short row
  is converted by reading a whole vector. Reading only the row is up to three times slower without
  AVX-512, so that's allowed.

## Rules that must always hold
1. Whichever fast path a copy takes, I get the same bytes as if it had gone pixel by pixel.
2. If I widen a color and narrow it again, I get my original value back.
3. Nothing outside the target rectangle changes, even a pixel that shares a byte with one inside it.
4. A sideways copy makes no temporary picture, and doesn't miss the cache for every pixel, unless
   it's a strip of 1 or 2 pixels.
5. A rectangle that sticks out loses only the part that sticks out, and the rest doesn't move.
6. A description or a buffer that can't be right is refused before anything is written.

## Other rules
- A mask's bits are next to each other, inside the pixel, and in no other mask. Any mask may be
  empty, but not all of them.
- A palette has from 1 to 2^depth colors.
- A width, height or stride is from 0 to 2^31 - 1. A picture that is stored from the bottom up has no
  negative stride, and is copied with `:flipped`.
- Every row starts at a whole byte. The last row needs no padding, and padding is never written.
- A copy's rectangle may be anywhere. One with a negative size is empty.
- An update puts the turned whole at the target's top left corner. So a smaller target shows that
  corner of the turned picture, even if the turn mirrors it.
- A buffer that is too short is refused even if the rectangle wouldn't have reached its end.
- A copy's two buffers are separate. To scroll a buffer onto itself, the caller passes a copy of it.

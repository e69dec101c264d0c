# Notes

## Rules that must always hold
1. **Same as plain.** Whichever fast path a copy takes, I get the same bytes as if it had gone pixel
   by pixel.
2. **Round trips.** If I widen a color and narrow it again, I get my original value back. That's so
   with dithering too, at every place on the screen.
3. **Rectangles.** Nothing outside the target rectangle changes, even a pixel that shares a byte with
   one inside it. A rectangle that sticks out loses only that part, and the rest doesn't move.
4. **Refusals.** A description or a buffer that can't be right is refused before anything is written.
   A short buffer is refused even if the rectangle wouldn't have reached its end.
5. **The pattern.** A dithered screen has no seams, with either anchor. I get the same pixels whether I
   copy it whole, in pieces in any order, clipped, on several cores, or through a small buffer whose
   place I give. With the pattern fixed to the picture, I also get them wherever I move it.
6. **Transparency.** Dithering never changes a pixel's alpha, and a clear pixel stays clear if the
   palette has a clear entry.
7. **Memory.** No copy makes a temporary picture, and `update` and `blit` use no heap at all. Threads
   need it, so I have to ask for several cores, by `update_in_parallel`.
8. **Cache misses.** A sideways copy doesn't miss the cache for every pixel. The exceptions are a strip
   of 1 or 2 pixels, and matching noise to a palette in the cases under "Cache misses" in README.md.
9. **Releases.** A program that uses the package can be released, with no step but `stet add`.

## Other rules
- A mask's bits are next to each other, inside the pixel, and in no other mask. Any mask may be
  empty, but not all of them.
- A palette has from 1 to 2^depth colors.
- A width, height or stride is from 0 to 2^31 - 1. A picture that is stored from the bottom up has no
  negative stride, and is copied with `:flipped`.
- Every row starts at a whole byte. The last row needs no padding.
- A copy's rectangle may be anywhere. One with a negative size is empty.
- After an update, a smaller target shows the top left corner of the turned picture, even if the turn
  mirrors it.
- A copy's two buffers are separate. To scroll a buffer onto itself, the caller passes a copy of it.
- If a palette lists a color twice, a trip through a format with channels gives the same color, but
  the first index that has it.
- A color's gray has 16 bits, so it isn't dithered if the target's gray has 16 bits or more.
- To tell whether a color is exactly a target gray, the gray is widened, and never the channel. So a
  color with a channel narrower than the gray, as from rgb565 to gray8, is dithered like any other.
- A plan that doesn't dither may be given an anchor, and ignores it.

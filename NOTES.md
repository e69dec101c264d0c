# Notes

## Open questions about the spec
- **May noise from rgb888 or abgr8888 take 1.1 cache misses a pixel, when it's matched to a palette?**
  The spec rules out a miss for every pixel. The 128 KB table costs 0.8, as it does for xrgb8888, and
  moving the channels first adds the rest. I left it, since a smaller table would need more lookups,
  and these copies have to stay as fast as they are.

## Rules that must always hold
1. Whichever fast path a copy takes, I get the same bytes as if it had gone pixel by pixel.
2. If I widen a color and narrow it again, I get my original value back. With dithering too, at
   every place on the screen.
3. Nothing outside the target rectangle changes, even a pixel that shares a byte with one inside it.
4. A sideways copy makes no temporary picture, and doesn't miss the cache for every pixel, unless
   it's a strip of 1 or 2 pixels. Matching noise to a palette may, in the cases that are listed below.
5. A rectangle that sticks out loses only the part that sticks out, and the rest doesn't move.
6. A description or a buffer that can't be right is refused before anything is written.
7. A dithered screen has no seams. I get the same pixels whether I copy it whole, in pieces in any
   order, clipped, on several cores, or through a small buffer whose place I give. That's so whether
   the pattern is fixed to the screen or to the picture.
8. `update` and `blit` use no heap, with dithering or without. Threads need it, so I have to ask for
   several cores, by `update_in_parallel`.
9. With the pattern fixed to the picture, moving the picture changes where its pixels are, and never
   what they are.
10. A program that uses the package can be released, with no step but `stet add`.
11. Dithering never changes a pixel's alpha.
12. A clear pixel stays clear if the palette has a clear entry. "Clear" is an alpha of 0 at 8 bits.

## Other rules
- A mask's bits are next to each other, inside the pixel, and in no other mask. Any mask may be
  empty, but not all of them.
- A palette has from 1 to 2^depth colors.
- A width, height or stride is from 0 to 2^31 - 1. A picture that is stored from the bottom up has no
  negative stride, and is copied with `:flipped`.
- Every row starts at a whole byte. The last row needs no padding, and padding is never written.
- A copy's rectangle may be anywhere. One with a negative size is empty.
- An update puts the turned whole at the target's top left corner. So a smaller target shows that
  corner of the turned picture, even if the turn mirrors it.
- A buffer that is too short is refused even if the rectangle wouldn't have reached its end.
- A copy's two buffers are separate. To scroll a buffer onto itself, the caller passes a copy of it.
- Unless a plan dithers, a narrowed channel isn't rounded.
- If a palette lists a color twice, a trip through a format with channels gives the same color, but
  the first index that has it.
- A sideways strip of 1 or 2 pixels has a cache line for each row, so one miss a row can't be helped.
  It may take a second, since a short row is converted by reading a whole vector.
- Matching noise of 24 or 32 bits to a palette, without dithering, takes up to about 0.9 first-level
  misses a pixel, upright or sideways. It may take more than 1 in these cases, and in no other that I
  know of:
  - The pixels have alpha, and more than 3 entries are neither clear nor opaque: 1 to 5.5.
  - The palette has a ramp of about 64 or more close colors: up to 1.7.
  - The pixels aren't laid out as xrgb8888 or argb8888: about 0.2 more, so 1.1 for most palettes.
  - The copy is a thin strip, whose own misses come on top.
- A palette of grays is none of those cases, and nor are pixels of 16 bits, which take under 0.7.
- Packed formats may fetch a cache line several times from beyond the second-level cache.
- Only `blit` can be told where the target is on the screen. An update takes it to be at (0, 0).
- A color's gray has 16 bits, so it isn't dithered if the target's gray has 16 bits or more.
- To tell whether a color is exactly a target gray, the gray is widened, and never the channel. So a
  color with a channel narrower than the gray, as from rgb565 to gray8, is dithered like any other.
- The picture is the whole turned source. A pattern that is fixed to it starts at its top left corner,
  even if that corner is clipped or isn't in the area. Where the target is on the screen makes no
  difference to it.
- A plan that doesn't dither may be told what the pattern is fixed to, and ignores it.

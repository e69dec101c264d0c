# Reviews

## 2027-01-07, at 9cb6204

### Bug: dithering to a palette changes which pixels are transparent
Colors are written as 0xAARRGGBB. Each source is 8 x 8 of one value, and is updated whole and upright
by a plan with `dither: true`. The target is 8 x 8, with 2-bit indexes unless it says otherwise.

| Source | Target's palette | Right answer | What it did |
|-|-|-|-|
| argb8888 of 0x00ffffff, a clear background | 0x00000000, 0xff000000, 0xffffffff | All 64 are entry 0, the clear one | 60 are entry 2, opaque white |
| The same | 8 bits: 0x00000000, then the 216 web colors | All 64 are entry 0 | 60 are opaque white |
| argb8888 of 0x00000000 | 0x00ff00ff, 0xff000000, 0xffffffff, 0xffff0000 | All 64 are entry 0 | 60 are entry 1, opaque black |
| xrgb8888 of 0x0000ff, opaque blue | The same | None is entry 0 | 20 are entry 0, and so are holes |
| xrgb8888 of 0xff00ff, opaque magenta | The same | None is entry 0 | 48 are entry 0 |

So a cursor or an icon on an overlay gets a nearly solid box around it, or gets holes, with no warning.
Without dithering, each of these has the right answer. A source with a palette is affected too: an
index whose color is 0x00ffffff gives what the first row does.

README.md says that alpha is as it is without dithering, and the dithering ticket (02389d9) says
"Alpha is never dithered". The wrong answers do follow that ticket's rule of sixteen picks, so the two
rules conflict here, and the owner should be told of any change to that one.

### Gaps for the owner to decide
- **Frames from a sheet still shimmer with `anchor: :picture`.** This is the open question in NOTES.md.
  Two 8 x 8 areas of gray8 100, at x = 0 and x = 9 of one sheet, were each copied to (0, 0) of gray1.
  They gave aa 54 aa 11 aa 44 aa 11 and 55 a8 55 22 55 88 55 22, which differ in 50 pixels.
- **A color that is widened twice may not survive dithering.** gray4's 1 is 0x1082 in rgb565, and
  that is 0x101010 in xrgb8888. Dithered back to gray4, 4 of 64 pixels are 0. It follows the rules for
  each copy, and without dithering all 64 come back.
- **An index that its palette lacks is silently lost.** From 4 bits to 8, with the palette black, white
  on both sides, 9 becomes 0. README.md says so.
- **A sideways strip of 3 pixels can miss the cache for most of them.** NOTES.md excuses only strips of
  1 or 2. `rgb32 dithered-gray4 antitransposed 0 62 2048 3`, given to tests/turn_frames.stet, has 0.81
  first-level misses a pixel, where touching them has 0.34. None that I tried reached 1.
- **Without AVX-512, a dithered sideways frame is at the ticket's limit of 10 ms.** 1920 x 1080 of
  xrgb8888 to rgb565 mostly took 9 to 10.5 ms, at the best of 300 runs on a noisy machine. It took 6.4
  upright, and README.md says 6 to 7. With AVX-512 it took 4 to 6.

### What else I tried, and found nothing in
- 217,000 made-up copies, in optimized builds with and without AVX-512, against a model in C that I
  wrote from README.md's rules. They had all three calls, every turn and both anchors, odd masks,
  palettes with ties and repeats, rectangles at the ends of Int, and buffers next to unreadable pages.
- 3,000 copies at the far ends of surfaces whose stride is 2^31 - 1, against the same model.
- Four threads that share a plan, each calling `update` and `update_in_parallel`.
- The times of plans and frames with nine awkward palettes, and of pictures 1 pixel by 8 million.
- The cache misses of 300 strips from 3 to 7 pixels thick, many of them across a cache line.

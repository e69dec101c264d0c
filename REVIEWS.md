# Reviews

## 2027-01-07, at 9cb6204

### Bug: dithering to a palette changes which pixels are transparent
Colors are written as 0xAARRGGBB. Each source is 8 x 8 of one value, and is updated whole and upright
by a plan with `dither: true`. The target is 8 x 8, with 2-bit indexes unless it says otherwise.

| Source | Target's palette | Right answer | What it did |
|-|-|-|-|
| argb8888 of 0x00ffffff, a clear background | 0x00000000, 0xff000000, 0xffffffff | All 64 are entry 0, the clear one | 60 are entry 2, opaque white |
| The same | 8 bits: 0x00000000, then the 216 web colors | All 64 are entry 0 | 60 are opaque white |
| argb8888 of 0x00000000 | 0x00ff00ff, 0xff000000, 0xffffffff, 0xffff0000 | All 64 are entry 0 | 60 are entry 1, opaque black |
| xrgb8888 of 0x0000ff, opaque blue | The same | None is entry 0 | 20 are entry 0, and so are holes |
| xrgb8888 of 0xff00ff, opaque magenta | The same | None is entry 0 | 48 are entry 0 |

So a cursor or an icon on an overlay gets a nearly solid box around it, or gets holes, with no warning.
Without dithering, each of these has the right answer. A source with a palette is affected too: an
index whose color is 0x00ffffff gives what the first row does.

README.md says that alpha is as it is without dithering, and the dithering ticket (02389d9) says
"Alpha is never dithered". The wrong answers do follow that ticket's rule of sixteen picks, so the two
rules conflict here, and the owner should be told of any change to that one.

### Gaps for the owner to decide
- **Frames from a sheet still shimmer with `anchor: :picture`.** This is the open question in NOTES.md.
  Two 8 x 8 areas of gray8 100, at x = 0 and x = 9 of one sheet, were each copied to (0, 0) of gray1.
  They gave aa 54 aa 11 aa 44 aa 11 and 55 a8 55 22 55 88 55 22, which differ in 50 pixels.
- **A color that is widened twice may not survive dithering.** gray4's 1 is 0x1082 in rgb565, and
  that is 0x101010 in xrgb8888. Dithered back to gray4, 4 of 64 pixels are 0. It follows the rules for
  each copy, and without dithering all 64 come back.
- **An index that its palette lacks is silently lost.** From 4 bits to 8, with the palette black, white
  on both sides, 9 becomes 0. README.md says so.
- **A sideways strip of 3 pixels can miss the cache for most of them.** NOTES.md excuses only strips of
  1 or 2. `rgb32 dithered-gray4 antitransposed 0 62 2048 3`, given to tests/turn_frames.stet, has 0.81
  first-level misses a pixel, where touching them has 0.34. None that I tried reached 1.
- **Without AVX-512, a dithered sideways frame is at the ticket's limit of 10 ms.** 1920 x 1080 of
  xrgb8888 to rgb565 mostly took 9 to 10.5 ms, at the best of 300 runs on a noisy machine. It took 6.4
  upright, and README.md says 6 to 7. With AVX-512 it took 4 to 6.

### What else I tried, and found nothing in
- 217,000 made-up copies, in optimized builds with and without AVX-512, against a model in C that I
  wrote from README.md's rules. They had all three calls, every turn and both anchors, odd masks,
  palettes with ties and repeats, rectangles at the ends of Int, and buffers next to unreadable pages.
- 3,000 copies at the far ends of surfaces whose stride is 2^31 - 1, against the same model.
- Four threads that share a plan, each calling `update` and `update_in_parallel`.
- The times of plans and frames with nine awkward palettes, and of pictures 1 pixel by 8 million.
- The cache misses of 300 strips from 3 to 7 pixels thick, many of them across a cache line.

## 2027-01-07, again, at 90188e7

The code is as it was for the review above, and its bug is still there. This one looks at the package
from a user's project, on other targets, and with other pictures.

### Bug: a program that makes a plan can't be released
In a new project, run `stet add PATH/TO/THIS/FOLDER me/blitter`, as README.md says. Save the README's
first example as main.stet, and run `stet release main.stet`.

It should write a program that prints f800, as `stet run` and `stet build` do. SPEC.md asks for a
package that other programs import, and a release is how they ship. After about three minutes it
writes no program, and says:

    deps/me.blitter/stages/octree.stet:192: not proved: no proof was found. The search reached its
    limit where the function ends at line 196.
    ...
    release: FAILED: the claim at deps/me.blitter/stages/octree.stet:192 isn't proved.

- It fails in the same way on an idle machine with `--thorough --fresh`, and in the `tool` starter.
- So does a program that only copies gray1 to gray1. One that makes a `Surface` but no `Plan` passes.
- I found no way around it for the user. I tried marking the package `trusted`, running
  `stet prove deps` first, copying proofs/found into the project, and adding what `stet publish` wrote.
- Nothing warns the owner. In this folder, `stet prove --thorough --fresh`, `stet release --no-tests`
  and `stet publish` all pass. So does `stet prove deps` in the user's project.
- It's older than dithering, since the package at b23bfdb fails too.

### Bug: matching noise to a palette can miss the cache for every pixel
This one is minor. Each copy is a whole update of 2048 x 2048 to 8-bit indexes, without dithering, in
the simulated cache of tests/cache_checks.sh. Noise is opaque pixels of random colors.

| Source | Target's palette | Turn | First-level misses a pixel |
|-|-|-|-:|
| argb8888 noise | 0x00000000, then the 216 web colors | clockwise | 1.53 |
| xrgb8888 noise | `usual_palette()`, from bench/screens.stet | clockwise | 0.91 |
| xrgb8888 noise | The 8 reds of tests/turn_frames.stet | transposed | 0.90 |
| rgb565 noise | The same | antitransposed | 0.63 |

SPEC.md and rule 4 in NOTES.md rule out a miss for every pixel, which the first row has. README.md
gives under 0.25 for the conversions that it tests. The last two rows are among those, and
test/cache_misses.sh passes them because its picture is all one color. With noise, both fail its check.

Upright copies of noise miss about as often. Second-level misses stay within their limit. With the
panels, text and photographs of bench/screens.stet, the first two rows take only 0.09 and 0.11.

### Gaps for the owner to decide
Both of these follow the rules in README.md.
- **A clear pixel can become visible without dithering too.** argb8888 of 0x00ffffff, with the palette
  0x00000000, 0xff000000, 0xffffffff, 0x80ffffff, becomes half-opaque white everywhere.
- **A palette of black and white doesn't keep a color's brightness, though gray1 does.** Dithered, pure
  green and pure blue both get 20 white pixels of 64, where gray1 gives 38 and 7. Without dithering,
  green is black and magenta is white, and in gray1 it's the other way around.

### What else I tried, and found nothing in
- tests/full_size.stet built for WebAssembly, for JavaScript, with `--min` and with `--dev`. The demo
  builds for 64-bit ARM and RISC-V, but I couldn't run those. This toolchain can't build for Windows
  or a Mac.
- Pictures of 2^31 - 1 pixels by 1, wide and tall, mirrored and sideways, by `update_in_parallel`.
- Surfaces with no width or no height, and undoing each turn by `Turn.inverse`.

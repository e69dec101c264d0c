# blitter

A package that copies rectangles between surfaces of different pixel depths and orientations. It
converts the pixels, and turns or mirrors them, on the way. Add it with
`stet add PATH/TO/THIS/FOLDER me/blitter`.

```stet
import me/blitter { Color, Plan, Rect, Surface }

fn main() {
  canvas = Surface(blitter.xrgb8888, 320, 240)
  var pixels = canvas.new_buffer()
  canvas.set(edit pixels, 0, 0, canvas.format.value_of(Color { red: 255, green: 0, blue: 0 }))

  // A big-endian 16-bit panel that is mounted sideways, with rows 512 bytes apart.
  panel = Surface(blitter.rgb565.with_order(:high_first), 240, 320, stride: 512)
  var memory = panel.new_buffer()

  plan = Plan(canvas, panel, :clockwise)  // Make a plan once, and use it for every frame.
  _ = plan.update(pixels, edit memory)
  Console.print(panel.get(memory, 239, 0).hex(4))  // f800

  // Copy a 16 x 8 sprite, so that its top left corner, once it's turned, is at (100, 50).
  _ = plan.blit(pixels, edit memory, Rect { x: 0, y: 0, width: 16, height: 8 }, 100, 50)
}
```

demo/main.stet drives a 1-bit panel and prints it. To see it, run
`stet build demo/main.stet -o tmp/demo && tmp/demo`.

| Call | What it does |
|-|-|
| `Format.rgb(depth, red, green, blue, alpha)` | Describes pixels by masks. The depth is 1, 2, 4, 8, 16, 24 or 32. `rgb565`, `argb8888`, `gray1` and others are ready made |
| `Format.gray(depth)`, `Format.indexed(depth, palette)` | Describes grays, or indexes of up to 8 bits |
| `format.with_order(order)` | Sets the byte order, or the order within a byte. The defaults are little-endian, and the leftmost pixel in the high bits |
| `Surface(format, width, height, stride)` | Says where the pixels are in a buffer, which stays yours |
| `Plan(source, target, turn, dither, anchor)` | Chooses the inner loop, which `method()` names. The turn is `:upright`, `:clockwise`, `:upside_down`, `:counterclockwise`, `:mirrored`, `:flipped`, `:transposed` or `:antitransposed`. Dithering is off by default, and its pattern is fixed to the `:screen`, or else to the `:picture` |
| `plan.update(from, edit to, changed)` | Copies the whole picture, or only the area that changed, to its place in the turned whole |
| `plan.update_in_parallel(from, edit to, changed)` | Does the same on several cores, if the area is large. Use it for whole frames, if your program may have threads |
| `plan.blit(from, edit to, area, x, y, screen_x, screen_y)` | Copies an area to any place. The last two are optional, and only matter to a dithering pattern that is fixed to the screen |

All three copies clip to both surfaces, and return the rectangle that they wrote, or none. They fail
only if a buffer is too short. `update` and `blit` use no heap, and under 32 KB of stack, with
dithering or without.

## How colors are converted
- Between equal formats, every bit is copied. Otherwise, bits that belong to no channel become 0.
- A channel is widened by repeating its bits, and narrowed by dropping its low ones. A missing color
  channel is 0, and a missing alpha is opaque. Alpha is copied like any channel, and never blended.
- A color's gray is (19,595 red + 38,470 green + 7,471 blue) / 65,536, at 16 bits a channel.
- A color becomes the palette's nearest entry, by squared distance at 8 bits a channel, with alpha
  counted four times. The first entry wins a tie, but an index is kept if both palettes have the
  same color there. An index that its palette lacks is opaque black.
- A clear pixel, whose alpha is 0 at 8 bits, becomes the nearest clear entry. If there's none, every
  entry competes.
- If every entry has equal red, green and blue, whatever its alpha, a pixel is matched by its gray. Its
  red, green and blue are first replaced by the top 8 bits of its 16-bit gray, and its alpha is kept.
  Dithering starts from that color too. So the palette white, black is gray1 with 1 for black.

## Dithering
A plan that is made with `dither: true` mixes the colors that the target lacks from those that it
has. The target's pixel (x, y) has a threshold t, from 0 to 63, in row y mod 8 and column x mod 8 of
the Bayer matrix in stages/pattern.stet. By default the pattern is fixed to the screen. It doesn't
turn or move with the picture, so pieces of a screen join without seams.

To send a screen through one small buffer, tell `blit` where the buffer's top left corner lies on the
screen. That may be any two integers. They're added to x and y to find t, and move no pixel.

```stet
strip = Surface(blitter.gray1, 240, 16)
plan = Plan(canvas, strip, :clockwise, dither: true)
var buffer = strip.new_buffer()
for top in 0..320 by 16 {
  _ = plan.blit(pixels, edit buffer, canvas.bounds(), 0, -top, screen_y: top)
  send(buffer)
}
```

- A red, green, blue or gray v that loses bits is compared with the target's values, widened to its
  own bits. If none equals v, it's between two of them, a and b. It gets b's value if
  128 (v - a) > (2t + 1)(b - a), and else a's. A palette's channels have 8 bits.
- A color's 16-bit gray is dithered in the same way. But if its red, green and blue are each exactly
  the same target gray, widened or at that gray's own width, it gets that gray.
- For a palette, sixteen entries are picked. They all have the alpha of the entry that the pixel
  gets without dithering. Of the entries that have it, each is the nearest to the color plus the
  error of the picks before it, which isn't clamped. They're sorted by their 16-bit gray and then by
  index, and the pixel gets number t / 4, counted from 0.
- Alpha, channels that lose no bits or are missing, indexes that are kept and copies between equal
  formats are as they are without dithering.

### Pictures that move
A picture shimmers as it slides over a pattern that stays still, and an icon looks a little different
in each place. For those, make the plan with `anchor: :picture` as well as `dither: true`. The picture
then has the same pixels wherever you put it.

```stet
plan = Plan(icon, panel, :clockwise, dither: true, anchor: :picture)
_ = plan.blit(icon_pixels, edit memory, icon.bounds(), x, y)
```

- Row 0 and column 0 of the pattern are at the picture's top left corner, once it's turned. The columns
  run to the right and the rows down, as on the target. `screen_x` and `screen_y` make no difference.
- The picture is the whole source, even if you copy only an area of it, or some of it is clipped. So
  its pieces join without seams, and you can scroll by changing the area. An icon in a sheet has its
  own part of the sheet's pattern. Frames in a sheet share a pattern if they're the same size and a
  multiple of 8 pixels apart, both ways.
- An update puts the picture's corner at the target's, so it gives the same bytes with either anchor.

Keep the default for separate pictures that should blend into each other or into a dithered
background. With a pattern each, their edges may show.

## Speed
A copy goes through a few stages, such as converting, turning and packing, in tiles of up to 8 KB.
These are nanoseconds a pixel for 1920 x 1080 of noise, on one core of a Xeon server with AVX-512.
They're the best of several runs of bench/main.stet.

| Formats | Inner loop | Upright | Sideways |
|-|-|-:|-:|
| xrgb8888, unchanged | slices | 0.34 | 0.35 |
| gray1, unchanged | slices | 0.004 | 0.09 |
| gray1 to rgb565 | a small table, in registers | 0.10 | 0.21 |
| rgb565 to 256 colors | a table of pixels | 0.37 | 0.57 |
| xrgb8888 to rgb565 | vector shifts | 0.27 | 0.30 |
| xrgb8888 to gray4 | vector luma | 0.20 | 0.30 |
| xrgb8888 to 256 colors | a search of four entries | 2.5 | 2.9 |

These are dithered. The times are for a whole frame, upright and sideways. Without AVX-512 they're
up to twice as long, or 6 to 7 ms for rgb565. The anchor makes no difference to them.

| Formats | Frame | Upright | Sideways |
|-|-|-:|-:|
| xrgb8888 to rgb565 | 1920 x 1080 | 3.3 ms | 4.1 ms |
| xrgb8888 to gray1 | 1920 x 1080 | 2.8 ms | 3.0 ms |
| gray8 to gray1 | 1920 x 1080 | 1.7 ms | 1.9 ms |
| xrgb8888 to 7 colors | 800 x 480 | 15 ms | 15 ms |
| xrgb8888 to 256 colors | 800 x 480 | 0.5 s | 0.5 s |
| xrgb8888 to 256 colors | 1920 x 1080 | 2.5 s | 2.5 s |
| 256 colors to 7 colors | 1920 x 1080 | 0.6 ms | 0.8 ms |

bench/driver.stet times a display driver's work without dithering, with frames of panels, text and
photographs, and 500 small copies after each. There a small copy takes 0.2 to 0.7 microseconds on
average, or 1.2 if it's matched to a palette, and `update_in_parallel` copies frames 2.3 times as fast
on four cores.

A plan takes microseconds to make and has up to 2 KB of tables, unless pixels of more than 8 bits are
matched to a palette. Then it usually takes 5 to 10 ms and about 150 KB. A ramp of 256 close colors
takes a tenth of a second. If the pixels have alpha and most entries are translucent, a plan may have 1 MB, and
a pixel may take over 100 ns. A plan that dithers has up to about 4 KB of tables. It takes up to 7 ms
to make if pixels of 8 bits or fewer go to a palette, and otherwise microseconds.

Colors that go to a palette of grays are converted to 8-bit grays and looked up, unless the pixels have
alpha and the entries' alphas differ. That takes under 1 ns a pixel, dithered or not, and the plan
costs about what one from gray8 does.

### Cache misses
A sideways frame usually takes under 0.25 first-level misses a pixel. Matching deep pixels to a palette
without dithering adds the misses in its tables, in any turn. Those are few for panels, text and
photographs, and most for noise. These are for sideways noise, in a simulated cache of 32 KB.

| Pixels | Palette | Misses a pixel |
|-|-|-:|
| xrgb8888 or argb8888 | all gray | under 0.25 |
| 16 bits | any | under 0.7 |
| argb8888 | the 216 web colors and a clear entry | under 0.3 |
| xrgb8888 or argb8888 | scattered colors, of which any may be clear, and up to 3 translucent | under 1 |
| xrgb8888 | a ramp of 256 close colors, such as sepia | **1.2** |
| argb8888 | the same with a clear entry | **1.7** |
| argb8888 | 256 colors, of which 4 are translucent | **up to 1** |
| argb8888 | 256 colors, of which 16 are translucent | **1.5** |
| argb8888 | 256 translucent colors | **5.2** |

So two kinds of palette can still cost a miss a pixel. One has a ramp of about 64 or more close colors.
The other has more than 3 translucent entries, which are neither clear nor opaque, and only costs that
if the pixels have alpha. With 256 of those, most of the misses are second-level ones too.

Other pixels of 24 or 32 bits, such as rgb888 and abgr8888, take about 0.2 more, which makes **1.1**
for an opaque palette. A thin strip's own misses also come on top, so one of 3 pixels takes **1.3**.

## What's proved
Where a copy may write is proved of the whole copy. What it writes there is proved only in parts, and
the whole is tested.

These hold for `update`, `update_in_parallel` and `blit`, with any plan, rectangle and buffers,
whether it dithers or not, and with either anchor.
- A copy changes no bit of the target's buffer outside the rectangle that it returns, not even in a
  byte that the rectangle shares, or in padding. So `get` finds every other pixel as it was.
- That rectangle is exactly where the area lands, less what is outside either surface. An update
  lands where it would in the turned whole, whatever the target's size.
- A copy never panics. So every tile fits its scratch buffer, and no stage reads past a buffer's end.
- A copy fails exactly when a buffer is shorter than its surface's `min_bytes()`, and has then written
  nothing.
- `update` and `blit` never allocate, so they make no temporary picture.
- Clipping keeps exactly the pixels that are in the area and in both surfaces, and moves none.

The next ones are about a single pixel. **Bringing each pixel and its threshold to the proved code, and
storing the answer, is only tested.** The one-pixel rules are `convert`, in pixels/convert.stet, and
`dither`, in pixels/dither.stet.
- A plan's fast arithmetic gives a pixel the value that the one-pixel rules do, for any formats and
  threshold. The table that matches 16-bit pixels to a palette without dithering is left out.
- Without dithering, matching a color to a palette finds the nearest entry, and the first of a tie.
  For a clear color that's the nearest clear entry, if there is one. For a palette of grays, what's
  matched is the color's gray.
- A clear pixel stays clear if the palette has a clear entry, with dithering or without.
- In a palette of grays, `value_of` never gives a color a lighter entry than it gives a brighter color
  with the same alpha.
- A pixel that goes to a wider format and straight back has its channels as they were. That's from
  colors to colors, and from grays to grays or colors, if no channel gets narrower, not even alpha.
- An index comes back with the same color from any palette that has that color. So it does from
  colors with at least 8 bits a channel, which need no alpha if the color is opaque. An index that its
  palette lacks isn't covered.
- Those round trips hold with dithering too, at any threshold each way. A trip through two wider
  formats isn't covered, and dithering may change it.
- When a channel is widened or narrowed, zero stays zero and full stays full.
- Dithering a channel to fewer bits gives a value within one step of the undithered one.
- A dithered pixel has the alpha that it would have without dithering, in any format.
- A color that a palette has is never mixed from other colors. Nothing is proved of how near any other
  color's mix is.

If the pattern is fixed to the picture, a copy's first pixel gets the place in the pattern that it has
in the whole turned source, however the copy is clipped and wherever it goes. **Only the function that
finds that place is proved.** Calling it, and carrying its answer to each pixel, is tested.

A format or a surface is refused exactly if it breaks the limits in NOTES.md, or has a depth that
isn't listed above, or rows that would overlap. That a format then has the masks, palette and order
that you gave it is only tested.

## What's only tested
- That each pixel of a copy is written, and with the value of the right source pixel. Cutting into
  tiles, loading, turning, unpacking and packing are only proved to stay inside their bounds. All
  three copies are compared with tests/plain.stet, a separate pixel-by-pixel version, on made-up
  formats, strides and rectangles. So is `blit` at every offset within a byte, and in optimized builds
  up to 3840 x 2160. `update_in_parallel` is also run with real threads.
- That each dithered pixel gets the threshold of its place, and so that a screen has no seams. The
  same comparisons are made with dithering, up to 1920 x 1080, with the target anywhere on the screen.
  Whole copies are also compared with copies in pieces, on several cores and through a small buffer.
  All of that is done with both anchors.
- That a picture with the pattern fixed to it keeps its pixels when it moves. Made-up copies are drawn
  in two places, which may stick out, and compared.
- That the one-pixel rules are those under "How colors are converted" and "Dithering", by the same
  comparisons.
- The table for 16-bit pixels and a palette. All of its entries are tried, for two formats.
- That a palette of black and white shows what gray1 does, and one of 256 grays what gray8 does, without
  dithering.
- That a program which uses the package can be released. Its release proves the package's claims again,
  which takes a few minutes the first time. slow/release.sh tries the first example above, and a program
  that calls everything. `stet test --scripts` doesn't run it.
- The bytes of each ready-made format, and which error a refusal gives.
- That `update` and `blit` use under 32 KB of stack. The compiler's figure for their deepest calls is
  about 21 KB, which leaves out the C library's functions.
- That a sideways copy of 2048 x 2048 of noise, in a simulated cache, has under one first-level miss for
  four pixels, and under 1.5 second-level misses for each cache line of the two pictures. That's tried
  for each depth, each sideways turn and 14 conversions. Two of those, gray1 to gray2 and to gray4, take
  1.8 second-level misses, and are held to 2. It's also tried for 11 dithered conversions, one of them
  on an eighth of a frame. Of those, gray1 to a 4-bit palette takes 1.8 too.
- The figures under "Cache misses", with made-up palettes of three sizes and a few others. rgb565 and
  xrgb8888 to a palette of 8 colors take 0.63 and 0.89 on noise, and under 0.25 on one color.
- That a sideways strip, from 1 to 40 pixels thick and dithered or not, misses the first level for
  under half of its pixels, or else under 2.5 times as often as just touching them would. So one that
  is only 1 to 3 pixels thick may still miss for most of its pixels. That leaves out the misses in the
  tables that match deep pixels to a palette.

## What's checked at run time
Making a format, a surface or a plan isn't proved free of panics. Their indexes and sums are checked
as they run, and so are a few assumptions, such as that an octree has under 2^24 branches. `get` and
`set` panic if the pixel is outside the surface, the buffer is too short or the value has too many
bits. `Turn.apply` doesn't clip, and panics if a rectangle is so far away or so large that an Int
overflows.

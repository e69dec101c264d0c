# blitter

This Stet package copies rectangles of pixels from one buffer to another, and converts, turns or
mirrors them on the way. It's for programs that draw in one pixel format and have a screen that wants
another, or is mounted sideways. It handles colors, grays and palettes, from 1 to 32 bits a pixel, and
it can dither.

## Getting started
Make a project, and add the package to it.

```sh
stet new panel tool empty
cd panel
stet add PATH/TO/THIS/FOLDER me/blitter
```

Replace src/main.stet with this program. It describes each buffer by a `Surface`, makes a `Plan` for
the pair, and copies a frame that has one red pixel.

```stet
import me/blitter { Color, Plan, Rect, Surface }

fn main() {
  canvas = Surface(blitter.xrgb8888, 320, 240)
  var pixels = canvas.new_buffer()
  canvas.set(edit pixels, 0, 0, canvas.format.value_of(Color { red: 255, green: 0, blue: 0 }))

  // A big-endian 16-bit panel that is mounted sideways, with rows 512 bytes apart.
  panel = Surface(blitter.rgb565.with_order(:high_first), 240, 320, stride: 512)
  var memory = panel.new_buffer()

  plan = Plan(canvas, panel, :clockwise)  // Make a plan once, and use it for every frame.
  _ = plan.update(pixels, edit memory)
  Console.print(panel.get(memory, 239, 0).hex(4))

  // Copy a 16 x 8 sprite, so that its top left corner, once it's turned, is at (100, 50).
  _ = plan.blit(pixels, edit memory, Rect { x: 0, y: 0, width: 16, height: 8 }, 100, 50)
}
```

Run it with `stet run src/main.stet`. The turn takes the red pixel to the panel's top right corner, so
it prints rgb565's red.

```text
f800
```

`stet build` makes an optimized program, and `stet release` makes one to ship. A release proves the
package's claims again, which takes a few minutes the first time. For a longer example, which prints a
1-bit panel, run `stet run demo/main.stet` in this package's folder.

## What you can rely on
It's proved that a copy clips its rectangle correctly, changes nothing outside it and never panics. For
a single pixel, it's proved that the fast arithmetic agrees with the simple rules, apart from one
lookup table, and that widening a color and narrowing it again returns the original.

It's only tested that a whole copy puts the right value in each pixel. The tests compare it with a
separate version that goes pixel by pixel. That dithering leaves no seams, and how often a copy misses
the cache, are also only tested. The full lists start at [What's proved](#whats-proved).

## The calls
| Call | What it does |
|-|-|
| `Format.rgb(depth, red, green, blue, alpha)` | Describes pixels by masks. The depth is 1, 2, 4, 8, 16, 24 or 32. `rgb565`, `argb8888`, `gray1` and others are ready made |
| `Format.gray(depth)`, `Format.indexed(depth, palette)` | Describes grays, or indexes of up to 8 bits |
| `format.with_order(order)` | Sets the byte order, or the order within a byte. The defaults are little-endian, and the leftmost pixel in the high bits |
| `Surface(format, width, height, stride)` | Says where the pixels are in a buffer, which stays yours |
| `Plan(source, target, turn, dither, anchor)` | Chooses the inner loop, which `method()` names. The turn is `:upright`, `:clockwise`, `:upside_down`, `:counterclockwise`, `:mirrored`, `:flipped`, `:transposed` or `:antitransposed`. Dithering is off by default, and its pattern is fixed to the `:screen`, or else to the `:picture` |
| `plan.update(from, edit to, changed)` | Copies the whole picture, or only the area that changed, to its place in the turned whole |
| `plan.update_in_parallel(from, edit to, changed)` | Does the same on several cores, if the area is large. Use it for whole frames, if your program may have threads |
| `plan.blit(from, edit to, area, x, y, screen_x, screen_y)` | Copies an area to any place. The last two are optional, and only matter to a dithering pattern that is fixed to the screen |

All three copies clip to both surfaces, and return the rectangle that they wrote, or none. They fail
only if a buffer is too short. An update puts the turned whole at the target's top left corner.
`update` and `blit` use no heap, and under 32 KB of stack, with dithering or without.

## Dithering
A plan that is made with `dither: true` mixes the colors that the target lacks from those that it has,
in a pattern of 8 x 8 pixels. By default the pattern is fixed to the screen. It doesn't turn or move
with the picture, so pieces of a screen join without seams.

To send a screen through one small buffer, give `blit` a `screen_x` and a `screen_y`, which say where
the buffer's top left corner lies on the screen. They may be any integers. They place the pattern, and
move no pixel. An update takes its target to be at (0, 0). This program sends a screen of six rows
through a buffer of two.

```stet
import me/blitter { Plan, Surface }

fn main() {
  canvas = Surface(blitter.gray8, 6, 8)
  pixels = List.filled(canvas.min_bytes(), u8(100))

  strip = Surface(blitter.gray1, 8, 2)
  var buffer = strip.new_buffer()
  plan = Plan(canvas, strip, :clockwise, dither: true)
  for top in 0..6 by 2 {
    _ = plan.blit(pixels, edit buffer, canvas.bounds(), 0, -top, screen_y: top)

    // A driver would send the buffer to its screen here.
    for row in buffer { Console.print(row.to_radix(2, 8)) }
  }
}
```

```text
10101010
01010100
10101010
00010001
10101010
01000100
```

### Pictures that move
A picture shimmers as it slides over a pattern that stays still, and an icon looks a little different
in each place. For those, make the plan with `anchor: :picture` as well as `dither: true`. The picture
then has the same pixels wherever you put it.

This program draws an icon in three places.

```stet
import me/blitter { Plan, Surface }

fn main() {
  icon = Surface(blitter.gray8, 5, 1)
  pixels = List.filled(icon.min_bytes(), u8(100))

  panel = Surface(blitter.gray1, 8, 1)
  plan = Plan(icon, panel, dither: true, anchor: :picture)
  for x in 0..3 {
    var memory = panel.new_buffer()
    _ = plan.blit(pixels, edit memory, icon.bounds(), x, 0)
    Console.print(memory[0].to_radix(2, 8))
  }
}
```

```text
10101000
01010100
00101010
```

- Row 0 and column 0 of the pattern are at the picture's top left corner, once it's turned. The columns
  run to the right and the rows down, as on the target. `screen_x` and `screen_y` make no difference.
- The picture is the whole source, even if you copy only an area of it, or some of it is clipped. So
  its pieces join without seams, and you can scroll by changing the area. An icon in a sheet has its
  own part of the sheet's pattern. Frames in a sheet share a pattern if they're the same size and a
  multiple of 8 pixels apart, both ways.
- An update puts the picture's corner at the target's, so it gives the same bytes with either anchor.

Keep the default for separate pictures that should blend into each other or into a dithered
background. With a pattern each, their edges may show.

## How colors are converted
- Between equal formats, every bit is copied. Otherwise, bits that belong to no channel become 0.
- A channel is widened by repeating its bits, and narrowed by dropping its low ones. A missing color
  channel is 0, and a missing alpha is opaque. Alpha is copied like any channel, and never blended.
- A color's gray is (19,595 red + 38,470 green + 7,471 blue) / 65,536, at 16 bits a channel.
- A color becomes the palette's nearest entry, by squared distance at 8 bits a channel, with alpha
  counted four times. The first entry wins a tie, but an index is kept if both palettes have the
  same color there. An index that its palette lacks is opaque black.
- A clear pixel, whose alpha is 0 at 8 bits, becomes the nearest clear entry. If there's none, every
  entry competes.
- If every entry has equal red, green and blue, whatever its alpha, a pixel is matched by its gray. Its
  red, green and blue are first replaced by the top 8 bits of its 16-bit gray, and its alpha is kept.
  Dithering starts from that color too. So the palette white, black is gray1 with 1 for black.

### With dithering
The pixel at (x, y), counted from the corner that the pattern is fixed to, has a threshold t from 0 to
63. It's in row y mod 8 and column x mod 8 of the Bayer matrix in stages/pattern.stet.

- A red, green, blue or gray v that loses bits is compared with the target's values, widened to its
  own bits. If none equals v, it's between two of them, a and b. It gets b's value if
  128 (v - a) > (2t + 1)(b - a), and else a's. A palette's channels have 8 bits.
- A color's 16-bit gray is dithered in the same way. But if its red, green and blue are each exactly
  the same target gray, widened or at that gray's own width, it gets that gray.
- For a palette, sixteen entries are picked. They all have the alpha of the entry that the pixel
  gets without dithering. Of the entries that have it, each is the nearest to the color plus the
  error of the picks before it, which isn't clamped. They're sorted by their 16-bit gray and then by
  index, and the pixel gets number t / 4, counted from 0.
- Alpha, channels that lose no bits or are missing, indexes that are kept and copies between equal
  formats are as they are without dithering.

## Speed
A copy goes through a few stages, such as converting, turning and packing, in tiles of up to 8 KB.
These are nanoseconds a pixel for 1920 x 1080 of noise, on one core of a Xeon server with AVX-512.
They're the best of several runs of bench/main.stet.

| Formats | Inner loop | Upright | Sideways |
|-|-|-:|-:|
| xrgb8888, unchanged | slices | 0.34 | 0.35 |
| gray1, unchanged | slices | 0.004 | 0.09 |
| gray1 to rgb565 | a small table, in registers | 0.10 | 0.21 |
| rgb565 to 256 colors | a table of pixels | 0.37 | 0.57 |
| xrgb8888 to rgb565 | vector shifts | 0.27 | 0.30 |
| xrgb8888 to gray4 | vector luma | 0.20 | 0.30 |
| xrgb8888 to 256 colors | a search of four entries | 2.5 | 2.9 |

These are dithered. The times are for a whole frame, upright and sideways. The anchor makes no
difference to them. Without AVX-512, rgb565 takes 6 to 7 ms upright and 8 to 11 ms sideways, and the
others take up to twice as long as below.

| Formats | Frame | Upright | Sideways |
|-|-|-:|-:|
| xrgb8888 to rgb565 | 1920 x 1080 | 3.3 ms | 4.1 ms |
| xrgb8888 to gray1 | 1920 x 1080 | 2.8 ms | 3.0 ms |
| gray8 to gray1 | 1920 x 1080 | 1.7 ms | 1.9 ms |
| xrgb8888 to 7 colors | 800 x 480 | 15 ms | 15 ms |
| xrgb8888 to 256 colors | 800 x 480 | 0.5 s | 0.5 s |
| xrgb8888 to 256 colors | 1920 x 1080 | 2.5 s | 2.5 s |
| 256 colors to 7 colors | 1920 x 1080 | 0.6 ms | 0.8 ms |

bench/driver.stet times a display driver's work without dithering, with frames of panels, text and
photographs, and 500 small copies after each. There a small copy takes 0.2 to 0.7 microseconds on
average, or 1.2 if it's matched to a palette, and `update_in_parallel` copies frames 2.3 times as fast
on four cores.

A plan takes microseconds to make and has up to 2 KB of tables, unless pixels of more than 8 bits are
matched to a palette. Then it usually takes 5 to 10 ms and about 150 KB. A ramp of 256 close colors
takes a tenth of a second. If the pixels have alpha and most entries are translucent, a plan may have
1 MB, and a pixel may take over 100 ns. A plan that dithers has up to about 4 KB of tables. It takes up
to 7 ms to make if pixels of 8 bits or fewer go to a palette, and otherwise microseconds.

Colors that go to a palette of grays are converted to 8-bit grays and looked up, unless the pixels have
alpha and the entries' alphas differ. That takes under 1 ns a pixel, dithered or not, and the plan
costs about what one from gray8 does.

## Cache misses
These figures are for sideways copies of noise, in a simulated cache whose first level has 32 KB and
whose second has 256 KB. A miss is a first-level one, unless it says otherwise.

A frame usually takes under 0.25 misses a pixel, dithered or not, and under 1.5 second-level misses for
each cache line of the two pictures. Formats whose pixels share a byte may take more of those, such as
1.8 from gray1 to a format of 2 or 4 bits.

A strip misses for under half of its pixels, or else under 2.5 times as often as just touching them
would. So one that is 1 to 3 pixels thick may miss for most of them. Each of its rows has a cache line
of its own, and may cost a second miss, since a short row is converted by reading a whole vector.

Matching pixels of more than 8 bits to a palette, without dithering, adds the misses in its tables, in
any turn. Those are few for panels, text and photographs, and most for noise. A palette of grays stays
within the figure above, and the others are below. Those in bold can take a miss a pixel or
more. A translucent entry is one that is neither clear nor opaque.

| Pixels | Palette | Misses a pixel |
|-|-|-:|
| 16 bits | any | under 0.7 |
| argb8888 | the 216 web colors and a clear entry | under 0.3 |
| xrgb8888 or argb8888 | scattered colors, of which any may be clear, and up to 3 translucent | under 1 |
| rgb888, abgr8888 or another layout of 24 or 32 bits | scattered opaque colors | **1.1** |
| xrgb8888, in a strip of 3 pixels | opaque colors | **1.3** |
| xrgb8888 | a ramp of 256 close colors, such as sepia | **1.2** |
| argb8888 | the same with a clear entry | **1.7** |
| argb8888 | 256 colors, of which 4 are translucent | **up to 1** |
| argb8888 | 256 colors, of which 16 are translucent | **1.5** |
| argb8888 | 256 translucent colors | **5.2** |

A ramp costs that much from about 64 close colors on, and translucent entries only cost more if the
pixels have alpha. With any of these palettes, the other layouts take about 0.2 more than xrgb8888 or
argb8888, and a thin strip's own misses come on top.

## What's proved
Where a copy may write is proved of the whole copy. What it writes there is proved only in parts, and
the whole is tested.

These hold for `update`, `update_in_parallel` and `blit`, with any plan, rectangle and buffers,
whether it dithers or not, and with either anchor.
- A copy changes no bit of the target's buffer outside the rectangle that it returns, not even in a
  byte that the rectangle shares, or in padding. So `get` finds every other pixel as it was.
- That rectangle is exactly where the area lands, less what is outside either surface. An update
  lands where it would in the turned whole, whatever the target's size.
- A copy never panics. So every tile fits its scratch buffer, and no stage reads past a buffer's end.
- A copy fails exactly when a buffer is shorter than its surface's `min_bytes()`, and has then written
  nothing.
- `update` and `blit` never allocate, so they make no temporary picture.
- Clipping keeps exactly the pixels that are in the area and in both surfaces, and moves none.

The next ones are about a single pixel. **Bringing each pixel and its threshold to the proved code, and
storing the answer, is only tested.** The one-pixel rules are `convert`, in pixels/convert.stet, and
`dither`, in pixels/dither.stet.
- A plan's fast arithmetic gives a pixel the value that the one-pixel rules do, for any formats and
  threshold. The table that matches 16-bit pixels to a palette without dithering is left out.
- Without dithering, matching a color to a palette finds the nearest entry, and the first of a tie.
  For a clear color that's the nearest clear entry, if there is one. For a palette of grays, what's
  matched is the color's gray.
- A clear pixel stays clear if the palette has a clear entry, with dithering or without.
- In a palette of grays, `value_of` never gives a color a lighter entry than it gives a brighter color
  with the same alpha.
- A pixel that goes to a wider format and straight back has its channels as they were. That's from
  colors to colors, and from grays to grays or colors, if no channel gets narrower, not even alpha.
- An index comes back with the same color from any palette that has that color. So it does from
  colors with at least 8 bits a channel, which need no alpha if the color is opaque. An index that its
  palette lacks isn't covered.
- Those round trips hold with dithering too, at any threshold each way. A trip through two wider
  formats isn't covered, and dithering may change it.
- When a channel is widened or narrowed, zero stays zero and full stays full.
- Dithering a channel to fewer bits gives a value within one step of the undithered one.
- A dithered pixel has the alpha that it would have without dithering, in any format.
- A color that a palette has is never mixed from other colors. Nothing is proved of how near any other
  color's mix is.

If the pattern is fixed to the picture, a copy's first pixel gets the place in the pattern that it has
in the whole turned source, however the copy is clipped and wherever it goes. **Only the function that
finds that place is proved.** Calling it, and carrying its answer to each pixel, is tested.

A format or a surface is refused exactly if it breaks the limits in NOTES.md, or has a depth that
isn't listed above, or rows that would overlap. That a format then has the masks, palette and order
that you gave it is only tested.

## What's only tested
- That each pixel of a copy is written, and with the value of the right source pixel. Cutting into
  tiles, loading, turning, unpacking and packing are only proved to stay inside their bounds. All
  three copies are compared with tests/plain.stet, a separate pixel-by-pixel version, on made-up
  formats, strides and rectangles. So is `blit` at every offset within a byte, and in optimized builds
  up to 3840 x 2160. `update_in_parallel` is also run with real threads.
- That each dithered pixel gets the threshold of its place, and so that a screen has no seams. The
  same comparisons are made with dithering, up to 1920 x 1080, with the target anywhere on the screen.
  Whole copies are also compared with copies in pieces, on several cores and through a small buffer.
  All of that is done with both anchors.
- That a picture with the pattern fixed to it keeps its pixels when it moves. Made-up copies are drawn
  in two places, which may stick out, and compared.
- That the one-pixel rules are those under "How colors are converted", by the same comparisons.
- The table for 16-bit pixels and a palette. All of its entries are tried, for two formats.
- That a palette of black and white shows what gray1 does, and one of 256 grays what gray8 does, without
  dithering.
- That the examples above print what's shown, and that a program which uses the package can be
  released. slow/release.sh releases the first example, and a program that calls everything.
- The bytes of each ready-made format, and which error a refusal gives.
- The limit on the stack of `update` and `blit`. The compiler's figure for their deepest calls is about
  21 KB, which leaves out the C library's functions.
- The figures under "Cache misses". Frames of up to 2048 x 2048 are tried for each depth, each sideways
  turn, 14 conversions and 11 dithered ones. So are strips from 1 to 40 pixels thick, made-up palettes
  of three sizes, and a few other palettes.

## What's checked at run time
Making a format, a surface or a plan isn't proved free of panics. Their indexes and sums are checked
as they run, and so are a few assumptions, such as that an octree has under 2^24 branches. `get` and
`set` panic if the pixel is outside the surface, the buffer is too short or the value has too many
bits. `Turn.apply` doesn't clip, and panics if a rectangle is so far away or so large that an Int
overflows.

## Working on the package
Run `stet prove --thorough`, and then `stet test --thorough --scripts`. The cache tests are skipped if
valgrind isn't installed. AGENTS.md says where the code, the proofs and the tests are.

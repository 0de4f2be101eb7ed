# matte

Stores a studio's cutout masks as outlines with edge softness, and falls back to pixel patches for
hair, glass and smoke. A presenter at 1920 by 1080 takes about a kilobyte, and renders a scanline at
a time.

- Solid (255) and clear (0) pixels come back exactly.
- Every other pixel comes back within the tolerance that you choose, in gray levels. 0 is lossless.
  Within it, a nearly clear or nearly solid pixel may come back fully so.
- A pixel is patched only if the stored outlines alone would break one of those two promises.
- A file is at most a quarter larger than *patches alone*, which is the same file with no outlines,
  unless it takes 4,096 bytes or fewer.

## Using it

Add the package with `stet add DIR studio/matte`, where DIR is this folder.

```
import studio/matte { Mask }

fn main() {
  mask = Mask.new(6, 1, [0, 0, 70, 190, 255, 255])
  file = matte.encode(mask, tolerance: 8)  // These are the bytes to store.

  stored = matte.decode(file)
  var row = List.filled(stored.width(), u8(0))
  for y in 0..stored.height() {
    stored.render_row(y, edit row)
    Console.print("{row.map(pixel => Int(pixel))}")
  }
}
```

| Call | What it does |
|-|-|
| `Mask.new(width, height, pixels)` | Makes a mask from 8-bit pixels, row by row. Each side can be up to 65,535. |
| `Mask.filled_by(width, height, (x, y) => …)` | Makes one from a function. |
| `encode(mask, tolerance)` | Returns the bytes to store. |
| `decode(file)` | Returns a `Matte`, or fails with a `DecodeError`. It draws the whole matte, and a small file can describe a huge one, so pass `max_pixels` too if the file isn't yours. |
| `render_row(y, edit row)` | Renders one scanline of a `Matte`. Rows can come in any order. |
| `render()` | Renders all of them, as a `Mask`. |
| `render_unpatched_row(y, edit row)`, `stretch_count()`, `patched_pixel_count()` | Show how much the outlines do by themselves. |

`stet run demo/first.stet` stores a soft disk and draws it as text.

## Size and speed

`decode` draws a matte once and keeps its rows packed, so rendering only copies. An open matte takes
memory for its gray pixels: about 70 KB for a clean presenter at 1920 by 1080, and up to about a
megabyte for a wide feather. `encode` and `decode` use several cores, and give the same answers on
any number. `render_row` stays on the caller's thread.

At worst, a call takes about 350 bytes for each pixel while it runs, so allow for that when you
choose `max_pixels`. At 1920 by 1080, encoding a checkerboard takes 600 MB, and a file of 28 KB that
was made to do harm takes 550 MB to open.

`stet build demo/main.stet -o tmp/demo && tmp/demo` prints this table, for made-up masks of 1920 by
1080 (2,073,600 bytes) and a tolerance of 8. Times are for a whole matte, on four x86-64 cores with
AVX-512.

```
     scene  bytes  ratio  stretches  patched    encode   decode   render
 presenter  1,034  2,005        397       13   4.94 ms  0.17 ms  0.03 ms
 defocused  1,562  1,327        262    8,250  11.92 ms  0.68 ms  0.05 ms
  hard_cut    728  2,848        639        0   2.52 ms  0.17 ms  0.03 ms
 noisy_key  1,226  1,691        448       31   4.20 ms  0.19 ms  0.03 ms
loose_hair  9,864    210        993   11,398  10.59 ms  1.27 ms  0.04 ms
     glass  2,628    789        644   36,061   7.61 ms  0.60 ms  0.03 ms
     smoke  5,974    347        617  165,300  32.62 ms  2.57 ms  0.07 ms
```

Rounding the same masks to that tolerance and packing them with xz takes 2 to 11 times as much.

`stet build demo/library.stet -o tmp/library && tmp/library tmp/masks` times a library of 100 mattes.
It encodes each once, and then ten times over opens them all and renders each ten times. That takes
2.4 s and 40 MB, or 4.2 s and 29 MB on one core. The first run saves 270 MB of masks in tmp/masks.

## Grain and dither

Grain on half-clear glass, dither and noise have far too many outlines to store. If they would break
the bound on size, `encode` keeps just the outlines of the clean shapes, so a presenter who stands
apart from the glass still has them.

A *shape* is a joined area of pixels that are over halfway. It's *clean* if most of its edge, holes
included, has 2 pixels' worth of solid just inside it and as much clear just outside. A gray pixel
is worth less the nearer it is to halfway. If the file is still too large, `encode` asks for 8
pixels, then 32 and 128, and at last stores patches alone.

That rule has limits, which only matter in a file that would be too large:
- A shape is judged as a whole. A cutout that touches grain, or has it in its holes, may be left to
  the patches with it.
- A thin or faint shape, such as a wire, counts as grain. So does a small prop beside grain that's
  as coarse as it is.

Such a mask is also slow to encode, since all its outlines are tried first. At 1920 by 1080, a large
grainy glass takes about 0.2 s, and a frame of noise about 1 s.

## How it works

| Step | In src/ |
|-|-|
| Trace the halfway contour, to a 64th of a pixel | contour |
| If the file has come out too large, leave out the contour's grain | grain |
| Give each pixel near the contour to the closest point on it | band |
| Cut the contour into straight stretches, and fit a softness profile to each | outline_fit, profile_fit |
| Draw the outlines in strips, and pack the rows | outline, softness, raster, packed_rows |
| Store each stretch as a step from the last | outline_coding, range_coder |
| Round and store the pixels that are still wrong | rounding, patch_coding, patch_writer, block_reader, patch_model, patch_repeats, patches |
| Only for proofs: what a stream means, and why it's read back | range_reading, outline_reading, patch_reading, repeat_reading, patch_needs, round_trip |

The file's layout is at the top of matte.stet. test/plain has a slow, simple version of the same
steps, which is easier to read first. A change to what the package stores or shows goes there too.

## What's proved, checked and tested

**Proved.** The claims are in matte.stet. They assume that memory doesn't run out, and that parallel
work gives a plain loop's result. None says how long a call takes.
- Whenever `encode` returns a file, `decode` accepts it, with any `max_pixels` that has room for the
  mask. The matte has the mask's size and your tolerance. Every solid or clear pixel is exact, and
  every other is within the tolerance. The proof doesn't rely on the check below.
- In that matte, a pixel that the outlines draw well enough is left as they draw it, and the number
  of patched pixels is exactly the number that they don't.
- That file takes 4,096 bytes or fewer, or else at most a quarter more than the package's own writer
  takes for patches alone.
- `decode` never panics and always ends, whatever bytes it's given. So does rendering any matte that
  it accepted, if you ask for a row that's there and pass a buffer of the matte's width.
- `decode` refuses a file whose checksum is wrong, as it is if any one byte has changed, and a matte
  that has more than `max_pixels`.
- A scanline depends only on the matte and its row number, and not on what the buffer held or which
  rows came before. Rendering one never allocates, and `render` gives the same pixels.

The first three hold whatever outlines are fitted, and whatever is drawn for them. So they don't say
that the outlines are good ones, that any are kept, or that `encode` gets as far as writing them.

**Checked on every call**
- `encode` holds its outlines to the limits that `decode` has, and panics if they're beyond them.
- It also decodes its own result, and panics if a pixel breaks a promise. That's proved not to
  happen, and is kept in case of a fault in the machine.
- `render_row` and `render_unpatched_row` panic on a row number or a buffer size that's wrong.

**Only tested**
- That tracing, fitting and choosing the outlines ends, doesn't panic and stays within the format's
  limits. Writing the file after that is proved to end with no panic.
- That a clean cutout's file is small, and that its edges need next to no patches, even beside
  grain. NOTES.md lists the masks for which that isn't so. No real studio's masks were at hand, so
  all the scenes are made up.
- That `decode` refuses a matte with more than `max_pixels` before it spends memory on it.
- That the renderer draws what the outline model describes, and that no outline is inside out.
- That a stored file goes on giving the same pixels. test/golden has 15 files in version 1 of the
  format, some of them exactly at its limits. Never rewrite them.
- That the package writes the same bytes and shows the same pixels as the version in test/plain,
  which shares only the type `Mask` with it.
- That the answers are the same on 1, 2, 3, 4 and 16 cores.
- That a file that's cut short is refused. Damage that leaves a valid checksum may be accepted, and
  show other pixels.

`stet add` reports about 170 unproved guards and 4 loops, since it doesn't use the claims to count
them. None of those can make `decode` or rendering panic or hang.

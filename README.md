# matte

Stores a studio's cutout masks as outlines with edge softness, and falls back to pixel patches for
hair, glass and smoke. A presenter at 1920 by 1080 takes about a kilobyte, and renders a scanline at
a time.

- Solid (255) and clear (0) pixels come back exactly.
- Every other pixel comes back within the tolerance that you choose, in gray levels. 0 is lossless.
- A pixel is patched only if the stored outlines alone would break one of those two promises.

## Using it

Add the package with `stet add DIR studio/matte`, where DIR is this folder.

```
import studio/matte { Mask }

fn main() {
  mask = Mask.new(6, 1, [0, 0, 70, 190, 255, 255])
  file = matte.encode(mask, tolerance: 8)  // These are the bytes to store.

  stored = matte.decode(file)
  var row = List.filled(stored.width(), u8(0))
  for y in 0..stored.height() {
    stored.render_row(y, edit row)
    Console.print("{row.map(pixel => Int(pixel))}")
  }
}
```

| Call | What it does |
|-|-|
| `Mask.new(width, height, pixels)` | Makes a mask from 8-bit pixels, row by row. Each side can be up to 65,535. |
| `Mask.filled_by(width, height, (x, y) => …)` | Makes one from a function. |
| `encode(mask, tolerance)` | Returns the bytes to store. |
| `decode(file)` | Returns a `Matte`, or fails with a `DecodeError`. It draws the whole matte, and a small file can describe a huge one, so pass `max_pixels` too if the file isn't yours. |
| `render_row(y, edit row)` | Renders one scanline of a `Matte`. Rows can come in any order. |
| `render()` | Renders all of them, as a `Mask`. |
| `render_unpatched_row(y, edit row)`, `stretch_count()`, `patched_pixel_count()` | Show how much the outlines do by themselves. |

`stet run demo/first.stet` stores a soft disk and draws it as text.

## Size and speed

`decode` draws a matte once and keeps its rows packed, so rendering only copies. An open matte takes
memory for its gray pixels: about 70 KB for a clean presenter at 1920 by 1080, and up to about a
megabyte for a wide feather. `encode` and `decode` use several cores, and give the same answers on
any number. `render_row` stays on the caller's thread.

`stet build demo/main.stet -o tmp/demo && tmp/demo` prints this table, for made-up masks of 1920 by
1080 (2,073,600 bytes) and a tolerance of 8. Times are for a whole matte, on four x86-64 cores with
AVX-512.

```
     scene  bytes  ratio  stretches  patched    encode   decode   render
 presenter  1,032  2,009        397       13   2.61 ms  0.11 ms  0.02 ms
 defocused  1,578  1,314        258    8,736   6.04 ms  0.35 ms  0.02 ms
  hard_cut    728  2,848        639        0   1.25 ms  0.11 ms  0.02 ms
 noisy_key  1,224  1,694        448       31   1.86 ms  0.12 ms  0.02 ms
loose_hair  9,854    210        984   11,438   5.51 ms  0.89 ms  0.02 ms
     glass  2,640    785        639   36,105   4.05 ms  0.43 ms  0.02 ms
     smoke  5,902    351        610  166,010  15.43 ms  1.56 ms  0.03 ms
```

Rounding the same masks to that tolerance and packing them with xz takes 2 to 11 times as much.

`stet build demo/library.stet -o tmp/library && tmp/library tmp/masks` times a library of 100 mattes.
It encodes each once, and then ten times over opens them all and renders each ten times. That takes
1.4 s and 40 MB, or 2.0 s and 29 MB on one core. The first run saves 270 MB of masks in tmp/masks.

## How it works

| Step | In src/ |
|-|-|
| Trace the halfway contour, to a 64th of a pixel | contour |
| Give each pixel near the contour to the closest point on it | band |
| Cut the contour into straight stretches, and fit a softness profile to each | outline_fit, profile_fit |
| Draw the outlines in strips, and pack the rows | outline, softness, raster, packed_rows |
| Store each stretch as a step from the last | outline_coding, range_coder |
| Round and store the pixels that are still wrong | rounding, patch_coding, patch_model, patch_repeats, patches |

The file's layout is at the top of matte.stet. test/plain has a slow, simple version of the same
steps, which is easier to read first. A change to what the package stores or shows goes there too.

## What's proved, checked and tested

**Proved**
- For any one pixel, whatever the outlines drew there, the encoder's rule asks for a patch exactly
  when a promise would be broken, and the rounded value that it chooses keeps the promises.
- Rendering a scanline never allocates.

**Checked on every call.** `encode` decodes its own result and compares each pixel with the mask. It
panics instead of returning a file that breaks either of the first two promises.

**Only tested**
- That `encode` always passes that check, and that a file has no patched pixels but those that the
  rule asked for.
- That files are small, and that clean edges need next to no patches. No real studio's masks were at
  hand, so all the scenes are made up.
- That the package writes the same bytes and shows the same pixels as the version in test/plain.
- That the renderer agrees with the outline model, and gives the same rows in any order.
- That a damaged file is refused, and that damage behind a valid checksum causes no panic.

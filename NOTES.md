# Notes

## Open questions about the spec
None.

## Rules that must always hold
1. A fully solid pixel comes back solid, and a fully clear one comes back clear. Every other pixel
   comes back within the tolerance that I asked for.
2. No pixel is patched unless the outlines alone would break rule 1 there. That's judged pixel by
   pixel, against the outlines that are stored, whichever were left out.
3. A clean cutout is stored as outlines, with next to no patches, and is far smaller than its mask.
   That's so even with grain or a rough shape elsewhere in its frame, or with its edge along the
   frame. Rule 4 comes first. README.md lists the limits, apart from those on fades, which are
   below.
4. No file is more than a quarter larger than patches alone, unless it takes 4,096 bytes or fewer.
   "Patches alone" is the file for the same mask and tolerance with no outlines. The rule holds
   whether that has the usual levels or those that this file's patches have.
5. Glass that's all within the tolerance of one gray is about as small whichever gray that is,
   unless it's within the tolerance of clear or solid. README.md has the limits.
6. A damaged file is refused. It never crashes my program. This is about accidents, and not forgery.
7. A stored file always renders to the same pixels. Any change to the renderer's arithmetic or to a
   coding model needs a new version of the format.
8. I can render any scanline of a matte or a view by itself, in any order, and get the same pixels,
   with no allocation. No view of any matte that opened crashes or hangs.
9. Every pixel of a view is less than one gray level from its value, which README.md defines. With a
   black or a white point, that's the new value, which they make from the exact one, unrounded.
10. Neither scaling nor the points make pinholes or haze. A value of 255 stays solid, and a value of
    0 stays clear. Where a footprint is within the frame and my original mask is solid throughout
    the frame's part of the box, the view is solid. Where that part is all clear, so is the view.

### Rule 3's limit on fades
An outline's softness comes in 16 widths for each doubling. So it can match a straight feather of
any whole width up to 32 pixels, an even one up to 64, and a multiple of 4 up to 128. A width between
those is off by up to 4 levels. And none of its curves is steepest at its end, as a gamma's is.

Each row is the worst of several disks at 1920 by 1080, whose radius is 280 for a feather and 400
for a gamma. A mask with no outlines has its solid patched too, and is left out of "Gray patched".

| Fade | Tolerance | No outlines | Gray patched | Bytes |
|-|-:|-|-:|-:|
| The 56 whole feathers from 1 to 99 that match | 1 | | 13% | 2,514 |
| | 2 | | 3% | 1,760 |
| | 3 | | 2% | 1,318 |
| | 4 | | 2% | 1,228 |
| | 8 | | 1% | 524 |
| The other 43 | 1 | 34 of them | 82% | 8,464 |
| | 2 | 33, 35, 66, 70 and 74 | 15% | 8,528 |
| | 3 | | 5% | 3,460 |
| | 4 | | 2% | 2,352 |
| | 8 | | 1% | 522 |
| Whole feathers from 100 to 512 | 1 | 141 of 413 | 48% | 27,532 |
| | 2 | 18, such as 132 and 264 | 21% | 15,958 |
| | 3 | | 10% | 9,218 |
| | 4 | | 9% | 8,466 |
| | 8 | | 2% | 1,790 |
| Ten feathers from 1 to 90, to the power 1/1.8, 1/2.2 or 1/2.4 | 2 | | 98% | 14,492 |
| | 4 | 3 of 30, at 2 or 3 pixels | 54% | 10,406 |
| | 8 | | 31% | 3,842 |
| | 16 | | 24% | 3,870 |
| | 32 | | 7% | 1,760 |
| The same, to the power 1.8 or 2.2 | 2 | | 82% | 11,968 |
| | 4 | | 14% | 9,046 |
| | 8 | | 2% | 1,112 |

## Other rules
- A small loop of the contour whose outline would still need many patches, such as a bright spot on
  a hair, gets no outline and is left to the patches. So is any loop within it.
- `encode` stops at the first file that keeps rule 4, which may not be the smallest. So dither and
  rough shapes keep their outlines in a file that's within the bound anyway. Only grainy glass makes
  it look for a smaller one.
- An outline's softness reaches at most 256 pixels to each side, and the squares of all the reaches
  add up to at most 16 times the frame's area. Patches hold whatever is softer than that.
- For the README's scenes, making a view of the whole frame at 3840 by 2160 or 1280 by 720 and
  rendering every row on one core should take under 12 ms, and under 4 ms for the presenter. That's
  with points or without.
- A file in version 2 may have an anchor of 0. It opens, though `encode` never writes one.
- If several things are wrong, the error names the first of these:
  - For a mask: its width, its height and its number of pixels.
  - For a file: its first four bytes, a size under 14 bytes, its version, its checksum, `max_pixels`
    and its body.
  - For a view: the window's size, its edges, the view's sides and its points.

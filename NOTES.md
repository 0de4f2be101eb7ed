# Notes

## Open questions about the spec
None.

## Rules that must always hold
1. A fully solid pixel comes back solid, and a fully clear one comes back clear.
2. Every other pixel comes back within the tolerance that I asked for.
3. No pixel is patched unless the outlines alone would break rule 1 or 2 there. That's judged pixel
   by pixel, against the outlines that are stored, whichever were left out.
4. A clean cutout is stored as outlines, with next to no patches, and is far smaller than its mask.
   That's so even with grain elsewhere in its frame. These are the rule's limits:
   - At a tolerance of 0, most of a soft edge is patched. At 2, a straight side sometimes is.
   - A feather of 100 pixels or more can have a tenth of its gray patched at a tolerance of 4, and a
     quarter at 2.
   - An antialiased shape that's under about 16 pixels across can have a third of its gray patched,
     or all of it.
   - A ground that's neither solid nor clear to within the tolerance, as in video's range of 16 to
     235, is all patches.
   - Rule 7 comes first. README.md says which shapes lose their outlines to it.
5. I can render any scanline by itself, in any order, and get the same pixels, with no allocation.
6. A damaged file is refused. It never crashes my program. This is about accidents, and not forgery.
7. No file is more than a quarter larger than patches alone, unless it takes 4,096 bytes or fewer.
   "Patches alone" is the file for the same mask and tolerance with no outlines.
8. Every pixel of a view is less than one gray level from its value, which README.md defines. With a
   black or a white point, that's the new value, which they make from the exact one, unrounded.
9. Scaling makes no pinholes and no haze. Where a footprint is within the frame and my original mask
   is solid throughout the frame's part of the box, the view is solid. Where that part is all clear,
   so is the view.
10. A view's scanlines come in any order, with the same pixels and no allocation. No view of any
    matte that opened crashes or hangs.
11. With points of 0 and 255, or none, a view shows exactly the pixels that it did before there were
    points.
12. The points make no pinholes and no haze: a value of 255 stays solid, and a value of 0 stays
    clear.

## Other rules
- A mask's sides go from 0 to 65,535 pixels, since the file holds each in two bytes.
- A small loop of the contour whose outline would still need many patches, such as a bright spot on
  a hair, gets no outline and is left to the patches. So is any loop within it.
- `encode` stops at the first file that keeps rule 7, which may not be the smallest. So grain keeps
  its outlines in a file that's within the bound anyway.
- An outline's softness reaches at most 256 pixels to each side, and the squares of all the reaches
  add up to at most 16 times the frame's area. Patches hold whatever is softer than that.
- A stored file always renders to the same pixels. Any change to the renderer's arithmetic or to a
  coding model needs a new version of the format.
- A view's memory may grow with its sides and the matte's, but not with their areas.
- For the README's scenes, making a view of the whole frame at 3840 by 2160 or 1280 by 720 and
  rendering every row on one core should take under 12 ms, and under 4 ms for the presenter. That's
  with points or without.
- If several things are wrong with a view, the error names the first of the window's size, its
  edges, the view's sides and its points.

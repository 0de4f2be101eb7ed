# Notes

## Open questions about the spec
- **What is the tolerance?** The spec gives no number or unit. Here the caller chooses it for each
  matte, in gray levels of an 8-bit mask, and 0 is lossless.
- **May a nearly clear pixel come back fully clear?** The spec only asks that it stay within the
  tolerance, so it may. The same goes for a nearly solid one.
- **How narrow is "only where"?** It's taken pixel by pixel: a patch never covers a pixel that the
  stored outlines already draw well enough, even between two that they don't.

## Rules that must always hold
1. A fully solid pixel comes back solid, and a fully clear one comes back clear.
2. Every other pixel comes back within the tolerance that I asked for.
3. No pixel is patched unless the outlines alone would break rule 1 or 2 there.
4. A clean cutout is stored as outlines, with next to no patches, and is far smaller than its mask.
5. I can render any scanline by itself, in any order, and get the same pixels, with no allocation.
6. A damaged file is refused. It never crashes my program.

## Other rules
- A mask's sides go from 0 to 65,535 pixels, since the file holds each in two bytes.
- A small loop of the contour whose outline would still need many patches, such as a bright spot on
  a hair, gets no outline and is left to the patches. So is any loop within it.
- A speck that an outline can draw keeps its outline, even if a patch would be smaller. So dithered
  masks store badly, and a checkerboard or lossless noise can be half as large again as its mask.
- An outline's softness reaches at most 256 pixels to each side, and the squares of all the reaches
  add up to at most 16 times the frame's area. Patches hold whatever is softer than that.
- A stored file always renders to the same pixels. Any change to the renderer's arithmetic or to a
  coding model needs a new version of the format.

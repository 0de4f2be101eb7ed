# Notes

## Open questions about the spec
- **What is the tolerance?** The spec gives no number or unit. Here the caller chooses it for each
  matte, in gray levels of an 8-bit mask, and 0 is lossless.
- **May a nearly clear pixel come back fully clear?** The spec only asks that it stay within the
  tolerance, so it may. The same goes for a nearly solid one.
- **How narrow is "only where"?** It's taken pixel by pixel: a patch never covers a pixel that the
  stored outlines already draw well enough, even between two that they don't.
- **Should a grainy area lose its outlines where patches alone are smaller?** Today it keeps them,
  which favors "only where" over "far smaller". A disk of half-clear glass, 800 pixels across with
  a little grain, takes 62 KB at a tolerance of 4, and would take 1 KB as patches alone. `encode`
  could try both and keep the smaller, which would take longer.
- **Does rule 4 have to hold for every clean cutout?** Today it doesn't in these cases, though most
  such files are still small. Closing them would probably take a richer model, and a new format.
  - At a tolerance of 0, most of a soft edge is patched. At 2, a straight side sometimes is.
  - A feather of 100 pixels or more can have a tenth of its gray patched at a tolerance of 4, and a
    quarter at 2.
  - An antialiased shape that's under about 16 pixels across can have a third of its gray patched,
    or all of it.
  - A ground that's neither solid nor clear to within the tolerance, as in video's range of 16 to
    235, is all patches.

## Rules that must always hold
1. A fully solid pixel comes back solid, and a fully clear one comes back clear.
2. Every other pixel comes back within the tolerance that I asked for.
3. No pixel is patched unless the outlines alone would break rule 1 or 2 there.
4. A clean cutout is stored as outlines, with next to no patches, and is far smaller than its mask.
5. I can render any scanline by itself, in any order, and get the same pixels, with no allocation.
6. A damaged file is refused. It never crashes my program.

## Other rules
- A mask's sides go from 0 to 65,535 pixels, since the file holds each in two bytes.
- A small loop of the contour whose outline would still need many patches, such as a bright spot on
  a hair, gets no outline and is left to the patches. So is any loop within it.
- A speck that an outline can draw keeps its outline, even if a patch would be smaller. So dithered
  masks store badly. A checkerboard or lossless noise can be half as large again as its mask, and a
  checkerboard of uneven grays three times as large.
- An outline's softness reaches at most 256 pixels to each side, and the squares of all the reaches
  add up to at most 16 times the frame's area. Patches hold whatever is softer than that.
- A stored file always renders to the same pixels. Any change to the renderer's arithmetic or to a
  coding model needs a new version of the format.

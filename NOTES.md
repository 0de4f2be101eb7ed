# Notes

## Open questions about the spec
- **What is the tolerance?** The spec gives no number or unit. Here the caller chooses it for each
  matte, in gray levels of an 8-bit mask, and 0 is lossless.
- **May a nearly clear pixel come back fully clear?** The spec only asks that it stay within the
  tolerance, so it may. The same goes for a nearly solid one.
- **How narrow is "only where"?** It's taken pixel by pixel: a patch never covers a pixel that the
  stored outlines already draw well enough, even between two that they don't.

## Rules that must always hold
1. A fully solid pixel comes back solid, and a fully clear one comes back clear.
2. Every other pixel comes back within the tolerance that I asked for.
3. No pixel is patched unless the outlines alone would break rule 1 or 2 there.
4. A clean cutout is stored as outlines, with next to no patches, and is far smaller than its mask.
5. I can render any scanline by itself, in any order, and get the same pixels, with no allocation.
6. A damaged file is refused. It never crashes my program.

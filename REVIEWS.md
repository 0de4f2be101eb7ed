# Reviews

## 2027-01-08, at 37be763

I found no wrong pixel, panic or hang. I found three kinds of clean cutout that break NOTES.md's
rule 4 ("stored as outlines, with next to no patches") and aren't among its limits. They cost bytes
and time, and their pixels still keep every promise.

### What I tried
- About 24,500 generated masks: waves, rings, spirals, grays that tie around halfway, and strips of
  up to 65,535 pixels, at any tolerance. A third were compared with test/plain, and the small ones
  were viewed with random windows and points against the exact model.
- About 90 masks built from formulas, at several tolerances, up to 7680 by 4320. The slowest was
  dither at that size, which took 16 s and 2.5 GB to encode. One of 65,535 by 65,535 worked too.
- A presenter beside grain, dots and smoke; a file cut short at each byte, and one given twice;
  windows at the ends of Int; 16 views of one matte in parallel; `encode` and `decode` in a canceled
  task; and the package from another project.

### Bugs, worst first
The disks are in a frame of 1920 by 1080, and r is a pixel's distance from (960, 540). `clamp` keeps
a number between 0 and 1, and each pixel is rounded to the nearest level.

1. **At tolerances of 1 and 2, a lone feathered disk can get no outlines at all.**
   - Input: 255 × clamp(0.5 + (280 - r) / 66), at a tolerance of 2.
   - Right answer: outlines with few patches. The feather is under rule 4's 100 pixels, and the disk
     is none of the shapes that README.md says lose their outlines to the bound on size. With 64 or
     68 in place of 66, it takes 1,366 or 1,188 bytes, and 1,181 or 671 pixels are patched.
   - What it did: 0 stretches, 306,521 patched pixels and 4,938 bytes. Feathers of 70 and 74 go the
     same way, and so does one of 33 on a disk of radius 900 at 3840 by 2160.
2. **A soft edge that was saved with a gamma of 2.2 has a fifth of its gray patched.**
   - Input: 255 × clamp(0.5 + (400 - r) / 10) ^ (1 / 2.2), at a tolerance of 8.
   - Right answer: next to no patches, since it's a large, smooth cutout and rule 4 has no limit for
     the shape of a fade. Without the gamma, it takes 232 bytes and 2 pixels are patched.
   - What it did: 5,545 patched pixels for 24,936 gray ones, and 2,520 bytes. At a tolerance of 16
     there are still 4,973. With a feather of 3 and a tolerance of 4, half of the gray is patched.
3. **A soft edge that runs along the frame is all patched, as in a tightly cropped prop.**
   - Input: a mask of 300 by 200 that's solid but for its outermost pixels, which are 180, at a
     tolerance of 8.
   - Right answer: next to no patches, by rule 4. With one clear pixel all around it, 2 are patched.
   - What it did: 996 patched pixels, which is all its gray. This does little harm, since the file
     takes only 72 bytes.

### For the owner to decide
1. **Should points of 16 and 235 fully mend a mask in video's range that was stored with a
   tolerance?** Today they may not. Only 0 and 255 are stored exactly, and the points act on what was
   stored. That's as README.md defines a view, and the ticket's cases all have a tolerance of 0.
   - The mask `16 89 162 235` at a tolerance of 4 gives `2 86 170 254`. A whole presenter goes the
     same way, so her ground is hazy and her body isn't solid.
   - Her ground and body are 1 and 255 at a tolerance of 8, and 10 and 243 at 12.
   - Points of 16 plus the tolerance and 235 minus it gave 0 and 255 at each tolerance that I tried.
2. **Should `decode` have a limit when `max_pixels` is left out?** A sound file of 344 bytes opens as
   65,535 by 65,535, for which `render` needs 4.3 GB.
3. **Is it enough to refuse accidental damage?** I flipped each of 8,008 bits of a file and redid its
   checksum. `decode` accepted 60 of those files, and 15 of them showed another picture.
4. **May a cutout lose its outlines when grain touches it?** With random dither in the left 400
   columns, the presenter keeps hers. In 520, it touches her elbow and she goes to the patches. Her
   pixels are right either way.

## 2027-01-08, at 89396ea, a second look

I looked where the review above didn't, and found no wrong pixel, panic or hang either. I found two
more bugs in how a mask is stored. Their pixels keep every promise.

### What I tried
- Masks from a real rasterizer, Cairo: lettering, stars, rings and wipes, plain, inverted, blurred,
  enlarged or passed through JPEG. Then 1,685 random scenes of such shapes and grain, at three
  tolerances each, with every pixel checked.
- One mask at many tolerances, and a clean cutout beside about 100 kinds of fog, mosaic and rough
  shape. Storing a rendered matte again, and encoding seven masks at once.
- Other builds. With `--no-avx512`, `--dev` or `--min`, tests/answers.stet prints the same. The
  tests of the golden files and of views' pinned pixels pass as JavaScript and as Wasm.
- The views' time limits when mirrored or flipped, with points and without. The medians met them,
  though narrowly without AVX-512, in a noisy run: 3.85 ms of 4, and 11.65 of 12.
- README.md's worst case for memory. My costliest hostile file took 341 bytes a pixel, so it holds.

### Bugs, worst first
The frame is 1920 by 1080. As in the ticket on glass (954c138), s starts at 1, and before each pixel
becomes s × 48,271 mod 2,147,483,647. r is a pixel's distance from (1400, 540), and q from
(480, 540). `clamp` and the rounding are as above, with halves going up.

1. **Grainy glass can take 23 times the bytes at a looser tolerance.**
   - Input: (122 + s mod 9) × clamp(400.5 - r), which is that ticket's first case, but at README.md's
     usual tolerance of 8 in place of 4.
   - Right answer: about 2,682 bytes or fewer. That's its file at 4, whose pixels are within 8 too.
     No written rule bounds this, but the ticket called 65,936 bytes for this very mask a fault.
   - What it did: 62,676 bytes. It takes 68,636 at a tolerance of 5, 2,096 at 10, 68,158 at 11, and
     still 59,486 at 127. At 4, with 126 in place of 122, it takes 68,782.
2. **A clean cutout loses its outlines to a rough-edged shape that's well apart from it.**
   - Input: 255 where q < 400, plus 255 × clamp(400.5 + (s mod 9 - 4) / 4 - r), with exact division,
     at a tolerance of 16. That's a hard disk, 120 pixels from a solid one with a grainy edge.
   - Right answer: the hard disk keeps its outlines, by rule 4 ("even with grain elsewhere in its
     frame"). Alone, it has no patches. It isn't thin, faint or small, and touches no grain. Rule 7
     doesn't stand in the way: given just its outlines, the package's writer makes 3,856 bytes.
   - What it did: 0 stretches, all 502,605 of that disk's pixels patched, and 4,460 bytes.
   - It happens at 8 too. Take 255 × clamp(150.5 - q), beside a soft disk whose pixels were doubled:
     255 × clamp(0.5 + (200 - d) / 3), where d is the distance of (x / 2, y / 2), rounded down, from
     (700, 270). That gets 0 stretches and 4,052 bytes, where the clean disk's outlines give 3,134.

### For the owner to decide
1. **Should README.md warn against storing a rendered matte again?** Each round keeps the tolerance
   against its own input, but the error adds up. At 8, the presenter's worst pixel is 16 levels from
   her first mask after two rounds, 30 after five and 79 after twenty.
2. **Is a mask that was enlarged from a smaller one still a clean cutout?** README.md's presenter,
   with each pixel doubled to 3840 by 2160, gets no outlines at a tolerance of 8: 1,702,164 patched
   pixels and 9,828 bytes, against 20 and 1,448 when she's drawn at that size. `hard_cut` gets none
   when it's doubled with bilinear filtering. Rule 7 comes first, so I didn't count it as a bug.

The ticket on glass seems to have settled questions 2 and 3 of the review above: "We open our own
files", and "A CRC-32 is enough".

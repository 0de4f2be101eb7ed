# matte

A *matte* is a gray mask that says how much of each pixel belongs to the foreground, from 0 for
clear to 255 for solid. This package is for a studio that keeps thousands of them. It stores each as
outlines with soft edges, and adds patches of pixels where those aren't enough, as for hair, glass
and smoke. A presenter at 1920 by 1080 takes about a kilobyte, and renders a scanline at a time, at
its own size or any other.

You choose a *tolerance* in gray levels, and the package makes four promises:
- Solid and clear pixels come back exactly.
- Every other pixel comes back within the tolerance, so a tolerance of 0 loses nothing. Within it, a
  nearly clear or nearly solid pixel may come back fully so.
- A pixel is patched only if the stored outlines alone would break one of those two promises.
- A file is at most a quarter larger than *patches alone*, which is the same file with no outlines,
  unless it takes 4,096 bytes or fewer.

## Storing a mask and rendering it

In your own project, run `stet add DIR studio/matte`, where DIR is this folder. Then put this in
src/main.stet, and run it with `stet run src/main.stet`.

```
import studio/matte { Mask }

fn main() {
  mask = Mask.new(6, 2, [0, 0, 70, 190, 255, 255, 0, 40, 130, 220, 255, 255])
  file = matte.encode(mask, tolerance: 8)  // These are the bytes to store.

  stored = matte.decode(file)
  var row = List.filled(stored.width(), u8(0))
  for y in 0..stored.height() {
    stored.render_row(y, edit row)
    Console.print("{row.map(pixel => Int(pixel))}")
  }
}
```

It prints the mask's two rows. Each 0 and 255 is exact, and each gray is within 8 levels.

```
[0, 0, 68, 185, 255, 255]
[0, 34, 131, 227, 255, 255]
```

**Keep the stored file, and don't store a rendered matte again.** The tolerance is from the mask that
`encode` is given, so each round can add that much error to the last one's.

In this folder, `stet run demo/first.stet` stores a soft disk and draws it as text.

## The calls

| Call | What it does |
|-|-|
| `Mask.new(width, height, pixels)` | It makes a mask from 8-bit pixels, row by row, or fails with a `BadMask`. Each side can be from 0 to 65,535. |
| `Mask.filled_by(width, height, (x, y) => …)` | It makes a mask from a function. |
| `encode(mask, tolerance)` | It returns the bytes to store. |
| `decode(file)` | It returns a `Matte`, or fails with a `DecodeError`. It draws the whole matte, and a small file can describe a huge one, so pass `max_pixels` too if the file isn't yours. |
| A matte's `width()`, `height()` and `tolerance` | They give the size and the tolerance that it was stored with. |
| `render_row(y, edit row)` | It renders one scanline of a matte. Rows can come in any order. |
| `render()` | It renders all of them, as a `Mask`. |
| `render_unpatched_row(y, edit row)`, `stretch_count()`, `patched_pixel_count()` | They show how much the outlines do by themselves. A *stretch* is one straight piece of an outline. |
| `bounds(level)` | It returns the smallest rectangle of whole pixels that holds every pixel shown above a gray level, or none. Patches count. |
| `view(window, width, height)` | It returns a `View` of any part of the matte at any size, or fails with a `ViewError`. Add `mirror: true`, `flip: true` or both to reverse it, and `black_point`, `white_point` or both to mend its edge. [Views](#views) has the rules. |
| `whole_frame()`, a `Bounds`' `window()` | Each returns a `Window` for a view. |
| A view's `width()`, `height()`, `render_row(y, edit row)` and `render()` | They work as a matte's do. |

## What's proved, checked and tested

### Proved

The compiler has proved these for every input. The claims are in matte.stet, src/view.stet and
src/bounds.stet. They assume that memory doesn't run out, that the caller's task isn't canceled, and
that work on several cores gives the same result as on one. None says how much time or memory a call
takes.

*Storing a mask.* These hold whenever `encode` returns a file. That it always does, and that it
keeps any good outlines, is only tested.
- `decode` accepts the file, with any `max_pixels` that has room for the mask. The matte has the
  mask's size and your tolerance. Every solid or clear pixel is exact, and every other is within the
  tolerance.
- A pixel that the outlines draw well enough is left as they draw it, and `patched_pixel_count` is
  exactly the number that they don't.
- The file takes 4,096 bytes or fewer, or else at most a quarter more than this package would write
  for patches alone, both with the usual levels of gray and with the file's own
  (see [Glass](#glass)).

*Opening a file*
- `decode` never panics and always ends, whatever bytes it's given.
- It refuses a file whose checksum is wrong, as it is if any one byte has changed.
- It refuses a matte that has more than `max_pixels`.

*Rendering a matte or a view*
- Rendering never panics and always ends, if you ask for a row that's there and pass a buffer of the
  right width.
- A scanline doesn't depend on what the buffer held or which rows came before, and `render` gives
  the same pixels.
- `render_row` never allocates. The compiler checks that in this package's own build, but not in
  your program's or in JavaScript.

*Views and bounds.* [Views](#views) says what a pixel's value, box and footprint are.
- `view` and `bounds` never panic and always end.
- A view is refused exactly when its window or a side is out of range, or its black point isn't
  below its white point. Otherwise it has the size that you asked for.
- Each of its pixels is less than one gray level from its value, after the black and white points.
  So with any points, a value of 255 stays solid and a value of 0 stays clear.
- Mirroring and flipping give exactly the same pixels in reverse order, with any points.
- Scaling makes no pinholes or haze, with any points. A view's pixel is solid if the mask that you
  encoded is all solid under its box, and clear if it's all clear there. That's for a pixel whose
  footprint is within the frame.
- `bounds` returns the smallest rectangle that holds every pixel shown above the level, and none
  only if there's no such pixel.

Values and bounds come from the stored matte, whose grays may differ from your mask's by the
tolerance. The points multiply that difference.

### Checked on every call

- `encode` holds its outlines to the limits that `decode` has, and panics if they're beyond them.
- It also decodes its own result, and panics if a pixel breaks a promise. That's proved not to
  happen, and is kept in case of a fault in the machine.
- `render_row` and `render_unpatched_row` panic on a row number or a buffer size that's wrong. So
  does a view's `render_row`.

### Only tested

- Tracing, fitting and choosing the outlines ends, doesn't panic and stays within the format's
  limits. Writing the file after that is proved to end with no panic.
- A clean cutout's file is small, and its edges need next to no patches, even beside grain, rough
  shapes or the frame. [Limits](#limits) lists the masks for which that isn't so. No real studio's
  masks were at hand, so all the scenes are made up.
- Feathers and gammas are no worse than NOTES.md's figures. test/fade_limits.stet holds most of
  them, and slow/wide_feathers.stet, which is run by hand, holds those for wide feathers.
- `encode` finds the gray of grainy glass, and its file is small.
- `decode` refuses a matte with more than `max_pixels` before it spends memory on it.
- A file that's cut short is refused. Damage that leaves a valid checksum may be accepted, and show
  other pixels.
- The error for a mask, a file or a view names the right fault.
- The renderer draws what the outline model describes, and no outline is inside out.
- A stored file goes on giving the same pixels.
- The package writes the same bytes and shows the same pixels as the slow version in test/plain.
- A view with no points, or with 0 and 255, rounds each value the way that it always has.
- `whole_frame` and `window` give the right windows.
- The answers are the same on 1, 2, 3, 4 and 16 cores.

Times and memory were measured by hand, and no test holds them.

`stet add` reports about 200 unproved guards and 5 loops, since it doesn't use the claims to count
them. None of those can make `decode`, `bounds`, a view or rendering panic or hang.

## Views

A view shows any part of a matte at any size. This one crops a matte to its subject.

```
import studio/matte { Mask, Matte }

// Fills a thumbnail with the subject. Its longer side has `side` pixels, and it keeps its shape.
fn thumbnail(stored: Matte, side: Int) -> Mask? {
  subject = try stored.bounds(level: 0)
  longer = max(subject.width, subject.height)
  width = (side * subject.width).ceil_div(longer)
  height = (side * subject.height).ceil_div(longer)
  stored.view(subject.window(), width, height).render()
}
```

`stet run demo/thumbnail.stet` runs that on a presenter.

A view borrows its matte, and any number can share one. `render_row` works in the view's own
buffers, so keep the view in a `var`, and make one for each thread. A view's memory grows only with
its width and the matte's, and is under 10 MB at the most.

### A view's pixels

A `Window { left, top, width, height }` is in 256ths of a matte pixel, and is scaled to fill the
view. It may lie partly or wholly beyond the frame. It's refused if its width or height is 0 or
less, or an edge is over 1,000,000 pixels from 0. A view's sides go from 0 to 65,535 pixels.

Matte pixel (x, y) is the square from (x, y) to (x + 1, y + 1), with the gray that the matte shows.
1. Cut the window into equal rectangles, one for each view pixel. That's the pixel's *footprint*.
2. Its *box* is the footprint, widened about its center to one matte pixel in each direction in
   which it's narrower.
3. Its *value* is the average gray, by area, over the part of the box that's within the frame, times
   the share of the footprint that's within the frame. With no such share, it's 0.
4. The black and white points give it a new value. One at or below the black point becomes 0, one at
   or above the white point becomes 255, and one between becomes
   (value - black) × 255 / (white - black).
5. The view shows that value, rounded either up or down. A whole number is shown exactly.

### Black and white points

Each point is a gray level. If left out, the black point is 0 and the white point is 255, which
change nothing. Raising the black point chokes the edge, lowering the white point spreads it, and
bringing them together hardens it. A black point that isn't below the white point is refused.

```
choked = stored.view(window, 1920, 1080, black_point: 64)
from_video = stored.view(window, 1920, 1080, black_point: 16 + 4, white_point: 235 - 4)
```

The points act on the stored matte, so **move each one inward by the tolerance.** `from_video` is for
a mask in video's range of 16 to 235 that was stored at a tolerance of 4.

The points belong to the view alone, and don't change the matte or its bounds. They act on the value
before it's rounded, so hardening a soft edge doesn't band it.

## Limits

The four promises hold for every mask. These limits are about how small its file is, and how much of
it is left to the patches.

### Clean cutouts

A clean cutout needs next to no patches, except in these cases and in those of the later sections:
- At a tolerance of 0, most of a soft edge is patched. At 2, a straight side sometimes is.
- Some straight feathers, and edges that were saved with a gamma, can have much of their gray
  patched, or get no outlines. NOTES.md has the measured figures.
- An antialiased shape that's under about 16 pixels across can have a third of its gray patched, or
  all of it.
- A ground that's neither solid nor clear to within the tolerance, as in video's range of 16 to 235,
  is all patches.

### Glass

Patches round to levels that are as far apart as the tolerance allows. Grain that lies across two
levels would take a bit for each pixel. So `encode` looks for a narrow range of grays that the mask
keeps going back and forth in, and moves the levels to put one in its middle. It also leaves out the
outlines of glass, which is any shape that stays short of solid behind most of its edge. Each is done
only if it makes the file smaller. A grainy disk that's 800 pixels across takes at most about 3 KB,
whatever its gray, at a tolerance of 4 or more that covers its grain.

A file whose levels were moved is in version 2 of the format, which older copies of this package
refuse. Every other file is in version 1.

That has limits:
- A file has one set of levels, which suits the pane with the most grain. A pane of another gray may
  still take a bit for each pixel, and so may the grain on a pane's soft edge.
- Grain that's wider than the tolerance, or partly within the tolerance of clear or solid, can take
  as much.
- The search goes along every third row, so it can miss a pane that's only a pixel or two thick.

### Grain, dither and rough edges

Grain on half-clear glass, dither and noise have far too many outlines to store. If they would break
the bound on size, `encode` keeps just the outlines of the clean shapes, so a presenter who stands
apart from the glass still has them.

A *shape* is a joined area of pixels that are over halfway. It's *clean* if most of its edge, holes
included, has 2 pixels' worth of solid just inside it and as much clear just outside. A gray pixel
is worth less the nearer it is to halfway. If the file is still too large, `encode` asks for 8
pixels, then 32 and 128, and at last stores patches alone.

Before it asks for more, it tries leaving out the *rough* shapes, such as one with a ragged edge or
doubled pixels. To tell, it fits a shape at a tolerance of 8, and counts one for each pixel that the
outline misses and two for each stretch. The shape is rough if that's more than 32 plus a quarter of
the pixels along its edge.

Those rules have limits, which only matter in a file that would be too large:
- A shape is judged as a whole. A cutout that touches grain, or has it in its holes, may be left to
  the patches with it.
- A thin or faint shape, such as a wire, counts as grain. So does a small prop beside grain that's
  as coarse as it is.
- A clean shape that's mostly tight curves, such as a seven-lobed star 60 pixels across, counts as
  rough. So may an edge with a gamma.
- A mask that was enlarged from a smaller one isn't a clean cutout. It may count as rough, and get
  no outlines.

Such a mask is also slow to encode, since all its outlines are tried first. At 1920 by 1080, a large
grainy glass takes about 0.4 s, and a frame of noise 1 or 2 s.

### Edges along the frame

Gray beside the frame is a soft edge of its own if it rises inward over twice as fast as it changes
along the frame. So a tightly cropped prop needs next to no patches. Any other gray there is taken to
belong to an edge that crosses the frame, and the shape is cut off sharply.

An outline can't leave the frame. So if a crop has cut off a fade's halfway point, as in
`200 210 220 …`, the rest of that fade may be patched. So is a border of one gray that's two or more
pixels wide.

## Size, speed and memory

`decode` draws a matte once and keeps its rows packed, so rendering only copies. An open matte takes
memory for its gray pixels: about 70 KB for a clean presenter at 1920 by 1080, and up to about a
megabyte for a wide feather. `encode` and `decode` use several cores, and give the same answers on
any number. `render_row` stays on the caller's thread.

At worst, a call takes about 350 bytes for each pixel while it runs, so allow for that when you
choose `max_pixels`. At 1920 by 1080, encoding a checkerboard takes 600 MB, and a file of 28 KB that
was made to do harm takes 550 MB to open.

`stet build demo/main.stet -o tmp/demo && tmp/demo` prints this table, for made-up masks of 1920 by
1080 (2,073,600 bytes) and a tolerance of 8. Times are for a whole matte, on four x86-64 cores with
AVX-512.

```
     scene  bytes  ratio  stretches  patched    encode   decode   render
 presenter  1,034  2,005        397       13   4.94 ms  0.17 ms  0.03 ms
 defocused  1,536  1,350        261    8,087  11.92 ms  0.68 ms  0.05 ms
  hard_cut    728  2,848        639        0   2.52 ms  0.17 ms  0.03 ms
 noisy_key  1,226  1,691        448       31   4.20 ms  0.19 ms  0.03 ms
loose_hair  9,864    210        993   11,398  10.59 ms  1.27 ms  0.04 ms
     glass  2,628    789        644   36,061   7.61 ms  0.60 ms  0.03 ms
     smoke  5,974    347        617  165,300  32.62 ms  2.57 ms  0.07 ms
```

Rounding the same masks to that tolerance and packing them with xz takes 2 to 11 times as much.

`stet build demo/library.stet -o tmp/library && tmp/library tmp/masks` times a library of 100 mattes.
It encodes each once, and then ten times over opens them all and renders each ten times. That takes
2.4 s and 40 MB, or 4.2 s and 29 MB on one core. The first run saves 270 MB of masks in tmp/masks.

### Views' times

`stet build demo/views.stet -o tmp/views && tmp/views` prints these times, for the same scenes on
one x86-64 core with AVX-512. Each is for making a view of the whole frame and rendering every row,
apart from the last column, which is for `bounds`. The points are 16 and 235. These are the best of
ten runs on a shared machine, where other work can nearly double them. It's slower than the one that
the times above are from, so don't compare the two tables.

```
     scene  3840 by 2160  with points  1280 by 720  with points   bounds
 presenter       2.35 ms      2.50 ms      0.67 ms      0.73 ms  0.11 ms
 defocused       6.81 ms      7.41 ms      1.15 ms      1.27 ms  0.11 ms
  hard_cut       2.02 ms      2.11 ms      0.76 ms      0.69 ms  0.11 ms
 noisy_key       2.41 ms      2.48 ms      0.69 ms      0.72 ms  0.11 ms
loose_hair       2.97 ms      3.19 ms      0.81 ms      0.85 ms  0.12 ms
     glass       2.79 ms      2.97 ms      0.78 ms      0.83 ms  0.11 ms
     smoke       6.79 ms      7.69 ms      1.54 ms      1.71 ms  0.11 ms
```

They're quick because most of a matte is flat. A frame of noise takes about 45 ms at 3840 by 2160,
or 60 ms with points. Where a box is over two of the matte's rows, points need finer sums, so the
presenter at 640 by 360 takes 1.8 ms with them and 0.4 ms without.

## Working on the package

NOTES.md has the rules that must always hold. A change has to pass `stet prove --thorough`, and then
`stet test --thorough --scripts`.

matte.stet, src/view.stet and src/bounds.stet have the public calls, and a file's layout is at the
top of src/header.stet. The work is done in these steps.

| Step | In src/ |
|-|-|
| Try several ways to store a mask, to find a small file | file_search |
| Trace the halfway contour, to a 64th of a pixel | contour, frame_edge |
| Find the gray of any grainy glass | flicker |
| Choose which shapes lose their outlines | shapes |
| Give each pixel near the contour to the closest point on it | band |
| Cut the contour into straight stretches, and fit a softness profile to each | outline_fit, profile_fit |
| Draw the outlines in strips, and pack the rows | outline, softness, raster, packed_rows |
| Store each stretch as a step from the last | outline_coding, range_coder |
| Round and store the pixels that are still wrong | rounding, patch_coding, patch_writer, block_reader, patch_model, patch_repeats, patches |
| Put the file together, and check it | body, header, final_check |
| Scale the rows for a view, give it its points, and find the subject | view, axis, scaling, points, view_scales, bounds |
| Only for proofs: a view's exact values, and why it's near them | view_value, view_accuracy, weight_facts |
| Only for proofs: the promises, what a stream means, and why it's read back | promises, range_reading, outline_reading, patch_reading, repeat_reading, patch_needs, round_trip |

### Where tests go

| Place | What belongs there |
|-|-|
| x.tests, beside x.stet | These test one module, and can see its private names. |
| tests/ | These .tests files use only the public calls. `stet test` runs them. |
| tests/helpers/ | This has what the tests and scripts share: made-up masks, storing one, checking the promises and loading a golden file. |
| test/ | Each file directly in it is a script, for full-size masks or several cores. `stet test --scripts` builds and runs them. |
| test/plain/ | This is the *plain version*, a slow and simple one of the same steps, which is easier to read first. It shares only the type `Mask` with the package. A change to what the package stores or shows goes there too. |
| test/golden/ | This has 15 stored files in version 1 of the format, some of them exactly at its limits, and 2 in version 2. Never rewrite them. |
| slow/ | These scripts take minutes, so build and run them by hand. |

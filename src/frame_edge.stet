// The rule for a shape that reaches the frame.
//
// Everything beyond the frame counts as clear, so the shape's contour is closed along it. But that
// clear isn't part of the picture, and the drop to it says nothing of how soft the edge is. So a
// crack on the frame is judged from within, as one of two kinds:
// - It's a *soft edge* of its own if the gray rises inward over twice as fast as it changes along
//   the frame, as on a tightly cropped prop. Its fade is taken to go on at the same slope.
// - Otherwise it's *cut off*, and any gray there belongs to some other edge, which crosses the
//   frame. It's fitted as a hard edge. Its point is on the frame, its inner pixel counts as solid,
//   and band.stet gives it none of the gray around it.
//
// The frame may also hide part of the fade of a stretch that's near it. `Poll.allow_for_frame` then
// lets that side reach as far as the other does.

part of contour

fn Crack.is_on_frame(self, mask: Mask) -> Bool {
  not (0 <= @x + @out_x < mask.width and 0 <= @y + @out_y < mask.height)
}

pub inline fn Crack.is_cut_off(self, mask: Mask) -> Bool {
  @is_on_frame(mask) and @slope_within(mask) <= @twice_sideways_slope(mask).abs()
}

// The slope between the inner pixel and the next one in.
inline fn Crack.slope_within(self, mask: Mask) -> Int { @pixel(mask, -1) - @pixel(mask, 0) }

// How much darker an edge gets for each pixel outward.
pub inline fn Crack.slope(self, mask: Mask) -> Int {
  if @is_on_frame(mask) and not @is_cut_off(mask) { @slope_within(mask) } else { @drop(mask) }
}

// The gray that the inner pixel is fitted as.
pub inline fn Crack.inner_sample(self, mask: Mask) -> u8 {
  if @is_cut_off(mask) { solid } else { mask.at(@x, @y) }
}

// The halfway offset of a crack that's on the frame. An outline can't leave the frame, even if the
// fade's halfway point has.
fn Crack.offset_at_frame(self, mask: Mask) -> Int {
  if @is_cut_off(mask) { return half_pixel }
  if @is_sharp(mask) { return @offset_by_area(mask) }
  min((2 * @pixel(mask, 0) - solid) * half_pixel / @slope_within(mask), half_pixel)
}

// Runs of rounded pixels, which are laid over what the outlines draw.

// A patch covers `size` pixels of one row, from column x. Their values begin at `start`.
data Patch { x: u16, size: u16, start: Size }

// It's built a row at a time, from the top. `row_starts` says where each row's patches begin.
pub type Patches { patches: List<Patch>, pixels: List<u8>, row_starts: List<Size> }

pub fn Patches.new() -> Patches { Patches { patches: [], pixels: [], row_starts: [0] } }

// Adds a pixel to the row that's being built. It joins the last patch if it's next to that.
pub fn Patches.add_pixel(edit self, x: u16, pixel: u8) {
  last = @patches.size - 1
  is_in_row = last >= @row_starts[@row_starts.size - 1]
  if is_in_row and @patches[last].x + @patches[last].size == x {
    @patches[last].size += 1
  } else {
    @patches.push(Patch { x, size: 1, start: @pixels.size })
  }

  @pixels.push(pixel)
}

pub fn Patches.end_row(edit self) { @row_starts.push(@patches.size) }

pub fn Patches.pixel_count(self) -> Size { @pixels.size }

pub fn Patches.draw_row(self, y: Int, edit row: [u8]) {
  for Patch { x, size, start } in @patches[@row_starts[y]..@row_starts[y + 1]] {
    row[x..Int(x) + size].copy_from(@pixels[start..start + size])
  }
}

// The outline model of a matte.

pub const fraction_bits = 6
pub const units_per_pixel = 1 << fraction_bits

// A position in 64ths of a pixel, from the center of the top left pixel. y grows downward.
pub data Point { x: Int, y: Int }

// The fixed-point scales that a view works in. A name that ends in `whole` or `level` is the number
// that stands for 1, or for one gray level.
//
// The code and the proofs about it share these. What a pixel should be, in view_value.stet, uses
// none of them, so a wrong one can't pass unnoticed.

// What the weights add up to, down and across. The proof that a pixel is within a level of its
// value needs every bit of both, for a box of 65,535 by 65,535.
pub const row_whole = 1 << 24
pub const column_whole = 1 << 32

// A *sum* adds up a column's pixels by the rows' weights. It just fits in a u32.
pub const solid_sum = 255 * row_whole

// A *fine sum* has weights that are this many times finer. It fits in a u64.
pub const fineness = 1 << 24
pub const fine_whole = row_whole * fineness

// A *total* adds up sums by the columns' weights. It just fits in a u64.
pub const total_level = row_whole * column_whole
pub const solid_total = 255 * total_level

// The points multiply a total by their *gain*. They first divide it by this, which leaves it
// *trimmed*, so that the product is a total again.
pub const gain_whole = 1 << 24
pub const trimmed_level = total_level / gain_whole

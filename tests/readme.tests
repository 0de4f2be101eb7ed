import matte { Mask }
import ./helpers/storing { store_and_open }

test "README.md's first example shows the rows that are printed beside it" {
  mask = Mask.new(6, 2, [0, 0, 70, 190, 255, 255, 0, 40, 130, 220, 255, 255])
  expect store_and_open(mask, 8).render()
    == Mask.new(6, 2, [0, 0, 68, 185, 255, 255, 0, 34, 131, 227, 255, 255])
}

import ./paintings
import ./wall { Mark, broken_dates }

// Nothing else on the wall is painted with this brush.
pub fn is_water(mark: Mark) -> Bool { mark.brush.pigment == :azurite and mark.brush.opacity == 1.2 }

test "on the real wall, the river is unbroken from the newest date to 32,000 years ago" {
  waters = paintings.paint(u32(each(1, 2))).marks.filter(is_water)
  expect broken_dates(waters, 2400, 32_000) == []
}

import ./wall { Mark }

// The wash of color that runs from an animal's rump to its muzzle. Each painting of one has one.
pub fn is_coat(mark: Mark) -> Bool {
  mark.brush == coat_brush(mark.brush.pigment, mark.brush.span)
}

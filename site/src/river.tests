import ./wall { Mark }

// Nothing else on the wall is painted with this brush.
pub fn is_water(mark: Mark) -> Bool { mark.brush.pigment == :azurite and mark.brush.opacity == 1.2 }

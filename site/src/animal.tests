import shading { Vec2 }
import ./wall { Mark }

// The wash of color that runs from an animal's rump to its muzzle. Each painting of one has one.
pub fn is_coat(mark: Mark) -> Bool {
  mark.brush == coat_brush(mark.brush.pigment, mark.brush.span)
}

// A place on an animal's coat. `percent` runs from its rump to its muzzle.
pub fn on_coat(wall: Wall, coat: Mark, percent: Int) -> Vec2 {
  rung = Int(coat.first) + Int(coat.end - coat.first) * percent / 200 * 2
  wall.corners[rung].at.mix(wall.corners[rung + 1].at, 0.5)
}

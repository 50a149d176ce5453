import shading { Vec2 }
import ./wall { Mark }

// The wash of color that runs from an animal's rump to its muzzle. Each painting of one has one.
pub fn is_coat(mark: Mark) -> Bool {
  mark.brush == coat_brush(mark.brush.pigment, mark.brush.span)
}

// A place on an animal's coat. `percent` runs from its rump to its muzzle.
pub fn on_coat(wall: Wall, coat: Mark, percent: Int) -> Vec2 {
  rung = Int(coat.first) + Int(coat.end - coat.first) * percent / 200 * 2
  wall.corners[rung].at.mix(wall.corners[rung + 1].at, 0.5)
}

// An animal's head and body, with their outline, hair, ear and beard. It's painted as its legs, a
// pale wash, its coat and outline, its tail, dabs for its hair and face, and then any horns, trunk
// and tusks.
pub fn head_and_body(marks: [Mark]) -> List<Mark> {
  coat = marks.find_where(is_coat) else panic("the animal has no coat")
  hair = marks.find_where(is_dab) else panic("the animal has no face")
  count = marks[hair..].find_where(mark => not is_dab(mark)) else marks[hair..].size
  marks[coat - 1..hair - 1] + marks[hair..hair + count]
}

pub fn is_dab(mark: Mark) -> Bool { mark.end - mark.first == 4 }

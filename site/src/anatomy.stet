// Five animals on one body plan, so that any of them can be blended into the next. Each faces right
// and stands on the origin, with y running up, and is about 100 units long.
import shading { Vec2, mix, vec2 }
import ./wall { Pigment }

// `back` and `belly` run side by side from the rump to the muzzle. `horn` is measured from the top
// of the head, and `tail` from the rump. The numbers are sizes, and 0 leaves a part out.
pub data Anatomy {
  coat: Pigment,
  back: List<Vec2>,
  belly: List<Vec2>,
  horn: List<Vec2>,
  tail: List<Vec2>,
  leg: F32,
  horn_radius: F32 = 0,
  tines: F32 = 0,
  mane: F32 = 0,
  shag: F32 = 0,
  cape: F32 = 0,
  beard: F32 = 0,
  spots: F32 = 0,
  tusks: F32 = 0,
}

// Where the parts are joined on, as indexes of `back` and `belly`.
pub const haunch = 1
pub const shoulder = 4
pub const poll = 7
pub const nose = 9

pub const goat = Anatomy {
  coat: :umber,
  back: path([
    -36, 52, -29, 61, -14, 60, 0, 59, 14, 62, 23, 67, 29, 75, 36, 83, 45, 80, 54, 70, 55, 66,
  ]),
  belly: path([
    -36, 48, -28, 37, -14, 35, 0, 31, 14, 34, 27, 44, 33, 57, 38, 66, 43, 66, 50, 63, 54, 64,
  ]),
  horn: path([2, -2, 0, 14, -12, 25, -27, 23, -35, 10]),
  tail: path([0, 0, -6, 3, -9, 11]),
  leg: 1,
  horn_radius: 4.2,
  beard: 13,
  shag: 4,
}

pub const deer = Anatomy {
  coat: :red_ochre,
  back: path([
    -42, 60, -34, 69, -16, 68, 2, 67, 18, 71, 28, 77, 35, 88, 42, 99, 52, 98, 64, 92, 67, 89,
  ]),
  belly: path([
    -42, 56, -33, 45, -17, 44, 0, 39, 17, 40, 31, 51, 39, 69, 45, 84, 52, 86, 62, 86, 66, 87,
  ]),
  horn: path([2, -1, -7, 12, -17, 24, -20, 38, -13, 51]),
  tail: path([0, 0, -6, -2, -9, -9]),
  leg: 0.9,
  horn_radius: 2.8,
  tines: 16,
  spots: 2.3,
}

pub const horse = Anatomy {
  coat: :yellow_ochre,
  back: path([
    -48, 52, -38, 66, -16, 64, 2, 60, 18, 65, 29, 74, 40, 82, 52, 84, 61, 76, 71, 62, 72, 57,
  ]),
  belly: path([
    -48, 48, -37, 36, -18, 31, 0, 25, 18, 30, 33, 42, 41, 56, 48, 64, 54, 60, 64, 54, 70, 53,
  ]),
  horn: path([0, 0, 0, 1, 0, 2, 0, 3, 0, 4]),
  tail: path([0, 0, -15, -9, -24, -40]),
  leg: 1.15,
  mane: 11,
}

pub const bison = Anatomy {
  coat: :red_ochre,
  back: path([
    -50, 54, -41, 67, -22, 70, -4, 78, 14, 89, 30, 85, 41, 75, 51, 69, 60, 59, 65, 42, 63, 36,
  ]),
  belly: path([
    -50, 49, -40, 36, -22, 34, -3, 28, 14, 26, 28, 27, 38, 32, 45, 37, 50, 35, 56, 32, 60, 33,
  ]),
  horn: path([2, -8, 11, -6, 16, 1, 15, 10, 9, 15]),
  tail: path([0, 0, -11, -3, -15, -24]),
  leg: 1.35,
  horn_radius: 3.6,
  mane: 7,
  shag: 8,
  cape: 1,
  beard: 14,
}

pub const mammoth = Anatomy {
  coat: :umber,
  back: path([
    -56, 48, -48, 68, -29, 81, -8, 92, 12, 100, 26, 96, 35, 103, 46, 109, 57, 98, 63, 76, 63, 66,
  ]),
  belly: path([
    -56, 44, -45, 33, -26, 31, -6, 29, 12, 31, 26, 38, 34, 49, 41, 57, 46, 59, 51, 61, 55, 62,
  ]),
  horn: path([0, -6, 0, -5, 0, -4, 0, -3, 0, -2]),
  tail: path([0, 0, -8, -5, -11, -18]),
  leg: 2.8,
  mane: 4,
  shag: 16,
  tusks: 1,
}

// Pairs the numbers up as x and y.
pub fn path(numbers: [F32]) -> List<Vec2> {
  List.filled_by(numbers.size / 2, k => vec2(numbers[2 * k], numbers[2 * k + 1]))
}

pub fn Anatomy.mix(self, other: Anatomy, t: F32) -> Anatomy {
  if t <= 0 { return self }
  if t >= 1 { return other }
  Anatomy {
    coat: if t < 0.5 { @coat } else { other.coat },
    back: mix_paths(@back, other.back, t),
    belly: mix_paths(@belly, other.belly, t),
    horn: mix_paths(@horn, other.horn, t),
    tail: mix_paths(@tail, other.tail, t),
    leg: mix(@leg, other.leg, t),
    horn_radius: mix(@horn_radius, other.horn_radius, t),
    tines: mix(@tines, other.tines, t),
    mane: mix(@mane, other.mane, t),
    shag: mix(@shag, other.shag, t),
    cape: mix(@cape, other.cape, t),
    beard: mix(@beard, other.beard, t),
    spots: mix(@spots, other.spots, t),
    tusks: mix(@tusks, other.tusks, t),
  }
}

pub fn mix_paths(one: [Vec2], other: [Vec2], t: F32) -> List<Vec2> {
  List.filled_by(one.size, k => one[k].mix(other[k], t))
}

pub fn Anatomy.with_horns(self, size: F32) -> Anatomy {
  Anatomy {
    ..self,
    horn: @horn.map(point => point * size),
    horn_radius: @horn_radius * size.sqrt(),
    tines: @tines * size * size,
  }
}

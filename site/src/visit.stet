// One person's stay in the cave: their lamp and their eye. None of it is kept on the GPU, so the
// wait isn't lost if the browser takes the GPU away.
import shading { Vec2, exp, mix, vec2 }
import ./ages { Age, Years }
import ./pupil { Pupil, Width }
import ./sight { radius_at }

// Where the lamp stands when nobody is carrying it, and how far from the middle it can be carried.
const ledge = vec2(0.2, 0.5)
const reach: F32 = 0.56

// An ember gives just enough light to hold the pupil at one width.
pub type Lamp = lit | ember(Width) | out

// The width that the pupil settles at by this light.
fn Lamp.goal(self) -> Width {
  match self {
    :lit => pupil.narrowest
    :ember(width) => width
    :out => pupil.widest
  }
}

// `flame` follows the lamp smoothly, from 0.0 when it's out to 1.0 when it's lit.
pub type Visit {
  pub readonly pupil: Pupil = Pupil(),
  pub readonly lamp: Lamp = :lit,
  pub readonly flame: F32 = 1,
  pub readonly lamp_at: Vec2 = ledge,
  pub readonly pointer: Vec2? = none,
  pub readonly seconds: F64 = 0.0,
}

pub fn Visit.new() -> Visit { Visit {} }

pub fn Visit.years(self) -> Years { ages.years_at(@pupil.width) }

pub fn Visit.toggle_lamp(edit self) {
  @lamp = if @lamp == :lit { :out } else { :lit }
}

pub fn Visit.toggle_ember(edit self) {
  @lamp = if @lamp is :ember(_) { :out } else { :ember(@pupil.width) }
}

pub fn Visit.has_seen(self, age: Age) -> Bool {
  Int(age) <= Int(ages.age_at(ages.years_at(@pupil.remembered)))
}

pub fn Visit.return_to(edit self, age: Age) { @lamp = :ember(age.width()) }

// `at` is a place on the wall. A pointer that's outside the opening touches nothing.
pub fn Visit.point(edit self, at: Vec2?) {
  @pointer = if at is some(place) and place.length() < radius_at(@pupil.width) {
    place
  } else {
    none
  }
}

pub fn Visit.pass(edit self, milliseconds: u32) {
  claim if @lamp == :out {
    @pupil.width >= min(old @pupil.width + milliseconds, pupil.widest)
  }

  claim if @lamp == :out and milliseconds >= 60_000 { @pupil.width >= old @pupil.remembered }
  claim if @lamp == :lit { @pupil.width <= max(old @pupil.width - 10 * milliseconds, 0) }
  claim if @lamp == :ember(old @pupil.width) { @pupil.width == old @pupil.width }
  claim old @pupil.remembered <= @pupil.remembered <= old @pupil.remembered + milliseconds

  @pupil.adjust(@lamp.goal(), milliseconds)
  seconds = F32(milliseconds) / 1000
  @seconds += seconds
  @flame = mix(if @lamp == :lit { 1 } else { 0 }, @flame, exp(seconds * -3))
  hand = @pointer else ledge
  @lamp_at = (hand * (reach / max(hand.length(), reach))).mix(@lamp_at, exp(seconds * -5))
}

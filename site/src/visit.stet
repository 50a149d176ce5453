// One person's stay in the cave: their lamp and their eye. None of it is kept on the GPU, so the
// wait isn't lost if the browser takes the GPU away.
import shading { Vec2, exp, mix, vec2 }
import ./ages { Age, Years }
import ./pupil { Pupil, Width }
import ./sight { radius_at }

// Where the lamp stands when nobody is carrying it, and how far from the middle it can be carried.
const ledge = vec2(0.2, 0.5)
const reach: F32 = 0.56

// An ember gives just enough light to hold the pupil at one width.
pub type Lamp = lit | ember(Width) | out

// The width that the pupil settles at by this light.
fn Lamp.goal(self) -> Width {
  match self {
    :lit => pupil.narrowest
    :ember(width) => width
    :out => pupil.widest
  }
}

// A reading of the page's clock, in whole milliseconds. It never goes backward.
pub type Time = Size

// A visit is as things stood at `time`. `flame` follows the lamp smoothly, from 0.0 when it's out
// to 1.0 when it's lit.
pub type Visit {
  time: Time,
  pub readonly pupil: Pupil = Pupil(),
  pub readonly lamp: Lamp = :lit,
  pub readonly flame: F32 = 1,
  pub readonly lamp_at: Vec2 = ledge,
  pub readonly pointer: Vec2? = none,
  pub readonly seconds: F64 = 0.0,
}

pub fn Visit.new(now: Time) -> Visit { Visit { time: now } }

pub fn Visit.years(self) -> Years { ages.years_at(@pupil.width) }

pub type Press = toggle_lamp | toggle_ember | return_to(Age)

// The time before a press was spent in the old light, even if no frame has counted it yet.
pub fn Visit.press(edit self, press: Press, now: Time) {
  claim old @pupil.remembered <= @pupil.remembered <= old @pupil.remembered + now - old @time

  @catch_up(now)
  @lamp = match press {
    :toggle_lamp => if @lamp == :lit { :out } else { :lit }
    :toggle_ember => if @lamp is :ember(_) { :out } else { :ember(@pupil.width) }
    :return_to(age) => :ember(age.width())
  }
}

pub fn Visit.has_seen(self, age: Age) -> Bool {
  Int(age) <= Int(ages.age_at(ages.years_at(@pupil.remembered)))
}

// `at` is a place on the wall. A pointer that's outside the opening touches nothing.
pub fn Visit.point(edit self, at: Vec2?) {
  @pointer = if at is some(place) and place.length() < radius_at(@pupil.width) {
    place
  } else {
    none
  }
}

pub fn Visit.catch_up(edit self, now: Time) {
  require now >= @time
  spec waited = now - old @time
  claim @time == now and @lamp == old @lamp
  claim if @lamp == :out { @pupil.width >= min(old @pupil.width + waited, pupil.widest) }

  claim if @lamp == :out and waited >= 60_000 { @pupil.width >= old @pupil.remembered }
  claim if @lamp == :lit { @pupil.width <= max(old @pupil.width - 10 * waited, 0) }
  claim if @lamp == :ember(old @pupil.width) { @pupil.width == old @pupil.width }
  claim old @pupil.remembered <= @pupil.remembered <= old @pupil.remembered + waited

  milliseconds = now - @time
  @time = now
  @pupil.adjust(@lamp.goal(), milliseconds)
  seconds = F32(milliseconds) / 1000
  @seconds += seconds
  @flame = mix(if @lamp == :lit { 1 } else { 0 }, @flame, exp(seconds * -3))
  hand = @pointer else ledge
  @lamp_at = (hand * (reach / max(hand.length(), reach))).mix(@lamp_at, exp(seconds * -5))
}

// A frame makes no difference to what the next frame or press finds, so neither do any number.
pub proof fn looking_changes_nothing(visit: Visit, frame: Time, press: Press?, now: Time) {
  require visit.time <= frame <= now

  spec watched = visit.after(none, frame).after(press, now)
  spec hidden = visit.after(press, now)
  claim watched.pupil == hidden.pupil
    and watched.lamp == hidden.lamp
    and watched.time == hidden.time

  pupil.waits_add_up(visit.pupil, visit.lamp.goal(), frame - visit.time, now - visit.time)
}

// The visit after a press, or after a frame if there's none.
spec fn Visit.after(self, press: Press?, now: Time) -> Visit {
  require now >= @time

  var visit = self
  if press is some(pressed) { visit.press(pressed, now) } else { visit.catch_up(now) }
  visit
}

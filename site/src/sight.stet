// What the shaders know about one moment. Places are measured as in opening.stet.
import shading { Rgb, Vec2, exp, noise, rgb, smoothstep, vec2 }
import ./ages { Age, Years }
import ./boldness { boldness_at, boldness_under }
import ./carried_lamp { CarriedLamp }
import ./opening { radius_at }
import ./spans { fraction }
import ./visit { Visit }

// `flame` is the lamp's flickering strength, and `gloom` is the light that the eye finds without
// it. `adjusted` rises to 1.0 in the first seconds of darkness.
pub data Sight {
  time: F32,
  radius: F32,
  flame: F32,
  lamp_at: Vec2,
  pointer: Vec2,
  gloom: Rgb,
  adjusted: F32,
  boldness: F32,
  boldness_under: F32,
  pixel: F32,
}

// An F32 soon runs out of digits to tell one frame from the next, so `time` starts over after this
// many milliseconds.
const clock_period = 4h.ms()

const out_of_sight = vec2(0, 99)
pub const lamplight = rgb(1, 0.62, 0.28)

// `pixel` is the size of one of the screen's pixels. All that flickers, drifts or sways goes by
// `time`, so that stands still for reduced motion.
pub fn Sight.new(visit: Visit, lamp: CarriedLamp, pixel: F32, is_calm: Bool = false) -> Sight {
  claim if is_calm { result.time == 0 }

  time: F32 = if is_calm { 0 } else { F32(visit.time % clock_period) / 1000 }
  flicker = 0.88 + noise(vec2(time * 2.3, 0)) * 0.16 + noise(vec2(time * 7, 5)) * 0.07
  adjusted = 1 - exp(F32(visit.pupil.width) / -5000) * 0.93
  Sight {
    time,
    radius: radius_at(visit.pupil.width),
    flame: lamp.flame * flicker,
    lamp_at: lamp.at,
    pointer: lamp.pointer() else out_of_sight,
    gloom: gloom_at(visit.years()) * adjusted,
    adjusted,
    boldness: fraction(boldness_at(visit.years())),
    boldness_under: fraction(boldness_under(visit.years())),
    pixel,
  }
}

// Neither the clock, the lamp nor the way that the pupil came changes the date, the opening, the
// gloom or how bold the paint is.
pub proof fn the_width_sets_the_light(
  one: Visit,
  other: Visit,
  lamps: (CarriedLamp, CarriedLamp),
  pixel: F32,
) {
  require one.pupil.width == other.pupil.width

  spec (first, second) = (Sight(one, lamps.0, pixel), Sight(other, lamps.1, pixel))
  claim one.years() == other.years()
  claim identical(first.radius, second.radius)
    and identical(first.gloom, second.gloom)
    and identical(first.adjusted, second.adjusted)
    and identical(first.boldness, second.boldness)
    and identical(first.boldness_under, second.boldness_under)
}

table gloom_of(age: Age) -> Rgb {
  :goats    => rgb(0.8, 0.7, 0.62)
  :deer     => rgb(0.62, 0.68, 0.5)
  :horses   => rgb(0.86, 0.72, 0.54)
  :bison    => rgb(0.56, 0.56, 0.7)
  :mammoths => rgb(0.17, 0.32, 0.72)
  :hands    => rgb(0.035, 0.06, 0.22)
}

fn gloom_at(years: Years) -> Rgb {
  var gloom = gloom_of(:goats)
  for age in Age.all {
    gloom = gloom.mix(gloom_of(age), smoothstep(-5000, -1000, F32(years - age.years)))
  }

  gloom
}

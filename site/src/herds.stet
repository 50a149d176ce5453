// The herds. Each generation painted its own animals almost on top of the last one's, so that as
// the eye looks back, they seem to graze, wander and turn into other kinds.
import shading { Vec2, noise, sin, smoothstep, vec2 }
import ./anatomy { Anatomy }
import ./animal { Animal }
import ./luck { Luck }
import ./spans { Span }
import ./wall { Wall }

// A place on the wall where every generation painted an animal, as far forward as `newest`. Later
// painters needed some of the room for their huts and fields. `horns` scales the animal's horns.
pub data Haunt { feet: Vec2, scale: F32, horns: F32, newest: u16 }

// They run from the farthest to the nearest.
pub const haunts: List<Haunt> = [
  Haunt { feet: vec2(0.27, 0.02), scale: 0.0016, horns: 1, newest: 2300 },
  Haunt { feet: vec2(-0.33, 0.04), scale: 0.0017, horns: 0.3, newest: 5400 },
  Haunt { feet: vec2(0.64, 0.06), scale: 0.0018, horns: 0.3, newest: 2760 },
  Haunt { feet: vec2(-0.7, 0.16), scale: 0.0021, horns: 0.8, newest: 6330 },
  Haunt { feet: vec2(0.42, 0.33), scale: 0.0026, horns: 0.3, newest: 2200 },
  Haunt { feet: vec2(-0.44, 0.4), scale: 0.0032, horns: 1.15, newest: 2380 },
  Haunt { feet: vec2(0.68, 0.38), scale: 0.0015, horns: 0, newest: 2900 },
  Haunt { feet: vec2(-0.36, 0.68), scale: 0.0019, horns: 0, newest: 2650 },
  Haunt { feet: vec2(0.37, 0.73), scale: 0.0033, horns: 0.9, newest: 4650 },
]

// The herds have their own luck, so that a change to the scenery doesn't repaint them.
pub fn paint(edit wall: Wall, seed: u32) {
  var luck = Luck(seed)
  for haunt in haunts {
    temper = luck.between(0, 100)
    for span in spans.succession(haunt.newest, u16(luck.whole(29_800, 31_600)), 560, 130) {
      animal_at(haunt, temper, span).paint(edit wall, edit luck)
    }
  }
}

// `temper` sets one line of animals apart from the others, and makes it change a little early or
// late.
fn animal_at(haunt: Haunt, temper: F32, span: Span) -> Animal {
  years = span.middle()
  body = body_at(years + sin(temper) * 600)
  mood = noise(vec2(years / 800, temper))
  lightness = smoothstep(1.5, 1.15, body.leg)

  // While the opening is narrow they all face inward, so that the iris hides no heads.
  whim = (noise(vec2(years / 5000, temper + 9)) - 0.5) * smoothstep(3000, 6000, years)
  heading = whim - haunt.feet.x * 0.25
  Animal {
    span,
    feet: haunt.feet
      + vec2(sin(years / 800 + temper) * 0.045, sin(years / 1300 + temper * 2) * 0.015),
    scale: haunt.scale,
    facing: if heading > 0 { 1 } else { -1 },
    nod: smoothstep(0.55, 0.8, mood) * (0.12 + lightness * 0.95),
    gait: years / 330 + temper,
    gallop: smoothstep(0.38, 0.2, mood) * lightness,
    body: body.with_horns(haunt.horns),
  }
}

fn body_at(years: F32) -> Anatomy {
  anatomy.goat
    .mix(anatomy.deer, smoothstep(4000, 7000, years))
    .mix(anatomy.horse, smoothstep(10_700, 13_300, years))
    .mix(anatomy.bison, smoothstep(16_700, 19_300, years))
    .mix(anatomy.mammoth, smoothstep(22_700, 25_300, years))
}

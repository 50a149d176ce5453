// All the animals of one haunt. Each generation painted its own almost on top of the last one's, so
// that as the eye looks back, they seem to graze, wander and turn into other kinds.
import shading { noise, sin, smoothstep, vec2 }
import ./ages { Years }
import ./anatomy { Anatomy }
import ./animal { Animal, Figure }
import ./haunts { Haunt, wandering }
import ./luck { Luck }
import ./spans { Span }
import ./wall { Wall }

// Every haunt has an animal at least as far back as this.
const oldest_whole_herd = 29_800

// `temper` sets how its animals wander and turn, and makes them change kind a little early or late.
pub data Lineage { haunt: Haunt, temper: F32 }

pub fn Lineage.at(haunt: Haunt, edit luck: Luck) -> Lineage {
  Lineage { haunt, temper: luck.between(0, 100) }
}

pub fn Lineage.paint(self, edit wall: Wall, edit luck: Luck) {
  for span in @generations(u16(luck.whole(oldest_whole_herd, 31_600))) {
    @animal_at(span).paint(edit wall, edit luck)
  }
}

fn Lineage.generations(self, oldest: u16) -> List<Span> {
  spans.succession(@haunt.newest, oldest, 560, 130)
}

// The figure of its animal at a date, if it has one then.
pub fn Lineage.figure_at(self, years: Years) -> Figure? {
  span = try @generations(oldest_whole_herd).first_where(one => one.strength(i32(years)) > 0)
  @animal_at(span).figure()
}

fn Lineage.animal_at(self, span: Span) -> Animal {
  Lineage { haunt, temper } = self
  years = span.middle()
  body = body_at(years + sin(temper) * 600)
  mood = noise(vec2(years / 800, temper))
  lightness = smoothstep(1.5, 1.15, body.leg)

  // While the opening is narrow they all face inward, so that the iris hides no heads.
  whim = (noise(vec2(years / 5000, temper + 9)) - 0.5) * smoothstep(3000, 6000, years)
  heading = whim - haunt.feet.x * 0.25
  Animal {
    span,
    feet: haunt.feet + vec2(sin(years / 800 + temper), sin(years / 1300 + temper * 2)) * wandering,
    scale: haunt.scale,
    facing: if heading > 0 { 1 } else { -1 },
    nod: smoothstep(0.55, 0.8, mood) * (0.12 + lightness * 0.95),
    gait: years / 330 + temper,
    gallop: smoothstep(0.38, 0.2, mood) * lightness,
    body: body.with_horns(haunt.horns),
  }
}

fn body_at(years: F32) -> Anatomy {
  anatomy.goat
    .mix(anatomy.deer, smoothstep(4000, 7000, years))
    .mix(anatomy.horse, smoothstep(10_700, 13_300, years))
    .mix(anatomy.bison, smoothstep(16_700, 19_300, years))
    .mix(anatomy.mammoth, smoothstep(22_700, 25_300, years))
}

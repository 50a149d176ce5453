// The last painters' own home: three huts, a herder, and the smoke of their fire.
import shading { Vec2, sin, vec2 }
import ./ages
import ./luck { Luck }
import ./opening { shows_by_lamplight }
import ./patch { Patch }
import ./spans { Span }
import ./valley { Valley, horizon }
import ./wall { Brush, Pigment, Wall }

// The village's fire is lit this many years ago, and its first hut is as old.
const founded = 5000

data Hut { door: Vec2, height: F32 }

// The huts run from the one that stands the longest to the one that stands the least long.
const hut_spans = [Span(2400, founded, 250), Span(2600, 4600, 250), Span(2850, 4200, 250)]

pub type Village { pub readonly hearth: Vec2, huts: List<Hut>, herder: Vec2 }

// Valley 1's village was placed by hand.
const first_village = Village {
  hearth: vec2(-0.4, 0.02),
  huts: [
    Hut { door: vec2(-0.54, 0), height: 0.14 },
    Hut { door: vec2(-0.28, -0.04), height: 0.11 },
    Hut { door: vec2(-0.69, 0.1), height: 0.16 },
  ],
  herder: vec2(-0.2, 0.14),
}

// The valleys take these in turn: down the left bank, under the left hills, and the same on the
// right.
const sites = [vec2(-0.42, 0.3), vec2(-0.38, 0.04), vec2(0.44, 0.28), vec2(0.4, 0.02)]

pub fn Village.new(valley: Valley, seed: u32) -> Village {
  if seed == 1 { return first_village }
  var luck = Luck(seed), tries = 0
  loop {
    // If the river leaves no room at one site, the village moves on to the next.
    site = sites[(seed + tries / 200) % sites.size]
    if lay_out(valley, site, edit luck) is some(village) { return village }
    tries += 1
  }
}

// The fire and the first hut show by lamplight. Gives none if there's no room for something.
fn lay_out(valley: Valley, site: Vec2, edit luck: Luck) -> Village? {
  hearth = site + luck.within(0.09)
  fire = Patch.above(hearth, 0.04, 0.2)
  if not (shows_by_lamplight(fire) and is_free(fire, [], valley)) { return none }
  var taken: List<Patch> = [fire], huts = List<Hut>()
  for k in 0..hut_spans.size {
    size = luck.between(0.11, 0.15)
    hut = try places_around(hearth, edit luck)
      .map(door => Hut { door, height: size + door.y * 0.08 })
      .first_where(
        hut => (k > 0 or shows_by_lamplight(hut.room())) and is_free(hut.room(), taken, valley)
      )
    taken.push(hut.room())
    huts.push(hut)
  }

  herder = try places_around(hearth, edit luck)
    .first_where(feet => is_free(herders_room(feet), taken, valley))
  Village { hearth, huts, herder }
}

fn places_around(hearth: Vec2, edit luck: Luck) -> List<Vec2> {
  List.filled_by(60, _ => hearth + luck.within(0.3) * vec2(1, 0.7))
}

// Whether it's on the valley's floor, shows at the goats' height, and is never in the river.
fn is_free(room: Patch, taken: [Patch], valley: Valley) -> Bool {
  reach = (room.bottom_right.x - room.top_left.x) / 2
  foot = room.bottom_right - vec2(reach, 0)
  foot.y > horizon + 0.06
    and room.is_within(opening.village_radius)
    and not taken.any(other => other.overlaps(room))
    and [2400, 3000, 3600, 4200, 4800, 5400].all(years => {
      [foot, foot - vec2(0, 0.1)].all(at => valley.distance_to_river(at, F32(years)) > reach + 0.03)
    })
}

fn Hut.room(self) -> Patch {
  Patch.above(@door, @height * 0.57, @height).grown_by(vec2(0.01, 0.01))
}

fn herders_room(feet: Vec2) -> Patch { Patch.above(feet + vec2(0.02, 0), 0.055, 0.165) }

// Whether something there would cover a hut, the herder, the fire or the thick of its smoke.
pub fn Village.is_in_the_way_of(self, patch: Patch) -> Bool {
  @huts.any(hut => hut.room().overlaps(patch))
    or herders_room(@herder).overlaps(patch)
    or Patch.above(@hearth, 0.06, 0.5).overlaps(patch)
}

pub fn Village.paint(self, edit wall: Wall, seed: u32) {
  var luck = Luck(seed)
  for k, hut in @huts { paint_hut(edit wall, hut.door, hut.height, hut_spans[k]) }
  paint_herder(edit wall, @herder, Span(2700, 4400, 250))
  for span in spans.succession(ages.newest, founded, 45, 40) {
    paint_smoke(edit wall, @hearth, span)
    paint_fire(edit wall, @hearth, span, edit luck)
  }
}

fn paint_hut(edit wall: Wall, door: Vec2, height: F32, span: Span) {
  (top, eaves) = (door - vec2(0, height), door - vec2(0, height * 0.38))
  half = vec2(height * 0.42, 0)
  wall.wash(
    Brush(:yellow_ochre, span, opacity: 1.3, softness: 0.1),
    [eaves - half, door - half],
    [eaves + half, door + half],
  )
  wall.stroke(
    Brush(:charcoal, span),
    [door.mix(eaves, 0.25), door.mix(eaves, 0.6)],
    [height * 0.13, height * 0.13],
  )
  for k in -6..=6 {
    spread = F32(k) / 6
    straw = [top - half * (spread * 0.2), eaves + half * (spread * 1.35)]
    wall.stroke(Brush(if k % 2 == 0 { :charcoal } else { :yellow_ochre }, span), straw, [
      0.003, 0.008,
    ])
  }
}

fn paint_herder(edit wall: Wall, feet: Vec2, span: Span) {
  brush = Brush(:charcoal, span, opacity: 1.2)
  (hips, neck) = (feet - vec2(0, 0.065), feet + vec2(0.004, -0.115))
  hand = neck + vec2(0.045, 0.012)
  wall.dot(brush, neck - vec2(0, 0.022), 0.014)
  wall.stroke(brush, [neck, hips], [0.014, 0.007])
  wall.line(brush, [hips, hips + vec2(0.016, 0.03), feet + vec2(0.016, 0)], 0.007)
  wall.line(brush, [hips, hips + vec2(-0.007, 0.034), feet - vec2(0.026, 0)], 0.007)
  wall.line(brush, [neck + vec2(-0.028, 0.04), neck, neck + vec2(0.024, 0.02), hand], 0.006)
  wall.line(
    brush,
    [feet + vec2(0.046, 0), hand, hand - vec2(0, 0.055), hand + vec2(0.016, -0.05)],
    0.0045,
  )
}

fn smoke_brush(pigment: Pigment, span: Span) -> Brush {
  Brush(pigment, span, opacity: 0.65, softness: 0.8)
}

// Each painting has the coils a little lower, so in the dark the smoke sinks back into its fire.
fn paint_smoke(edit wall: Wall, hearth: Vec2, span: Span) {
  for strand in 0..3 {
    coil = List.filled_by(14, k => {
      up = F32(k) / 13
      sway = sin(up * 11 + span.middle() / 70 + F32(strand) * 0.9) * 0.045 + F32(strand - 2) * 0.04
      hearth + vec2(sway * up, -0.05 - up * (0.44 + F32(strand) * 0.04))
    })

    brush = smoke_brush(if strand == 1 { :kaolin } else { :charcoal }, span)
    wall.stroke(brush, coil, [0.006, 0.014, 0.02, 0.022, 0.004])
  }
}

fn paint_fire(edit wall: Wall, hearth: Vec2, span: Span, edit luck: Luck) {
  for k in -2..=2 {
    root = hearth + vec2(F32(k) * 0.009, 0)
    tip = root + vec2(0, F32(k * k) * 0.007 - 0.065) + luck.within(0.01)
    wall.dab(
      Brush(if k % 2 == 0 { :red_ochre } else { :yellow_ochre }, span, opacity: 1.4),
      root,
      tip,
      0.009,
    )
  }
}

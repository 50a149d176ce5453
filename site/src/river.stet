// The river, which each generation painted where it ran in their day.
import shading { Vec2, mix, vec2 }
import ./ages
import ./luck { Luck }
import ./spans { Span }
import ./valley { Valley, river_radius, river_source }
import ./wall { Brush, Wall }

pub const oldest = 32_000
const bends = 18

pub fn paint(edit wall: Wall, valley: Valley, edit luck: Luck) {
  for span in spans.succession(ages.newest, oldest, 360, 200) {
    paint_course(edit wall, valley, span)
  }

  for _ in 0..900 { paint_ripple(edit wall, valley, edit luck) }
}

fn water_brush(span: Span) -> Brush { Brush(:azurite, span, opacity: 1.2, softness: 0.7) }

fn paint_course(edit wall: Wall, valley: Valley, span: Span) {
  years = span.middle()
  wall.wash(water_brush(span), current(valley, years, -1.6), current(valley, years, 1.6))

  // Three fingers were drawn down the wall together.
  for finger in -1..=1 {
    wall.stroke(Brush(:azurite, span), current(valley, years, F32(finger)), [0.004, 0.01, 0.014])
  }
}

// A line down the river, where `side` is -1.0 on the left bank and 1.0 on the right.
fn current(valley: Valley, years: F32, side: F32) -> List<Vec2> {
  List.filled_by(
    bends + 1,
    k => afloat(valley, mix(river_source(years), 1, F32(k) / F32(bends)), years, side),
  )
}

fn afloat(valley: Valley, along: F32, years: F32, side: F32) -> Vec2 {
  valley.river(along, years) + vec2(side * river_radius(along), 0)
}

// A row of white dabs, each a little older than the one below it. So the water seems to run uphill
// in the dark, and downhill when the lamp is lit.
fn paint_ripple(edit wall: Wall, valley: Valley, edit luck: Luck) {
  (start, side) = (luck.between(0.25, 1), luck.between(-0.7, 0.7))
  newest = luck.whole(ages.newest - 200, oldest - 200)
  for k in 0..10 {
    (date, along) = (newest + k * 24, start - F32(k) * 0.02)
    if along - 0.03 < river_source(F32(date)) { return }
    (from, to) =
      (afloat(valley, along, F32(date), side), afloat(valley, along - 0.03, F32(date), side))
    wall.dab(Brush(:kaolin, Span(date, date + 6, 24)), from, to, 0.003 + along * 0.007)
  }
}

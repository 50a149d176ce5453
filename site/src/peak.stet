// The peak and the hills. The first painter drew their line in white clay, and every painter since
// has traced it and colored it in.
import shading { Vec2, mix, vec2 }
import ./luck { Luck }
import ./spans { Span }
import ./valley { Valley, horizon }
import ./wall { Brush, Pigment, Wall }

// `snow` is how far down from the summit the snow lies.
data Coloring { span: Span, slopes: Pigment, snow: F32 }

const colorings: List<Coloring> = [
  Coloring { span: Span(0, 4500, 2500), slopes: :red_ochre, snow: 0.1 },
  Coloring { span: Span(7000, 11_000, 2500), slopes: :malachite, snow: 0.05 },
  Coloring { span: Span(13_500, 17_000, 2500), slopes: :umber, snow: 0.16 },
  Coloring { span: Span(19_500, 22_500, 2500), slopes: :charcoal, snow: 0.26 },
  Coloring { span: Span(25_000, 30_500, 2500), slopes: :azurite, snow: 0.42 },
]

pub fn paint(edit wall: Wall, valley: Valley, edit luck: Luck) {
  ridge = valley.ridge()
  foot = ridge.map(at => vec2(at.x, horizon + 0.04))
  for coloring in colorings {
    wall.wash(Brush(coloring.slopes, coloring.span, softness: 0.04, thinning: 1), ridge, foot)
    paint_snow(edit wall, valley, coloring, edit luck)
    paint_gullies(edit wall, valley, coloring.span, edit luck)
    wall.line(Brush(:charcoal, coloring.span), ridge.map(at => at + luck.within(0.003)), 0.011)
  }

  first_line = ridge.map(at => at - vec2(0, 0.018))
  wall.stroke(Brush(:kaolin, spans.always), first_line, [0.004, 0.009, 0.004])
}

// The way that water would run from a point on the skyline.
fn downhill(valley: Valley, x: F32) -> Vec2 {
  vec2(((valley.skyline(x + 0.04) - valley.skyline(x - 0.04)) * 4).clamp(-0.45, 0.45), 1)
}

fn paint_snow(edit wall: Wall, valley: Valley, coloring: Coloring, edit luck: Luck) {
  for k in 0..170 {
    x = mix(-1.1, 1.1, F32(k) / 170)
    top = vec2(x, valley.skyline(x))
    depth = (valley.summit.y + coloring.snow + 0.06 - top.y) * luck.between(0.35, 0.8)
    if depth < 0.02 { continue }
    wall.dab(
      Brush(:kaolin, coloring.span, opacity: 1.4),
      top,
      top + downhill(valley, x) * depth,
      0.011,
    )
  }
}

fn paint_gullies(edit wall: Wall, valley: Valley, span: Span, edit luck: Luck) {
  for k in -9..=9 {
    x = valley.summit.x + F32(k) * 0.04 + luck.between(-0.015, 0.015)
    top = vec2(x, valley.skyline(x))
    fall = downhill(valley, x) * ((horizon - top.y) * luck.between(0.2, 0.65))
    gully = List.filled_by(5, j => top + fall * (F32(j) / 4) + luck.within(fall.y * 0.05))
    wall.stroke(Brush(:charcoal, span, opacity: 0.7, softness: 0.7), gully, [0.008, 0.003])
  }
}

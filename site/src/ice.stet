// The glacier, which creeps down the river's bed as the eye looks back, and the snow around it.
import shading { Vec2, fract, mix, noise, sin, smoothstep, vec2 }
import ./luck { Luck }
import ./spans { Span }
import ./valley { Valley, horizon, ice_reach }
import ./wall { Brush, Wall }

const newest = 17_500
const oldest = 31_800
const lanes = 9
const strokes_in_cliff = 130
const dots_in_flake = 6

// The glacier as one generation painted it.
data Glacier { valley: read Valley, span: Span }

pub fn paint_glacier(edit wall: Wall, valley: Valley, edit luck: Luck) {
  for span in spans.succession(newest, oldest, 450, 250) {
    glacier = Glacier { valley, span }
    glacier.paint_cliff(edit wall, edit luck)
    glacier.paint_flow(edit wall)
    glacier.paint_crevasses(edit wall, edit luck)
  }
}

// `down` runs from 0.0 under the peak to 1.0 at the snout, and `side` from -1.0 to 1.0 across.
fn Glacier.point(self, down: F32, side: F32) -> Vec2 {
  years = @span.middle()
  lobes = 1 - side * side * 0.1 - noise(vec2(side * 5, @valley.terrain)) * 0.1
  along = down * lobes * ice_reach(years)
  radius = 0.012 + down * 0.05 + along * 0.5 + along.powi(3) * 5

  // Ice takes the bends more widely than water does.
  bend = sin(along * 19 + @valley.terrain) * smoothstep(0, 0.12, along) * (0.14 - along * 0.2)
  bed = @valley.river(along, years)
  x = mix(@valley.summit.x * (1 - along) + bend, bed.x, 0.3)
  vec2(x + side * radius, bed.y - (1 - down) * 0.16)
}

fn Glacier.flow_line(self, side: F32) -> List<Vec2> {
  List.filled_by(13, k => @point(F32(k) / 12, side))
}

fn Glacier.paint_flow(self, edit wall: Wall) {
  brush = Brush(:kaolin, @span, softness: 0.2, thinning: 0.6)
  for lane in 0..lanes {
    left = F32(lane) / F32(lanes) * 2 - 1
    wall.wash(brush, @flow_line(left), @flow_line(left + 2.4 / F32(lanes)))
  }
}

fn Glacier.paint_cliff(self, edit wall: Wall, edit luck: Luck) {
  height = 0.025 + ice_reach(@span.middle()) * 0.17
  for k in 0..strokes_in_cliff {
    top = @point(luck.between(0.96, 1), fract(F32(k) * 0.618) * 2.05 - 1)
    brush = Brush(if k < 90 { :azurite } else { :kaolin }, @span)
    bottom = top + vec2(0, height * luck.between(0.5, 1))
    wall.stroke(brush, [top, bottom], [height * (if k < 90 { 0.22 } else { 0.1 }), 0.002])
  }
}

fn Glacier.paint_crevasses(self, edit wall: Wall, edit luck: Luck) {
  count = (3 + ice_reach(@span.middle()) * 50).to_int_clamped()
  for k in 0..count {
    (down, middle) = (0.3 + F32(k) / F32(count) * 0.66, luck.between(-0.7, 0.7))
    crevasse = List.filled_by(5, j => @point(down, middle + F32(j - 2) * 0.07) + luck.within(0.008))
    wall.line(Brush(:azurite, @span), crevasse, 0.003 + down * 0.005)
  }
}

// Drifts lie first near the hills, and spread down the valley.
pub fn paint_drifts(edit wall: Wall, edit luck: Luck) {
  for _ in 0..110 {
    at = vec2(luck.between(-1.1, 1.1), luck.between(horizon, 1.05))
    span = Span(
      21_500 + (at.y * 3500).to_int_clamped(-500, 4000) + luck.whole(0, 2000),
      luck.whole(30_000, oldest),
      500,
    )
    reach = luck.between(0.07, 0.16)
    crest = [at - vec2(reach, 0), at + vec2(reach * 0.25, reach * -0.2), at + vec2(reach, 0)]
    base = [crest[0], at + vec2(0, 0.03), crest[2]]
    wall.wash(Brush(:kaolin, span, opacity: 0.65, softness: 0.15, thinning: 1), crest, base)
  }
}

// A flake is a slanting row of dots that show in turn.
pub fn paint_snowfall(edit wall: Wall, edit luck: Luck) {
  for _ in 0..3000 {
    (start, first, radius) =
      (luck.within(1.1), luck.whole(22_000, oldest), luck.between(0.005, 0.01))
    for k in 0..dots_in_flake {
      date = first + k * 50
      wall.dot(
        Brush(:kaolin, Span(date, date + 10, 45)),
        start + vec2(0.014, -0.026) * F32(k),
        radius,
      )
    }
  }
}

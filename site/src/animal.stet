// How one animal is painted: legs, a wash for the coat, a charcoal line, and then hair and horns.
import math { pi }
import shading { Vec2, cos, direction, mix, sin, smoothstep, vec2 }
import ./anatomy { Anatomy, haunch, mix_paths, nose, path, poll, shoulder }
import ./curves { point_on }
import ./luck { Luck }
import ./patch { Patch }
import ./spans { Span }
import ./wall { Brush, Pigment, Wall }

// `scale` is the size on the wall of one of an Anatomy's units, and `facing` is 1.0 or -1.0. The
// head is lowered by the angle `nod`, and the legs have reached the angle `gait` in their cycle.
pub data Animal {
  body: Anatomy,
  span: Span,
  feet: Vec2,
  scale: F32,
  facing: F32,
  nod: F32,
  gait: F32,
  gallop: F32,
}

pub fn Animal.paint(self, edit wall: Wall, edit luck: Luck) {
  (back, belly) = (@bend_neck(@body.back), @bend_neck(@body.belly))
  @paint_legs(edit wall, :charcoal, @gait + pi)
  @paint_legs(edit wall, @body.coat, @gait)
  @paint_coat(edit wall, back, belly)
  @paint_hair(edit wall, back, belly, edit luck)
  @paint_face(edit wall, back, belly)
  if @body.horn_radius > 0.8 { @paint_horns(edit wall, back[poll]) }
  if @body.tusks > 0.1 {
    @paint_trunk_and_tusks(edit wall, back[nose].mix(belly[nose], 0.4))
  }
}

// Patches that cover an animal's head and body, hair and all. Its legs, tail, horns, trunk and
// tusks stick out of them.
pub type Figure { slices: List<Patch> }

// The slices run from the rump to the muzzle, and this one is the first of the head's.
const nape = poll - 1

pub fn Figure.has_head_within(self, radius: F32) -> Bool {
  @slices[nape..].all(slice => slice.is_within(radius))
}

pub fn Figure.covers(self, at: Vec2) -> Bool {
  @slices.any(slice => slice.overlaps(Patch.around([at])))
}

pub fn Figure.overlaps(self, other: Figure) -> Bool {
  @slices.any(slice => other.slices.any(another => another.overlaps(slice)))
}

pub fn Animal.figure(self) -> Figure {
  (back, belly) = (@bend_neck(@body.back), @bend_neck(@body.belly))
  var edges: List<List<Vec2>> = List.filled_by(back.size, k => [back[k], belly[k]])
  for k in shoulder..=poll { edges[k].push(back[k] + direction(2 - @nod) * @body.mane) }
  for k in haunch..poll { edges[k].push(belly[k] + vec2(-0.3, -1.2) * @body.shag) }
  edges[poll].push(@ear_root(back, belly) + @ear_reach())
  edges[nose].push(belly[nose] + @beard_reach())

  // The margin is for the width of the brush.
  margin = vec2(4, 4) * @scale + 0.002
  slices = List.filled_by(back.size - 1, k => {
    Patch.around(@trace(edges[k] + edges[k + 1])).grown_by(margin)
  })

  Figure { slices }
}

fn Animal.on_wall(self, point: Vec2) -> Vec2 { @feet + point * vec2(@facing, -1) * @scale }

fn Animal.trace(self, points: [Vec2]) -> List<Vec2> { points.map(point => @on_wall(point)) }

fn Animal.stroke(self, edit wall: Wall, pigment: Pigment, points: [Vec2], radii: [F32]) {
  wall.stroke(
    Brush(pigment, @span, opacity: 1.15),
    @trace(points),
    radii.map(radius => radius * @scale + 0.001),
  )
}

fn Animal.dab(self, edit wall: Wall, pigment: Pigment, from: Vec2, reach: Vec2, radius: F32) {
  wall.dab(
    Brush(pigment, @span, opacity: 1.15),
    @on_wall(from - reach * 0.2),
    @on_wall(from + reach),
    radius * @scale + 0.001,
  )
}

fn Animal.bend_neck(self, outline: [Vec2]) -> List<Vec2> {
  pivot = @body.back[shoulder].mix(@body.belly[shoulder], 0.4)
  List.filled_by(outline.size, k => {
    pivot + (outline[k] - pivot).rotate(direction(-@nod * smoothstep(3.5, 7, F32(k))))
  })
}

fn Animal.paint_legs(self, edit wall: Wall, pigment: Pigment, gait: F32) {
  @paint_leg(edit wall, pigment, haunch, sin(gait) * 0.24 - @gallop * 0.7, -7)
  @paint_leg(edit wall, pigment, shoulder, cos(gait) * 0.28 + @gallop * 0.85, 2 + @gallop * 5)
}

// `crook` is how far forward the knee juts.
fn Animal.paint_leg(self, edit wall: Wall, pigment: Pigment, joint: Int, swing: F32, crook: F32) {
  hip = @body.back[joint].mix(@body.belly[joint], 0.62)
  bones = [
    vec2(1, 0),
    vec2(1, hip.y * -0.3),
    vec2(crook / @body.leg, hip.y * -0.58),
    vec2(-2, -hip.y),
  ]
  leg = bones.map(point => hip + point.rotate(direction(swing)))
  shin = @body.leg * 2.6
  @stroke(edit wall, pigment, leg, [shin + 7, shin + 3.5, shin, shin * 0.8])
  @stroke(edit wall, :charcoal, leg[2..], [shin * 0.6, shin * 0.7, shin])
}

fn coat_brush(pigment: Pigment, span: Span) -> Brush {
  Brush(pigment, span, opacity: 1.7, softness: 0.08, thinning: 0.55)
}

// The belly is left pale, and the back and head are darkened, as they are at Lascaux.
fn Animal.paint_coat(self, edit wall: Wall, back: [Vec2], belly: [Vec2]) {
  (top, bottom) = (@trace(back), @trace(belly))
  wall.wash(Brush(:kaolin, @span, opacity: 0.28, softness: 0.1, thinning: 1), bottom, top)
  wall.wash(coat_brush(@body.coat, @span), top, bottom)
  wall.wash(
    Brush(:charcoal, @span, opacity: 0.85, softness: 0.1, thinning: 1),
    top,
    mix_paths(top, bottom, 0.45),
  )
  if @body.cape > 0 { @paint_cape(edit wall, top, bottom) }
  @stroke(edit wall, :charcoal, back, [1.2, 2.6, 1.5, 2.8, 1.8, 1.6])
  @stroke(edit wall, :charcoal, belly[haunch + 1..], [0.8, 2, 0.8, 2, 1.2, 1.4])
}

// A bison's forequarters are darkened with thin coats, each of which starts nearer to the head.
fn Animal.paint_cape(self, edit wall: Wall, top: [Vec2], bottom: [Vec2]) {
  brush = Brush(:charcoal, @span, opacity: @body.cape * 0.45, softness: 0.1)
  for start in shoulder - 1..=shoulder + 1 { wall.wash(brush, top[start..], bottom[start + 1..]) }
}

fn Animal.paint_hair(self, edit wall: Wall, back: [Vec2], belly: [Vec2], edit luck: Luck) {
  rump = back[0].mix(back[haunch], 0.5)
  @stroke(edit wall, :charcoal, @body.tail.map(point => rump + point), [
    2,
    2.4 + @body.mane * 0.2,
    0.8,
  ])
  for k in 0..14 {
    (along, length) = (F32(k) / 14, luck.between(0.7, 1.2))
    if @body.mane > 2 {
      @dab(
        edit wall,
        :charcoal,
        point_on(back, mix(0.38, 0.74, along)),
        direction(2 - @nod) * (@body.mane * length),
        2.2,
      )
    }

    if @body.shag > 2 {
      @dab(
        edit wall,
        :umber,
        point_on(belly, mix(0.1, 0.66, along)) + vec2(0, @body.shag * 0.6),
        vec2(-0.3, -1.6) * (@body.shag * length),
        2.4,
      )
    }

    if @body.spots > 1 {
      spot = point_on(back, 0.08 + along * 0.34) - vec2(0, 5 + F32(k % 2) * 7 * length)
      @dab(edit wall, :kaolin, spot, vec2(@body.spots * 1.8, 0), @body.spots * 0.8)
    }
  }
}

fn Animal.paint_face(self, edit wall: Wall, back: [Vec2], belly: [Vec2]) {
  eye = @on_wall(back[poll + 1].mix(belly[poll + 1], 0.36))
  wall.dot(Brush(:kaolin, @span), eye, @scale * 3)
  wall.dot(Brush(:charcoal, @span), eye, @scale * 1.8)
  @dab(edit wall, :charcoal, @ear_root(back, belly), @ear_reach(), 2.8)
  if @body.beard > 2 { @dab(edit wall, :charcoal, belly[nose], @beard_reach(), 3) }
}

fn Animal.ear_root(self, back: [Vec2], belly: [Vec2]) -> Vec2 {
  back[poll].mix(belly[poll], 0.15 + @body.tusks * 0.35)
}

fn Animal.ear_reach(self) -> Vec2 { direction(2.5 - @nod) * 14 }

fn Animal.beard_reach(self) -> Vec2 { vec2(-0.3, -1) * @body.beard }

fn Animal.paint_horns(self, edit wall: Wall, root: Vec2) {
  for side in 0..2 {
    turn = direction(@nod * -0.7 - F32(side) * (0.25 + @body.tines * 0.03))
    horn = @body.horn.map(point => root + point.rotate(turn))
    @stroke(edit wall, :charcoal, horn, [@body.horn_radius, @body.horn_radius * 0.7, 0.7])
    if @body.tines < 2 { continue }
    for k in 1..=4 {
      tine = direction(0.3 + F32(k * k) * 0.12).rotate(turn) * @body.tines
      @dab(edit wall, :charcoal, point_on(horn, F32(k) * 0.19), tine, 1.7)
    }
  }
}

const trunk = path([-2, 8, 5, -16, 4, -38, 8, -54, 18, -56])
const tusk = path([-5, -8, 6, -24, 23, -28, 37, -17, 36, 2])

fn Animal.paint_trunk_and_tusks(self, edit wall: Wall, root: Vec2) {
  sway = direction(sin(@gait) * 0.2) * @body.tusks
  @stroke(
    edit wall,
    :kaolin,
    tusk.map(point => root + point.rotate(vec2(0.85, 0.22)) * @body.tusks),
    [2.6, 2.4, 0.6],
  )
  @stroke(edit wall, @body.coat, trunk.map(point => root + point.rotate(sway)), [9, 5.5, 2.6])

  // The near tusk is outlined, so that it shows against the ice.
  near_tusk = tusk.map(point => root + point * @body.tusks)
  @stroke(edit wall, :charcoal, near_tusk, [5, 5.4, 2.4])
  @stroke(edit wall, :kaolin, near_tusk, [3, 3, 0.6])
}

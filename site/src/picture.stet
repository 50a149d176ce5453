// The picture that the wall's marks make at one date. It's given no clock and no lamp, so nothing
// but the date can change it.
import gpu
import graphics { Extent, Output, PipelineOptions, Sampler, Texture }
import shading { Rgb, Vec2, gray, mix, noise, saturate, smoothstep, transparent, white }
import ./ages { Years }
import ./boldness { age_under }
import ./fading
import ./rock
import ./spans { Date, Strength, fraction, full }
import ./wall { Corner, Mark, Wall }

// `paint` is the pigment, scaled by its alpha, and `glare` is the light of what's dissolving.
// `underpaint` is the pigment of the older painting under it, at that age's height. `date` is the
// one that they were last drawn for.
pub type Picture {
  wall: Wall,
  marks: gpu.Buffer<Mark>,
  corners: gpu.Buffer<Corner>,
  pub readonly relief: Texture,
  pub readonly paint: Texture,
  pub readonly underpaint: Texture,
  pub readonly glare: Texture,
  date: Years? = none,
}

pub fn Picture.new(take wall: Wall, size: Extent) -> Picture {
  Picture {
    marks: gpu.Buffer.of(wall.marks),
    corners: gpu.Buffer.of(wall.corners),
    wall,
    relief: rock.carve(size),
    paint: blank_layer(size, :rgba16_float),
    underpaint: blank_layer(size, :rgba16_float),
    glare: blank_layer(size, :r16_float),
  }
}

fn blank_layer(size: Extent, format: graphics.Format) -> Texture {
  sampler = Sampler { repeats: false, most_mipmaps: 6 }
  graphics.create_texture_by_drawing(
    size,
    size,
    transparent,
    (edit _) => {},
    format: format,
    sampler: sampler,
  )
}

pub fn Picture.resize(edit self, size: Extent) {
  // New textures are blank, so they mustn't pass for a date's picture.
  claim if size != old @paint.width { @date is none }

  if size != @paint.width { self = Picture(@wall, size) }
}

pub fn Picture.show(edit self, date: Years) {
  // It's drawn afresh whenever the date differs at all from the last one.
  claim @date == date
  claim if old @date != date { graphics.redraw_textures called }
  claim if old @date != date { Picture.draw_on(date: i32(date)) called }

  if @date == date { return }
  under = age_under(date)
  if @date.map(age_under) != under { @draw_on(@underpaint, i32(under.years)) }
  @draw_on(@paint, i32(date))
  @date = date
}

const layering = PipelineOptions {
  blend: :premultiplied,
  depth: :ignore,
  cull: :neither,
  smooth_edges: false,
}

// This replaces the glare too, so the painting on top has to be drawn last.
fn Picture.draw_on(self, layer: Texture, date: Date) {
  indices = gpu.Buffer.of(triangles_of(@wall.showing(date)))
  graphics.redraw_textures([layer, @glare], transparent, (edit pass) => {
    pass.draw_indexed(
      indices,
      1,
      layering,
      (index, _) => {
        corner = @corners.items()[index]
        (rock.wall.project(corner.at), Smear(corner, @marks.items()[corner.mark], date))
      },
      (_, smear, _) => smear.on_stone(rock.stone_at(@relief, smear.at).grain),
    )
  })
}

fn triangles_of(marks: [Mark]) -> List<u32> {
  var indices = List<u32>()
  for mark in marks {
    for corner in mark.first..mark.end - 2 { indices.extend([corner, corner + 1, corner + 2]) }
  }

  indices
}

// One mark's pigment at one point.
data Smear {
  at: Vec2,
  offset: Vec2,
  color: Rgb,
  opacity: F32,
  softness: F32,
  weathering: F32,
  strength: Strength,
  is_dissolving: Bool,
}

fn Smear.new(corner: Corner, mark: Mark, date: Date) -> Smear {
  brush = mark.brush
  Smear {
    at: corner.at,
    offset: corner.offset,
    color: brush.pigment.color,
    opacity: brush.opacity * (1 - brush.thinning * (corner.offset.y + 1) / 2),
    softness: brush.softness,
    weathering: saturate(brush.span.middle() / F32(ages.oldest)),
    strength: brush.span.strength(date),
    is_dissolving: date > brush.span.dissolves.from,
  }
}

fn Smear.on_stone(self, grain: F32) -> Output {
  ragged = @offset.length() + smoothstep(0.3, 0.8, grain) * min(@softness, 0.4)
  exposed = grain * 0.75 + noise(@at * 11) * 0.25 + @weathering * 0.09
  wear = mix(1, 0.35, smoothstep(0.45, 0.83, exposed))
  cover = smoothstep(1, 1 - @softness, ragged) * saturate(wear * @opacity)

  present = fraction(fading.presence(@strength, i32((grain * F32(full)).to_int_clamped(0, full))))
  bleached = if @is_dissolving { smoothstep(0.1, 0.8, 1 - present) } else { 0 }
  alpha = cover * present
  Output {
    color: @color.mix(gray(1.1), bleached).opaque() * alpha,
    second: (white * bleached).opaque() * alpha,
  }
}

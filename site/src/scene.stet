// All that's kept on the GPU, and the order in which it's drawn.
import browser
import gpu
import graphics { Frame, RenderPass, Texture }
import shading { Camera2d, Rgb, Rgba, Vec2, black, exp, gray, log2, rgb, smoothstep, vec2 }
import ./calm
import ./carried_lamp { CarriedLamp }
import ./iris { Fiber }
import ./lamp
import ./paintings
import ./picture { Picture }
import ./rock
import ./sight { Sight }
import ./visit { Time, Visit }

// `calm_frame_at` is the time of the last frame, if that was drawn for reduced motion.
pub type Scene {
  valley: u32,
  picture: Picture,
  fibers: gpu.Buffer<Fiber>,
  calm_frame_at: Time? = none,
}

pub fn Scene.new(canvas: HTMLCanvasElement, valley: u32) -> Scene {
  Scene { valley, picture: picture_of(valley, canvas), fibers: iris.grow() }
}

fn picture_of(valley: u32, canvas: HTMLCanvasElement) -> Picture {
  Picture(paintings.paint(valley), detail_for(canvas))
}

// How many pixels wide the wall's textures are. It goes in steps, so that they're seldom remade.
fn detail_for(canvas: HTMLCanvasElement) -> graphics.Extent {
  (Int(min(canvas.width, canvas.height)).ceil_div(192) * 256).clamp(256, 2048)
}

pub fn Scene.draw(
  edit self,
  canvas: HTMLCanvasElement,
  visit: Visit,
  carried: CarriedLamp,
  is_calm: Bool,
) {
  // Every frame brings the picture to the date that the pupil sees.
  claim Picture.show called
  claim before Picture.show(_, date) { date == visit.years() }
  claim if is_calm { calm.render called }

  // That's the picture of the visit's own valley, so no frame has one valley at another's date.
  claim @valley == visit.valley
  claim if old @valley != visit.valley { picture_of(valley: visit.valley) called }

  // The scene outlasts a change of valley, and so does its limit on flashes.
  if @valley != visit.valley {
    (@valley, @picture) = (visit.valley, picture_of(visit.valley, canvas))
  }

  @picture.resize(detail_for(canvas))
  @picture.show(visit.years())
  frame = Frame.new(canvas)
  sight = Sight(visit, carried, 2 / F32(min(frame.width, frame.height)), is_calm: is_calm)
  size = vec2(F32(frame.width), F32(frame.height)) * sight.pixel
  if is_calm {
    step = calm.step_for(visit, @calm_frame_at)
    calm.render(frame, step, (edit pass) => @draw_view(edit pass, size, sight))
  } else {
    frame.render_to_screen(black, (edit pass) => @draw_view(edit pass, size, sight))
  }

  @calm_frame_at = if is_calm { visit.time } else { none }
}

fn Scene.draw_view(self, edit pass: RenderPass, size: Vec2, sight: Sight) {
  (relief, glare) = (@picture.relief, @picture.glare)
  (paint, underpaint) = (@picture.paint, @picture.underpaint)
  pass.camera = Camera2d { top_left: size * -0.5, size }
  pass.fill(pixel => {
    at = pixel.position_2d()
    backing = iris.backing(at, sight)
    if backing.a >= 1 { return backing.rgb() }
    wall_color(relief, paint, underpaint, glare, at, sight).mix(backing.rgb(), backing.a)
  })

  iris.draw(edit pass, @fibers, sight)
  lamp.draw(edit pass, sight)
}

fn wall_color(
  relief: Texture,
  paint: Texture,
  underpaint: Texture,
  glare: Texture,
  at: Vec2,
  sight: Sight,
) -> Rgb {
  stone = rock.stone_at(relief, at)
  uv = rock.uv_of(at)
  pigment = pigment_of(paint.sample(uv), underpaint.sample(uv), sight)
  lamplight = stone.lamplight(at, sight)

  // The eye makes more of the pigments than of the stone, so they keep their colors as it darkens.
  bare = stone.color() * (lamplight + sight.gloom * stone.exposure())
  painted =
    pigment.rgb() * (lamplight + sight.gloom.mix(gray(sight.adjusted), 0.6) * stone.exposure())
  lit = bare * (1 - pigment.a) + painted + glow_at(glare, at) + rock.glitter(at, sight)
  shadow = smoothstep(-0.32, 0.04, at.length() - sight.radius).powi(2)
  (lit * (1 - shadow * 0.85)).map(film_curve)
}

// What the eye finds on the rock, from a texel of each painting. Its alpha is the share that's
// hidden. The older painting only shows where the newer leaves room, so it spoils no figure.
pub fn pigment_of(paint: Rgba, underpaint: Rgba, sight: Sight) -> Rgba {
  // The older one loses its thinnest washes, which would blur its shapes.
  older = coat_of(underpaint * smoothstep(0.1, 0.7, underpaint.a))
  newer = coat_of(paint)
  newer * sight.boldness + older * ((1 - newer.a) * sight.boldness_under)
}

// Thin paint hides more of the rock than its alpha says, which keeps its color rich.
fn coat_of(paint: Rgba) -> Rgba { paint.rgb().with_alpha(1 - max(1 - paint.a, 0).pow(1.6)) }

// Blurred copies of the glare make a halo, which is the same size however fine the texture is.
fn glow_at(glare: Texture, at: Vec2) -> Rgb {
  (uv, blur) = (rock.uv_of(at), log2(F32(glare.width) / 256))
  rgb(1, 0.95, 0.85)
    * (glare.sample(uv, mip_level: blur).r * 0.6 + glare.sample(uv, mip_level: blur + 2).r)
}

// Deepens the shadows, and lets bright colors fade gently to white.
fn film_curve(amount: F32) -> F32 { max(1 - exp(amount * -1.9), 0).pow(1.3) }

// All that's kept on the GPU, and the order in which it's drawn.
import browser
import gpu
import graphics { Frame, Texture }
import shading { Camera2d, Rgb, Vec2, black, exp, smoothstep, vec2 }
import ./iris { Fiber }
import ./rock
import ./sight { Sight }
import ./visit { Visit }

pub type Scene { relief: Texture, fibers: gpu.Buffer<Fiber> }

pub fn Scene.new(canvas: HTMLCanvasElement) -> Scene {
  Scene { relief: rock.carve(detail_for(canvas)), fibers: iris.grow() }
}

// How many pixels wide the wall's textures are. It goes in steps, so that they're seldom remade.
fn detail_for(canvas: HTMLCanvasElement) -> graphics.Extent {
  (Int(min(canvas.width, canvas.height)).ceil_div(192) * 256).clamp(256, 2048)
}

pub fn Scene.draw(edit self, canvas: HTMLCanvasElement, visit: Visit) {
  detail = detail_for(canvas)
  if detail != @relief.width { @relief = rock.carve(detail) }

  frame = Frame.new(canvas)
  sight = Sight(visit, 2 / F32(min(frame.width, frame.height)))
  size = vec2(F32(frame.width), F32(frame.height)) * sight.pixel
  frame.render_to_screen(black, (edit pass) => {
    pass.camera = Camera2d { top_left: size * -0.5, size }
    pass.fill(pixel => {
      at = pixel.position_2d()
      backing = iris.backing(at, sight)
      if backing.a >= 1 { return backing.rgb() }
      wall_color(@relief, at, sight).mix(backing.rgb(), backing.a)
    })

    iris.draw(edit pass, @fibers, sight)
  })
}

fn wall_color(relief: Texture, at: Vec2, sight: Sight) -> Rgb {
  stone = rock.stone_at(relief, at)
  lit = stone.color() * (stone.lamplight(at, sight) + sight.gloom * stone.exposure())
  shadow = smoothstep(-0.32, 0.04, at.length() - sight.radius).powi(2)
  (lit * (1 - shadow * 0.85)).map(film_curve)
}

// Deepens the shadows, and lets bright colors fade gently to white.
fn film_curve(amount: F32) -> F32 { max(1 - exp(amount * -1.9), 0).pow(1.3) }

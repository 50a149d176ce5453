// The page: it keeps the visit's time, draws the scene in each frame, and shows the controls.
import browser
import gpu
import graphics
import shading { Vec2, vec2 }
import ./scene { Scene }
import ./visit { Visit }

var screen: HTMLCanvasElement? = none
var has_gpu: Bool? = none
var visit = Visit()
var pressed_at: Vec2? = none

fn place_of(event: PointerEvent) -> Vec2 {
  unit = max(min(event.width, event.height), 1.0) / 2.0
  vec2(F32((event.x - event.width / 2.0) / unit), F32((event.y - event.height / 2.0) / unit))
}

// A finger has to be dragged to carry the lamp, so only a press that stays put is a tap.
fn move_pointer(event: PointerEvent) {
  at = place_of(event)
  @visit.point(at)
  if @pressed_at is some(start) and (at - start).length() > 0.05 { @pressed_at = none }
}

// A browser may take its GPU away, as after a long sleep, and then have none for a while.
task find_gpu {
  loop {
    @has_gpu = await gpu.start()
    if @has_gpu == true {
      await gpu.lost()
      @has_gpu = none
    }

    await sleep(2s)
  }
}

// A hidden tab gets no frames, but the whole gap counts, since eyes go on adjusting meanwhile.
task keep_time {
  var last_frame = await Window.next_frame()
  loop {
    now = await Window.next_frame()
    @visit.pass(u32((now.floor() - last_frame.floor()).to_int_clamped(0, u32.max_value())))
    last_frame = now
  }
}

task draw {
  run while @has_gpu == true and @screen is some(canvas)

  graphics.resize_to_display(canvas)
  var scene = Scene(canvas, 1)
  loop {
    _ = await Window.next_frame()
    graphics.resize_to_display(canvas)
    scene.draw(canvas, @visit)
  }
}

view Page() {
  <main>
    <canvas
      role="img"
      aria-label="A cave wall, seen through the pupil of an eye."
      on.mount={@screen = element}
      on.pointerdown={if event.button == 0 { @pressed_at = place_of(event) }}
      on.pointermove={move_pointer(event)}
      on.pointerup={if @pressed_at.take() is not none { @visit.toggle_lamp() }}
      on.pointerleave={@visit.point(none)}
    ></canvas>
    if @has_gpu == false {
      <p class="caption">"This page needs a browser that has WebGPU."</p>
    } else {
      <div class="controls">
        <button on.click={@visit.toggle_lamp()}>
          if @visit.lamp == :lit { "Put out the lamp" } else { "Light the lamp" }
        </button>
      </div>
    }
  </main>
}

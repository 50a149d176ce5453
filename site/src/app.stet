// The page: it keeps the visit's time, draws the scene in each frame, and shows the controls.
import browser
import gpu
import graphics
import ./scene { Scene }
import ./visit { Visit }

var screen: HTMLCanvasElement? = none
var has_gpu: Bool? = none
var visit = Visit()

// A browser may take its GPU away, as after a long sleep, and then have none for a while.
task find_gpu {
  loop {
    @has_gpu = await gpu.start()
    if @has_gpu == true {
      await gpu.lost()
      @has_gpu = none
    }

    await sleep(2s)
  }
}

// A hidden tab gets no frames, but the whole gap counts, since eyes go on adjusting meanwhile.
task keep_time {
  var last_frame = await Window.next_frame()
  loop {
    now = await Window.next_frame()
    @visit.pass(u32((now.floor() - last_frame.floor()).to_int_clamped(0, u32.max_value())))
    last_frame = now
  }
}

task draw {
  run while @has_gpu == true and @screen is some(canvas)

  graphics.resize_to_display(canvas)
  var scene = Scene(canvas, 1)
  loop {
    _ = await Window.next_frame()
    graphics.resize_to_display(canvas)
    scene.draw(canvas, @visit)
  }
}

view Page() {
  <main>
    <canvas
      role="img"
      aria-label="A cave wall, seen through the pupil of an eye."
      on.mount={@screen = element}
    ></canvas>
    if @has_gpu == false {
      <p class="caption">"This page needs a browser that has WebGPU."</p>
    } else {
      <div class="controls">
        <button on.click={@visit.toggle_lamp()}>
          if @visit.lamp == :lit { "Put out the lamp" } else { "Light the lamp" }
        </button>
      </div>
    }
  </main>
}

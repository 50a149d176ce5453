// The page: it keeps the visit's time, draws the scene in each frame, and shows the controls.
import browser
import gpu
import graphics
import router
import shading { Vec2, vec2 }
import widgets/dialog
import ./ages { Age }
import ./captions { caption_for }
import ./carried_lamp { CarriedLamp }
import ./clocks { BrowserClocks, Clocks }
import ./copy_link { BrowserCopier, Copier, CopyLink }
import ./link
import ./memory { Memory }
import ./scene { Scene }
import ./shelf { Wait }
import ./stopwatch { Stopwatch }
import ./valley_list { Valleys }
import ./visit { Press, Visit }
import ./wake_lock { BrowserWakeLocks, WakeLocks }

with Clocks = BrowserClocks {}
with Copier = BrowserCopier {}
with WakeLocks = BrowserWakeLocks {}

// The page only changes what's kept by keeping a wait, or by forgetting one with the viewer's
// leave.
claim never uses Storage.set except [shelf.keep, shelf.forget]
claim before shelf.forget(_) { dialog.confirm returned true }

// A GPU is `missing` only if the page has never had one, and is otherwise just `away`.
type GpuState = seeking | missing | present | away

var screen: HTMLCanvasElement? = none
var gpu_state = GpuState.seeking
var stopwatch = Stopwatch(Clocks.read())
var visit = Visit(0)
var lamp = CarriedLamp(0)
var memory = Memory()
var pressed_at: Vec2? = none
var is_visible = Window.is_visible()
live needs_screen = @is_visible and @visit.is_widening()
live caption = caption_for(@visit)

fn catch_up() {
  @stopwatch.advance(Clocks.read())
  @visit.catch_up(@stopwatch.time)
  @lamp.follow(@visit)
}

// Brings the visit up to now, keeps its wait, and takes in what other tabs have kept.
fn sync() {
  catch_up()
  @memory.refresh(shelf.waits())
  @visit.confer(edit @memory)
  if @memory.unkept.is_empty() { return }
  for valley, width in @memory.unkept { shelf.keep(Wait { valley, width }) }
  @memory.refresh(shelf.waits())
}

fn press(pressed: Press) {
  sync()
  @visit.press(pressed, @visit.time)
}

fn arrive_in(valley: u32) {
  sync()
  @visit = Visit(@visit.time, valley: valley)
  @lamp = CarriedLamp(@visit.time)
  @visit.confer(edit @memory)
}

// A link's date is taken out of the address, good or bad, so that it acts once.
fn follow_link(valley: u32) {
  text = router.query("years") else return
  router.replace("/?valley={valley}")
  if link.parse_date(text) is some(years) { press(:open_link(years)) }
}

action ask_to_forget(valley: u32) {
  skip if running

  is_sure = await dialog.confirm(
    "Forget valley {valley}?",
    detail: "Your eyes will take the whole half hour to open here again. "
      + "A tab that's still in the dark here may remember it again.",
    accept: "Forget",
    decline: "Keep",
    is_destructive: true,
  )

  if not is_sure { return }
  shelf.forget(valley)
  @memory.forget(valley)
  sync()
  valley_list.focus_row(valley)
}

fn place_of(event: PointerEvent) -> Vec2 {
  unit = max(min(event.width, event.height), 1.0) / 2.0
  vec2(F32((event.x - event.width / 2.0) / unit), F32((event.y - event.height / 2.0) / unit))
}

// A tap is the browser's click, which no second finger, other button or broken touch makes. But a
// mouse also clicks at the end of a drag, so the press has to have stayed put.
fn move_pointer(event: PointerEvent) {
  at = place_of(event)
  @lamp.point(edit @visit, event.id, at)
  if @pressed_at is some(start) and (at - start).length() > 0.05 { @pressed_at = none }
}

// A browser may take its GPU away, as after a long sleep, and then have none for a while.
task find_gpu {
  loop {
    if await gpu.start() {
      @gpu_state = :present
      await gpu.lost()
      @gpu_state = :away
    } else if @gpu_state == :seeking {
      @gpu_state = :missing
    }

    await sleep(2s)
  }
}

// A hidden tab gets no frames, but the whole gap counts, since eyes go on adjusting meanwhile.
task keep_time {
  loop {
    _ = await Window.next_frame()
    catch_up()
  }
}

// Each answer is waited for, so a lock that's granted late is still let go of.
task keep_screen_awake {
  loop {
    await until @needs_screen
    _ = await WakeLocks.request()
    await until not @needs_screen
    _ = await WakeLocks.release()
  }
}

// A tab may be ended without warning, so its wait is kept as it goes.
task keep_wait {
  loop {
    await sleep(2s)
    sync()
  }
}

// A hidden tab's timers may stop, so it syncs as it's hidden, and again at once when it's shown.
task watch_tab {
  loop {
    await Window.wait_for(["visibilitychange"])
    @is_visible = Window.is_visible()
    sync()
  }
}

// The browser may bring a closed page back just as it was. It's left by lamplight, so that the time
// between counts for nothing.
task watch_closing {
  loop {
    await Window.wait_for(["pagehide"])
    arrive_in(@visit.valley)
  }
}

// Each number in an address such as /?valley=7 is another valley.
view Page(valley: u32 = 1) at "/" {
  task follow_address {
    restart on valley

    arrive_in(valley)
    follow_link(valley)
  }

  task draw {
    run while @gpu_state == :present and @screen is some(canvas)

    graphics.resize_to_display(canvas)
    var scene = Scene(canvas, @visit.valley)
    loop {
      _ = await Window.next_frame()
      graphics.resize_to_display(canvas)
      scene.draw(canvas, @visit, @lamp, Window.matches_media("(prefers-reduced-motion: reduce)"))
    }
  }

  <title>"What the Dark Remembers"</title>
  <main>
    // The wall is a backdrop, and the lamp's button does the same for a keyboard.
    <div role="presentation" on.click={if @pressed_at.take() is not none { press(:toggle_lamp) }}>
      <canvas
        role="img"
        aria-label="A valley that's painted on a cave wall, seen through the pupil of an eye."
        on.mount={@screen = element}
        on.pointerdown={if event.button == 0 { @pressed_at = place_of(event) }}
        on.pointermove={move_pointer(event)}
        on.pointerleave={@lamp.point(edit @visit, event.id, none)}
      ></canvas>
    </div>
    if @gpu_state == :missing {
      <p class="caption">"This page needs a browser that has WebGPU."</p>
    } else {
      <header class="caption">
        <h1 aria-live="polite">{@caption.title}</h1>
        <Dateline/>
        <p class="line">{@caption.line}</p>
      </header>
      <div class="notice" role="status">
        if @gpu_state == :away { <p>"The picture will be back. Your wait is kept."</p> }
      </div>
      <Ages/>
      <Controls/>
      <dialog.ConfirmDialog/>
    }
  </main>
}

// In a rush the hundreds spin fast enough to flash, so the styles blur them for reduced motion.
view Dateline() {
  <p class="date" class.rushing={@visit.is_rushing()}>
    match @caption.date.cut(',') {
      (thousands, some(rest)) => {
        "{thousands},"
        <span>{rest[..3]}</span>
        {rest[3..]}
      }
      (words, none) => "{words}"
    }
  </p>
}

view Controls() {
  live is_held = @visit.is_held()

  <div class="controls">
    if @visit.is_at_rest() {
      <Valleys memory={@memory} current={@visit.valley} on.forget={ask_to_forget(@visit.valley)}/>
    }
    if @is_held { <CopyLink path={link.path_to(@visit)}/> }
    if @visit.light != :lit {
      <button on.click={press(if @is_held { :go_deeper } else { :stay })}>
        if @is_held { "Go deeper" } else { "Stay here" }
      </button>
    }
    <button on.click={press(:toggle_lamp)}>
      if @visit.light == :lit { "Put out the lamp" } else { "Light the lamp" }
    </button>
  </div>
}

// An age is only named once the eye has reached it.
view Ages() {
  live current = ages.age_at(@visit.years())
  live seen = @visit.count_seen()

  <nav class="ages" aria-label="Ages to return to">
    for k, age in Age.all key k {
      if k < @seen {
        <button
          class.current={age == @current}
          aria-label="Return to {age.title}"
          on.click={press(:return_to(age))}
        >
          <span>{age.title}</span>
        </button>
      } else {
        <div class="unseen"></div>
      }
    }
  </nav>
}

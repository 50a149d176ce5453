// For someone who has asked for reduced motion, each spot of the screen may change only so fast. So
// whatever is drawn while the years rush, it blurs and doesn't flash. The limit is in whole numbers
// so that its claims hold on a GPU.
import graphics { Frame, RenderPass, Sampler }
import shading { Rgb, Rgba, black }
import ./visit { Time, Visit }

// One of a pixel's red, green and blue, as the screen has it.
type Level = i32 where 0 <= it <= 255

const milliseconds_per_level = 8

// After a rush, a press or a move, this is long enough for every spot to have caught up.
const settling = 3000

claim settling >= 255 * milliseconds_per_level

// How far a level may move between two frames. Nothing is lost to rounding from one to the next.
fn leeway(from: Time, to: Time) -> Level {
  require from <= to

  i32(min(to / milliseconds_per_level - from / milliseconds_per_level, 255))
}

fn approach(shown: Level, wanted: Level, step: Level) -> Level {
  claim (result - shown).abs() <= step
  claim (result - wanted).abs() == max((shown - wanted).abs() - step, 0)

  wanted.clamp(shown - step, shown + step)
}

// At the eye's own pace nothing flashes, so once it has settled, the screen has the exact picture.
pub fn step_for(visit: Visit, last_frame: Time?) -> Level {
  from = last_frame else return 255
  if visit.time - visit.stirred_at > settling { 255 } else { leeway(from, visit.time) }
}

// Draws a frame that's at most `step` from the last one.
pub fn render(take frame: Frame, step: Level, draw: fn(edit RenderPass)) {
  (width, height) = (frame.width, frame.height)
  wanted = frame.render_to_texture(width, height, black.opaque(), draw)
  shown = frame.render_to_persistent_texture(
    0,
    width,
    height,
    (edit pass, last) => {
      // A frame of another size has nothing to do with this one.
      allowed: Level = if (last.width, last.height) == (width, height) { step } else { 255 }
      pass.fill(pixel => {
        (x, y) = (pixel.column(), pixel.row())
        approach_color(last.load(x, y), wanted.load(x, y), allowed)
      })
    },
    format: :rgba8,
    sampler: Sampler { mipmaps: false },
  )

  frame.render_to_screen(black, (edit pass) => {
    pass.fill(pixel => shown.load(pixel.column(), pixel.row()).rgb())
  })
}

fn approach_color(shown: Rgba, wanted: Rgba, step: Level) -> Rgb {
  (from, to) = (shown.to_packed(), wanted.to_packed())
  var packed: u32 = 0
  for shift in [0, 8, 16] {
    packed |= u32(approach(i32((from >> shift) & 255), i32((to >> shift) & 255), step)) << shift
  }

  Rgba.from_packed(packed).rgb()
}

// How far a level rises and falls in all, over frames that each have a time and a level to show.
spec fn travel(shown: Level, last_frame: Time, frames: [(Time, Level)]) -> Int {
  (time, wanted) = frames.first() else return 0
  if time < last_frame { return 0 }
  next = approach(shown, wanted, leeway(last_frame, time))
  (next - shown).abs() + travel(next, time, frames[1..])
}

// A flash is a rise and a fall of 26 levels or more. No second has room for even three of them,
// whatever is drawn, at any frame rate.
pub proof fn no_spot_flashes(shown: Level, start: Time, frames: [(Time, Level)]) {
  require frames.all(frame => frame.0 <= start + 1000)
  claim travel(shown, start, frames) < 3 * 2 * 26

  travel_is_limited(shown, start, frames, start + 1000)
}

proof fn travel_is_limited(shown: Level, start: Time, frames: [(Time, Level)], end: Int) {
  require start <= end and frames.all(frame => frame.0 <= end)
  claim travel(shown, start, frames)
    <= end / milliseconds_per_level - start / milliseconds_per_level

  if frames.first() is some((time, wanted)) and time >= start {
    travel_is_limited(approach(shown, wanted, leeway(start, time)), time, frames[1..], end)
  }
}

// How the eye adjusts to the light. The pupil's width is all that chooses the picture.

pub const half_hour = 30 * 60 * 1000

// A width is measured by how many milliseconds of darkness a fresh eye needs to reach it.
pub type Width = Int where 0 <= it <= half_hour

pub const narrowest: Width = 0
pub const widest: Width = half_hour

// `deepest` is the deepest wait, which is the widest that the pupil has been. It finds its way back
// there quickly, so that lighting the lamp doesn't cost the viewer all of their waiting.
pub type Pupil { pub readonly width: Width, pub readonly deepest: Width }
  claim @width <= @deepest

pub fn Pupil.new(deepest: Width = narrowest) -> Pupil {
  claim result.width == 0 and result.deepest == deepest

  Pupil { width: narrowest, deepest }
}

// Moves toward `goal`, which is the width that suits the light.
pub fn Pupil.adjust(edit self, goal: Width, milliseconds: Size) {
  // It never moves away from the goal or passes it, and it never stalls short of it.
  claim min(old @width, goal) <= @width <= max(old @width, goal)
  claim @width == goal or (@width - old @width).abs() >= milliseconds

  // It tightens at least ten times as fast as it first opened.
  claim if goal < old @width { @width <= max(goal, old @width - 10 * milliseconds) }

  // Nothing is forgotten, and nothing new is reached except by waiting for it.
  claim @deepest == max(old @deepest, @width)
  claim @deepest <= old @deepest + milliseconds

  // A minute is enough to open to any width that it has had before, and 15 seconds to tighten.
  claim if milliseconds >= 60_000 { @width >= min(goal, old @deepest) }
  claim if milliseconds >= 15_000 { @width <= goal }

  claim self == (old self).after(goal, milliseconds)

  // The pace depends on the width, so it only holds for a millisecond. However long the wait is,
  // the loop reaches the goal within half an hour's worth of them.
  for elapsed in 0..milliseconds {
    invariant @after(goal, milliseconds - elapsed) == (old self).after(goal, milliseconds)

    if @width == goal { break }
    self = @a_millisecond_later(goal)
  }
}

fn Pupil.a_millisecond_later(self, goal: Width) -> Pupil {
  width = if goal < @width {
    max(goal, @width - tightening_pace(@width))
  } else {
    recalled = min(@width + recalling_pace(@width), @deepest)
    min(goal, max(recalled, @width + 1))
  }

  Pupil { width, deepest: max(@deepest, width) }
}

// Both paces are gentler near the narrow end, where the opening changes size the most.
fn tightening_pace(width: Width) -> Int { min(10 + width / 1000, 200) }

fn recalling_pace(width: Width) -> Int { min(4 + width / 4000, 40) }

// What a wait comes to: that many milliseconds, one after another.
spec fn Pupil.after(self, goal: Width, milliseconds: Int) -> Pupil {
  require milliseconds >= 0
  claim min(@width, goal) <= result.width <= max(@width, goal)
  claim result.width == goal or (result.width - @width).abs() >= milliseconds
  claim if goal < @width { result.width <= max(goal, @width - 10 * milliseconds) }
  claim result.deepest == max(@deepest, result.width)
  claim result.deepest <= @deepest + milliseconds
  claim if milliseconds >= longest_recall(@width) { result.width >= min(goal, @deepest) }
  claim if milliseconds >= longest_tightening(@width) { result.width <= goal }

  if milliseconds == 0 { self } else { @a_millisecond_later(goal).after(goal, milliseconds - 1) }
}

// A limit on the milliseconds that it takes to recall the widest width. It splits the way into
// three stretches, and goes by the slowest pace in each.
spec fn longest_recall(from: Width) -> Int {
  max(40_000 - from, 0).ceil_div(4)
    + max(144_000 - max(from, 40_000), 0).ceil_div(14)
    + (widest - max(from, 144_000)).ceil_div(40)
}

// The same for tightening all the way, in four stretches.
spec fn longest_tightening(from: Width) -> Int {
  min(from, 30_000).ceil_div(10)
    + max(min(from, 90_000) - 30_000, 0).ceil_div(40)
    + max(min(from, 190_000) - 90_000, 0).ceil_div(100)
    + max(from - 190_000, 0).ceil_div(200)
}

// It makes no difference how many frames a wait is cut into, or where.
pub proof fn waits_add_up(pupil: Pupil, goal: Width, first: Size, whole: Size) {
  require first <= whole
  claim pupil.after(goal, first).after(goal, whole - first) == pupil.after(goal, whole)

  if first > 0 {
    waits_add_up(pupil.a_millisecond_later(goal), goal, first - 1, whole - 1)
  }
}

// How the eye adjusts to the light. The pupil's width is all that chooses the picture.

pub const half_hour = 30 * 60 * 1000

// A width is measured by how many milliseconds of darkness a fresh eye needs to reach it.
pub type Width = Int where 0 <= it <= half_hour

pub const narrowest: Width = 0
pub const widest: Width = half_hour

// `remembered` is the widest that the pupil has been. It finds its way back there quickly, so that
// lighting the lamp doesn't cost the viewer all of their waiting.
pub type Pupil { pub readonly width: Width, pub readonly remembered: Width }
  claim @width <= @remembered

pub fn Pupil.new() -> Pupil {
  claim result.width == 0 and result.remembered == 0

  Pupil { width: narrowest, remembered: narrowest }
}

// Moves toward `goal`, which is the width that suits the light.
pub fn Pupil.adjust(edit self, goal: Width, milliseconds: u32) {
  // It never moves away from the goal or passes it, and it never stalls short of it.
  claim min(old @width, goal) <= @width <= max(old @width, goal)
  claim @width == goal or (@width - old @width).abs() >= milliseconds

  // It tightens at least ten times as fast as it first opened.
  claim if goal < old @width { @width <= max(goal, old @width - 10 * milliseconds) }

  // Nothing is forgotten, and nothing new is reached except by waiting for it.
  claim @remembered == max(old @remembered, @width)
  claim @remembered <= old @remembered + milliseconds

  // A minute is enough to open to any width that it has had before.
  claim if milliseconds >= 60_000 { @width >= min(goal, old @remembered) }

  elapsed = Int(milliseconds)
  if goal < @width {
    @width = max(goal, @width - elapsed * tightening_pace(@width))
  } else {
    recalled = min(@width + elapsed * recalling_pace(@width), @remembered)
    @width = min(goal, max(recalled, @width + elapsed))
    @remembered = max(@remembered, @width)
  }
}

// Both paces are gentler near the narrow end, where the opening changes size the most.
fn tightening_pace(width: Width) -> Int { min(10 + width / 1000, 200) }

fn recalling_pace(width: Width) -> Int { min(4 + width / 4000, 40) }

spec fn Pupil.after(self, goal: Width, milliseconds: u32) -> Pupil {
  var pupil = self
  pupil.adjust(goal, milliseconds)
  pupil
}

// So it makes no difference how many frames a wait is cut into, or where.
pub proof fn waits_add_up(pupil: Pupil, goal: Width, first: u32, whole: u32) {
  require first <= whole
  claim pupil.after(goal, first).after(goal, whole - first) == pupil.after(goal, whole)
}

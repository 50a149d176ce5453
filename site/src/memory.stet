// What this page knows of the widest that the pupil has been in each valley.
import ./pupil { Width }
import ./shelf { Wait }

// `kept` is what the browser had when it was last read. `unkept` has this page's deeper waits,
// until the browser has those too.
pub type Memory { kept: Map<u32, Width> = Map(), pub readonly unkept: Map<u32, Width> = Map() }

pub fn Memory.new() -> Memory { Memory {} }

pub fn Memory.widest_in(self, valley: u32) -> Width {
  max(width_in(@kept, valley), width_in(@unkept, valley))
}

fn width_in(widths: Map<u32, Width>, valley: u32) -> Width {
  widths.get(valley) else pupil.narrowest
}

// Of two waits in a valley the deeper is remembered. They never add up.
pub fn Memory.note(edit self, wait: Wait) {
  claim @widest_in(wait.valley) == max((old self).widest_in(wait.valley), wait.width)
  claim every other: u32 {
    if other != wait.valley { @widest_in(other) == (old self).widest_in(other) }
  }

  if wait.width > @widest_in(wait.valley) { @unkept[wait.valley] = wait.width }
}

// Takes in all that the browser now has.
pub fn Memory.refresh(edit self, waits: [Wait]) {
  kept = deepest_of(waits)

  // The browser only has less than it had if the valley has been forgotten.
  @unkept.retain((valley, width) => width_in(@kept, valley) <= width_in(kept, valley) < width)
  @kept = kept
}

fn deepest_of(waits: [Wait]) -> Map<u32, Width> {
  var widths = Map<u32, Width>()
  for wait in waits {
    if wait.width > width_in(widths, wait.valley) { widths[wait.valley] = wait.width }
  }

  widths
}

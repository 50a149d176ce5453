// What this page knows of the deepest wait in each valley.
import ./pupil { Width }
import ./shelf { Wait }

// `kept` is what the browser had when it was last read. `unkept` has this page's deeper waits,
// until the browser has those too.
pub type Memory { kept: Map<u32, Width> = Map(), pub readonly unkept: Map<u32, Width> = Map() }

pub fn Memory.new() -> Memory { Memory {} }

pub fn Memory.deepest_in(self, valley: u32) -> Width {
  max(width_in(@kept, valley), width_in(@unkept, valley))
}

fn width_in(widths: Map<u32, Width>, valley: u32) -> Width {
  widths.get(valley) else pupil.narrowest
}

// Of two waits in a valley the deeper is remembered. They never add up.
pub fn Memory.note(edit self, wait: Wait) {
  claim @deepest_in(wait.valley) == max((old self).deepest_in(wait.valley), wait.width)
  claim every other: u32 {
    if other != wait.valley { @deepest_in(other) == (old self).deepest_in(other) }
  }

  if wait.width > @deepest_in(wait.valley) { @unkept[wait.valley] = wait.width }
}

pub fn Memory.forget(edit self, valley: u32) {
  claim not @has(valley)
  claim every other: u32 {
    if other != valley { @deepest_in(other) == (old self).deepest_in(other) }
  }

  _ = @kept.swap_remove(valley)
  _ = @unkept.swap_remove(valley)
}

// Takes in all that the browser now has.
pub fn Memory.refresh(edit self, waits: [Wait]) {
  claim every wait in waits { @deepest_in(wait.valley) >= wait.width }

  // No wait is made up, added to another or moved to another valley.
  claim every valley: u32 {
    not @has(valley)
      or waits.has(Wait { valley, width: @deepest_in(valley) })
      or @deepest_in(valley) == width_in(old @unkept, valley)
  }

  // Nothing shrinks, even if the browser won't keep it, unless the browser has less than it had.
  claim every valley: u32 {
    if width_in(@kept, valley) >= width_in(old @kept, valley) {
      @deepest_in(valley) >= (old self).deepest_in(valley)
    } else {
      @deepest_in(valley) == width_in(@kept, valley)
    }
  }

  // A wait only counts as unkept while the browser has less.
  claim every valley, width in @unkept { width > width_in(@kept, valley) }

  kept = deepest_of(waits)

  // The browser only has less than it had if the valley has been forgotten.
  @unkept.retain((valley, width) => width_in(@kept, valley) <= width_in(kept, valley) < width)
  @kept = kept
}

fn deepest_of(waits: [Wait]) -> Map<u32, Width> {
  claim every wait in waits { width_in(result, wait.valley) >= wait.width }
  claim every valley, width in result { waits.has(Wait { valley, width }) }

  var widths = Map<u32, Width>()
  for wait in waits {
    if wait.width > width_in(widths, wait.valley) { widths[wait.valley] = wait.width }
  }

  widths
}

pub fn Memory.has(self, valley: u32) -> Bool { @deepest_in(valley) > pupil.narrowest }

// The current valley and every remembered one, once each and in order of number.
pub fn Memory.list(self, current: u32) -> List<Wait> {
  claim every valley: u32 {
    result.any(wait => wait.valley == valley) == (valley == current or @has(valley))
  }

  claim every wait in result { wait.width == @deepest_in(wait.valley) }
  claim every k in 1..result.size { result[k - 1].valley < result[k].valley }

  remembered = (@kept.keys() + @unkept.keys()).filter(valley => @has(valley))
  prove every valley: u32 { remembered.has(valley) == @has(valley) }
  valleys = Set.of(remembered + [current]).keys().sorted()
  prove every valley: u32 { valleys.has(valley) == (valley == current or @has(valley)) }
  valleys.map(valley => Wait { valley, width: @deepest_in(valley) })
}

const valley_count = 4_294_967_296

// The next higher valley that isn't remembered. After the last comes 0.
pub fn Memory.next_new(self, current: u32) -> u32 {
  claim result != current and not @has(result)
  claim every valley: u32 {
    is_between = if current < result {
      current < valley < result
    } else {
      valley > current or valley < result
    }

    if is_between { @has(valley) }
  }

  for step in 1..valley_count {
    valley = u32((current + step) % valley_count)
    if not @has(valley) { return valley }
  }

  panic("no browser has room to remember every valley")
}

// How much of a mark is drawn as it comes and goes. The shader calls this, and it's in whole
// numbers so that its claims hold on a GPU, which is free to round floats in its own way.
import ./spans { Date, Span, Strength, full }

// The height of the rock's fine tooth, from its pits at 0 to its tips at `full`.
pub type Grain = Strength

// Pigment lies thickest in the pits, so that's where it shows first and lasts longest. It runs
// ahead of the mark's strength, so that a figure stays solid as it's handed over.
pub fn presence(strength: Strength, grain: Grain) -> Strength {
  // So it makes no difference that a mark with no strength is left out of the drawing.
  claim if strength == 0 { result == 0 }
  claim if strength >= full * 3 / 4 { result == full }

  // It doesn't leap into view, or hang on beside the painting that takes over from it.
  claim result <= strength * 3
  claim if strength <= full / 4 { result <= full / 2 }

  ease(lead(strength, grain))
}

fn lead(strength: Strength, grain: Grain) -> Strength { (strength * 2 - grain / 2).clamp(0, full) }

// A smoothstep, to the nearest whole number.
fn ease(part: Strength) -> Strength {
  (part * part * (3 * full - 2 * part) + full * full / 2) / (full * full)
}

proof fn ease_rises(less: Strength, more: Strength) {
  require less <= more
  claim ease(less) <= ease(more)

  if less < more { ease_rises(less, more - 1) }
}

pub proof fn a_stronger_mark_shows_more(weaker: Strength, stronger: Strength, grain: Grain) {
  require weaker <= stronger
  claim presence(weaker, grain) <= presence(stronger, grain)

  ease_rises(lead(weaker, grain), lead(stronger, grain))
}

// No speck of a mark flickers. If it's drawn at two dates, it's drawn at all of those between.
pub proof fn a_mark_is_drawn_once(
  span: Span,
  grain: Grain,
  newer: Date,
  between: Date,
  older: Date,
) {
  require newer <= between <= older
  claim presence(span.strength(between), grain)
    >= min(presence(span.strength(newer), grain), presence(span.strength(older), grain))

  spans.a_mark_shows_once(span, newer, between, older)
  a_stronger_mark_shows_more(
    min(span.strength(newer), span.strength(older)),
    span.strength(between),
    grain,
  )
}

pub proof fn a_handover_leaves_no_gap(coming: Strength, grain: Grain) {
  claim presence(coming, grain) + presence(full - coming, grain) >= full

  ease_rises(full - lead(coming, grain), lead(full - coming, grain))
}

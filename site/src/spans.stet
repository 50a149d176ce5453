// When a mark can be seen. Marks never move: each one surfaces as the eye looks further back, and
// later dissolves into glare. Shaders call these functions, so the numbers have 32 bits.

import ./ages { Age, Years }
import ./fading { Grain, presence }

// In years before the present. It reaches past both ends of what the eye can see.
pub type Date = i32 where -100_000 <= it <= 100_000

pub const full = 1000

pub type Strength = i32 where 0 <= it <= full

pub fn fraction(strength: Strength) -> F32 { F32(strength) / F32(full) }

pub data Ramp { from: Date, to: Date }

// A ramp that would cross an age's height is cut there, and keeps its longer part.
fn ramp_to(end: Int, length: Int) -> Ramp {
  var from = end - length, to = end
  for age in Age.all {
    if from < age.years < to {
      if age.years - from > to - age.years { to = age.years } else { from = age.years }
    }
  }

  Ramp { from: i32(from), to: i32(to) }
}

pub fn Ramp.progress(self, date: Date) -> Strength {
  if date >= @to { return full }
  if date <= @from { return 0 }
  (date - @from) * full / (@to - @from)
}

spec fn Ramp.is_at_rest(self, age: Age) -> Bool {
  @progress(i32(age.years)) == 0 or @progress(i32(age.years)) == full
}

pub type Span { pub readonly surfaces: Ramp, pub readonly dissolves: Ramp }
  // Every mark, in any valley, finishes surfacing before it begins to dissolve.
  claim @surfaces.to <= @dissolves.from
  // The eye rests at an age's height, so no mark is part of the way in or out there.
  claim every age: Age { @surfaces.is_at_rest(age) and @dissolves.is_at_rest(age) }

// A span that's at full strength from `first` to `last`, and takes up to `fade` years to come and
// to go.
pub fn Span.new(first: Int, last: Int, fade: Int) -> Span {
  proved require first <= last

  Span { surfaces: ramp_to(first, fade), dissolves: ramp_to(last + fade, fade) }
}

pub const always = Span(0, 50_000, 0)

claim every years: Years { always.strength(i32(years)) == full }

pub fn Span.strength(self, date: Date) -> Strength {
  max(@surfaces.progress(date) - @dissolves.progress(date), 0)
}

pub fn Span.middle(self) -> F32 { F32(@surfaces.to + @dissolves.from) / 2 }

// A mark never flickers. If it shows at two dates, it shows at all of those between.
pub proof fn a_mark_shows_once(span: Span, newer: Date, between: Date, older: Date) {
  require newer <= between <= older
  claim span.strength(between) >= min(span.strength(newer), span.strength(older))

  progress_rises(span.surfaces, newer, between)
  progress_rises(span.dissolves, between, older)
}

proof fn progress_rises(ramp: Ramp, newer: Date, older: Date) {
  require newer <= older
  claim ramp.progress(newer) <= ramp.progress(older)
}

// The spans of something that was painted afresh every `period` years, from `first` to `last`.
// Each painting hands over to the one under it in the course of up to `fade` years.
pub fn succession(first: u16, last: u16, period: u16, fade: u16) -> List<Span> {
  require first <= last and fade < period

  // Their strengths always come to exactly one painting's.
  claim every date: Date {
    if first <= date <= last { result.sum(span => Int(span.strength(date))) == full }
  }

  // As it's drawn, the thing never thins or blinks out, and no more than two of its paintings
  // overlap.
  claim every date: Date {
    every grain: Grain {
      if first <= date <= last {
        result.sum(span => Int(presence(span.strength(date), grain))) >= full
      }
    }
  }

  claim every date: Date { result.count(span => span.strength(date) > 0) <= 2 }

  // At an age's height it's never doubled, so there's just one painting, which is whole.
  claim every age: Age {
    if first <= age.years <= last { result.count(span => span.strength(i32(age.years)) > 0) == 1 }
  }

  var spans = List<Span>(), next = Int(first)
  while next - fade <= last {
    // The paintings so far leave just enough room for the next one to surface.
    invariant every date: Date {
      if first <= date {
        spans.sum(span => Int(span.strength(date))) == full - ramp_to(next, fade).progress(date)
      }
    }

    invariant every date: Date {
      every grain: Grain {
        if first <= date {
          spans.sum(span => Int(presence(span.strength(date), grain)))
            >= presence(full - ramp_to(next, fade).progress(date), grain)
        }
      }
    }

    // Only the last of them reaches into the next one's handover.
    invariant every date: Date {
      spans.count(span => span.strength(date) > 0)
        <= if date >= next { 0 } else if date > next - fade { 1 } else { 2 }
    }

    invariant every age: Age {
      spans.count(span => span.strength(i32(age.years)) > 0) * full
        == spans.sum(span => Int(span.strength(i32(age.years))))
    }

    prove every coming: Strength {
      every grain: Grain {
        presence(coming, grain) + presence(full - coming, grain) >= full
      }
    } by {
      fading.a_handover_leaves_no_gap(coming, grain)
    }

    spans.push(Span(next, next + period - fade, fade))
    next += period
  }

  spans
}

import shading { Rgba, vec2 }
import ./spans { Span }
import ./wall { Brush, offset_in }

// What the two shaders draw in the middle of a mark.
pub fn drawn(brush: Brush, date: Date, at: Vec2, grain: F32) -> Output {
  Smear(Corner { at, offset: vec2(0, 0), mark: 0 }, Mark { brush, first: 0, end: 4 }, date)
    .on_stone(grain)
}

// A coat this thick covers the stone wherever it's present.
fn thick_coat(span: Span, date: Int, grain: F32) -> Output {
  drawn(Brush(:charcoal, span, opacity: 3), i32(date), vec2(0, 0), grain)
}

test "the shaders draw just as much of a mark as is proved to be present" {
  (span, grain) = (Span(5000, 5500, 1000), i32(125 * each(0..=8)))
  for date in 3900..=6600 {
    present = fading.presence(span.strength(i32(date)), grain)
    expect (thick_coat(span, date, F32(grain) / 1000).color.a * 1000).is_near(F32(present), 0.01)
  }
}

test "a mark rises early in its ramp and fades late, and turns to glare only as it goes" {
  (span, grain) = (Span(5000, 5500, 1000), F32(each(0..=10)) / 10)
  for date in 3900..=6600 {
    risen = smoothstep(4000, 4500, F32(date) - grain * 250)
    faded = smoothstep(6000, 6500, F32(date) + grain * 250)
    (output, alpha) = (thick_coat(span, date, grain), risen * (1 - faded))
    expect output.color.a.is_near(alpha, 0.003)
    expect output.second.r.is_near(alpha * smoothstep(0.1, 0.8, faded), 0.005)
  }
}

// What the shaders leave at one place, once they've drawn all of these marks.
pub fn paint_at(wall: Wall, marks: [Mark], date: Date, at: Vec2) -> Rgba {
  var paint = transparent
  for mark in marks {
    offset = offset_in(wall, mark, at) else continue
    smear = Smear(Corner { at, offset, mark: 0 }, mark, date)
    color = smear.on_stone(rock.grain_at(at)).color
    paint = color + paint * (1 - color.a)
  }

  paint
}

test "a mark's triangles join each of its corners to the next two, and to no other mark's" {
  brush = Brush(:umber, spans.always)
  marks = [Mark { brush, first: 0, end: 4 }, Mark { brush, first: 10, end: 16 }]
  expect triangles_of(marks) == [0, 1, 2, 1, 2, 3, 10, 11, 12, 11, 12, 13, 12, 13, 14, 13, 14, 15]
}

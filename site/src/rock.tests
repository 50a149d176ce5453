import ./carried_lamp

// The grain that the shaders find at a place.
pub fn grain_at(at: Vec2) -> F32 { relief_at(at).a }

// The light that bare rock gives back in the dark.
pub fn bare_at(at: Vec2, gloom: Rgb) -> Rgb {
  texel = relief_at(at)
  stone = Stone { slope: texel.rg(), tone: texel.b, grain: texel.a }
  stone.color() * gloom * stone.exposure()
}

fn glitter_around(center: Vec2, sight: Sight) -> F32 {
  var sum: F32 = 0
  for k in 0..1600 {
    sum += glitter(center + vec2(F32(k % 40 - 20), F32(k / 40 - 20)) * 0.004, sight).b
  }

  sum
}

test "in the dark, the rock glitters under the pointer and nowhere else" {
  var (visit, lamp) = carried_lamp.in_the_dark_for(60_000)
  lamp.point(edit visit, 1, vec2(0.3, 0.2))
  expect glitter_around(vec2(0.3, 0.2), Sight(visit, lamp, 0.002)) > 10
  expect glitter_around(vec2(-0.3, 0.2), Sight(visit, lamp, 0.002)) == 0
}

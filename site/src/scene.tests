import test_tabs { TestColor }

// The light of bare rock in the dark, in the iris's shadow.
pub fn bare_light(at: Vec2, light: Sight) -> Rgb {
  shadow = smoothstep(-0.32, 0.04, at.length() - light.radius).powi(2) * 0.85
  rock.bare_at(at, light.gloom) * (1 - shadow)
}

// That light as the screen shows it.
pub fn bare_color(at: Vec2, light: Sight) -> TestColor {
  shown = bare_light(at, light).map(film_curve).to_srgb() * 255
  TestColor {
    r: shown.r.to_int_clamped(),
    g: shown.g.to_int_clamped(),
    b: shown.b.to_int_clamped(),
  }
}

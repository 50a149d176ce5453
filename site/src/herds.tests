import ./ages

test "at the height of an age, every animal is of that age's kind" (temper: u8) {
  kinds = [anatomy.goat, anatomy.deer, anatomy.horse, anatomy.bison, anatomy.mammoth]
  for k, kind in kinds {
    years = ages.Age.all[k].years
    expect animal_at(haunts[0], F32(temper), Span(years, years, 0)).body == kind
  }
}

test "no outline leaps between one generation and the next" {
  for years in 2400..32_000 by 80 {
    (newer, older) = (body_at(F32(years)), body_at(F32(years + 560)))
    for k, point in newer.back { expect (point - older.back[k]).length() < 15 }
    for k, point in newer.belly { expect (point - older.belly[k]).length() < 15 }
  }
}

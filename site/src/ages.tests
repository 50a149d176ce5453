fn age_after(minutes: u8) -> Age { age_at(years_at(Int(minutes) * 60_000)) }

test "half an hour in the dark passes through every age" {
  expect age_after(0) == :goats and age_after(1) == :goats
  expect age_after(2) == :deer and age_after(6) == :deer
  expect age_after(7) == :horses and age_after(12) == :horses
  expect age_after(13) == :bison and age_after(18) == :bison
  expect age_after(19) == :mammoths and age_after(26) == :mammoths
  expect age_after(27) == :hands and age_after(30) == :hands
}

expect years_at(10_000) == 2700
expect width_for(2400) == 0 and width_for(2500) == 3334 and width_for(12_400) == 397_000
expect width_for(21_000) == 930_000 and width_for(36_000) == 1_800_000

test "the deer forest begins at 5,100 years" {
  expect years_at(84_000) == 5021 and age_at(5099) == :goats
  expect years_at(87_000) == 5115 and age_at(5100) == :deer
}

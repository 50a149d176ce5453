// How boldly a finished painting is drawn. It's the share of the rock that its thickest paint
// hides, so no number of marks on top of one another can make an old painting bold.
import ./ages { Age, Years }
import ./spans { Strength, full }

table boldness_at_height(age: Age) -> Strength {
  :goats    => 990
  :deer     => 865
  :horses   => 740
  :bison    => 630
  :mammoths => 540
  :hands    => 470
}

pub fn boldness_at(years: Years) -> Strength {
  var from_years = ages.newest, from = full
  for age in Age.all {
    to = Int(boldness_at_height(age))
    if years < age.years {
      return i32(from - (from - to) * (years - from_years) / (age.years - from_years))
    }

    (from_years, from) = (age.years, to)
  }

  i32(from)
}

// Each age is at least a tenth fainter than the one before.
claim every newer: Age {
  every older: Age {
    if Int(newer) < Int(older) {
      boldness_at(older.years) * 10 <= boldness_at(newer.years) * 9
    }
  }
}

// The newest painting is as bold as it was made, and the oldest is still there to be seen.
claim boldness_at(ages.newest) == full and boldness_at(ages.oldest) >= full * 45 / 100

pub proof fn an_older_painting_is_fainter(newer: Years, older: Years) {
  require newer <= older
  claim boldness_at(older) <= boldness_at(newer)
  claim if older >= newer + 200 { boldness_at(older) < boldness_at(newer) }

  // It never fades by a jump.
  claim if older == newer + 1 { boldness_at(older) >= boldness_at(newer) - 1 }
}

// The age whose painting lies under this date's. It's the next that the eye hasn't nearly reached.
pub fn age_under(years: Years) -> Age {
  claim result.years >= years

  for age in Age.all {
    if age.years - years > 1500 { return age }
  }

  :hands
}

pub fn boldness_under(years: Years) -> Strength {
  // It's clearly fainter than the painting on top, and than it will be in its own time.
  claim result * 2 <= boldness_at(years) and result < boldness_at(age_under(years).years)

  // It rises in the 600 years before the newer age's height, and fades as the eye comes near.
  to_go = age_under(years).years - years
  (rising, fading) = ((6600 - to_go) * 5 / 6, (to_go - 1500) / 4)
  i32(min(rising, fading).clamp(0, boldness_at(years) / 2))
}

// Where the eye rests in the first four ages, the very next age lies plainly underneath.
claim every age: Age {
  if Int(age) < 4 {
    Int(age_under(age.years)) == Int(age) + 1 and boldness_under(age.years) >= full * 3 / 10
  }
}

pub proof fn an_older_painting_comes_and_goes_gradually(newer: Years, older: Years) {
  require older == newer + 1
  claim (boldness_under(older) - boldness_under(newer)).abs() <= 1
  claim if age_under(older) != age_under(newer) {
    boldness_under(older) == 0 and boldness_under(newer) == 0
  }
}

// How boldly a finished painting is drawn. It's the share of the rock that its thickest paint
// hides, so no number of marks on top of one another can make an old painting bold.
import ./ages { Age, Years }
import ./spans { Strength, full }

table boldness_at_height(age: Age) -> Strength {
  :goats    => 990
  :deer     => 865
  :horses   => 740
  :bison    => 630
  :mammoths => 540
  :hands    => 470
}

pub fn boldness_at(years: Years) -> Strength {
  var from_years = ages.newest, from = full
  for age in Age.all {
    to = Int(boldness_at_height(age))
    if years < age.years {
      return i32(from - (from - to) * (years - from_years) / (age.years - from_years))
    }

    (from_years, from) = (age.years, to)
  }

  i32(from)
}

// Each age is at least a tenth fainter than the one before.
claim every newer: Age {
  every older: Age {
    if Int(newer) < Int(older) {
      boldness_at(older.years) * 10 <= boldness_at(newer.years) * 9
    }
  }
}

// The newest painting is as bold as it was made, and the oldest is still there to be seen.
claim boldness_at(ages.newest) == full and boldness_at(ages.oldest) >= full * 45 / 100

pub proof fn an_older_painting_is_fainter(newer: Years, older: Years) {
  require newer <= older
  claim boldness_at(older) <= boldness_at(newer)
  claim if older >= newer + 200 { boldness_at(older) < boldness_at(newer) }

  // It never fades by a jump.
  claim if older == newer + 1 { boldness_at(older) >= boldness_at(newer) - 1 }
}

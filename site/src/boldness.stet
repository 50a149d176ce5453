// How boldly a finished painting is drawn. It's the share of the rock that its thickest paint
// hides, so no number of marks on top of one another can make an old painting bold.
import ./ages { Age, Years }
import ./spans { Strength, full }

pub fn boldness_at(_years: Years) -> Strength { full }

// Each age is at least a tenth fainter than the one before.
claim every newer: Age {
  every older: Age {
    if Int(newer) < Int(older) { boldness_at(older.years) * 10 <= boldness_at(newer.years) * 9 }
  }
}

// The newest painting is as bold as it was made, and the oldest is still there to be seen.
claim boldness_at(ages.newest) == full and boldness_at(ages.oldest) >= full * 45 / 100

pub proof fn an_older_painting_is_fainter(newer: Years, older: Years) {
  require newer <= older
  claim boldness_at(older) <= boldness_at(newer)
  claim if older >= newer + 200 { boldness_at(older) < boldness_at(newer) }

  // It never fades by a jump.
  claim if older == newer + 1 { boldness_at(older) >= boldness_at(newer) - 1 }
}

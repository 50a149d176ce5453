// The ages of the valley, and how far back the eye sees at each width of the pupil.
import ./pupil { Width }

// Dates are in years before the present, so a greater one is older.
pub const newest = 2400
pub const oldest = 36_000

pub type Years = Int where newest <= it <= oldest

// An age is at its height at `years`, which the eye sees after `seconds` in the dark.
pub table Age | years: Years | seconds: u16 | title: Str {
  goats       | 3000         | 20           | "Goats and smoke"
  deer        | 9000         | 210          | "The deer forest"
  horses      | 15_000       | 540          | "The sea of grass"
  bison       | 21_000       | 930          | "The edge of the ice"
  mammoths    | 27_000       | 1320         | "The long winter"
  hands       | 36_000       | 1800         | "The first painter"
}

pub fn Age.width(self) -> Width { Int(@seconds) * 1000 }

// The date of the painting that shows at this width.
pub fn years_at(width: Width) -> Years {
  var from_width = 0, from_years = newest
  for age in Age.all {
    if width < age.width() {
      return from_years
        + (age.years - from_years) * (width - from_width) / (age.width() - from_width)
    }

    (from_width, from_years) = (age.width(), age.years)
  }

  oldest
}

// Captions and links give a date in whole hundreds.
pub fn round_down(years: Years) -> Years {
  claim result % 100 == 0 and result <= years < result + 100

  years / 100 * 100
}

// The narrowest width that shows this date.
pub fn width_for(years: Years) -> Width {
  claim years_at(result) == years
  claim result == pupil.narrowest or years_at(result - 1) < years

  var from_width = 0, from_years = newest
  for age in Age.all {
    if years < age.years {
      return from_width
        + ((age.width() - from_width) * (years - from_years)).ceil_div(age.years - from_years)
    }

    (from_width, from_years) = (age.width(), age.years)
  }

  pupil.widest
}

// The goats' age ends early, as their smoke goes.
pub table age_at(years: Years) -> Age {
  0..=5099        => :goats
  5100..=11_999   => :deer
  12_000..=17_999 => :horses
  18_000..=23_999 => :bison
  24_000..=31_999 => :mammoths
  else            => :hands
}

claim years_at(pupil.narrowest) == newest and years_at(pupil.widest) == oldest

claim every age: Age {
  years_at(age.width()) == age.years and age_at(age.years) == age
}

// A link to an age's height has the same picture as its place in the list.
claim every age: Age { width_for(age.years) == age.width() }

pub proof fn a_wider_pupil_sees_further_back(narrow: Width, wide: Width) {
  require narrow <= wide
  claim years_at(narrow) <= years_at(wide)
  claim Int(age_at(years_at(narrow))) <= Int(age_at(years_at(wide)))

  // Time neither jumps nor stands still: each second in the dark is worth 15 to 32 years.
  claim if wide == narrow + 1000 { 15 <= years_at(wide) - years_at(narrow) <= 32 }
}

pub proof fn an_age_begins_shortly_before_its_height(age: Age, width: Width) {
  require Int(age_at(years_at(width))) >= Int(age)
  claim width >= age.width() - 4 * 60_000
  claim age_at(years_at(min(width, age.width()))) == age
}

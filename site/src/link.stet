// A link names a valley and a date, as in /?valley=7&years=12400.
import ./ages { Years }
import ./visit { Visit }

pub fn path_to(visit: Visit) -> Text {
  "/?valley={visit.valley}&years={ages.round_down(visit.years())}"
}

// The date that a link leads to. The newest painting needs no dark, so its link leads to none.
pub fn parse_date(text: Str) -> Years? {
  years = try Years.of(try text.to_int())
  if years > ages.newest and years % 100 == 0 { years } else { none }
}

// A link names a valley and a date, as in /?valley=7&years=12400.
import ./ages { Years }
import ./captions
import ./visit { Visit }

pub fn path_to(visit: Visit) -> Text {
  "/?valley={visit.valley}&years={ages.round_down(visit.years())}"
}

// The date that a link leads to. The newest painting needs no dark, so its link leads to none.
pub fn parse_date(text: Str) -> Years? {
  claim match text.to_int() {
    some(number) if 2500 <= number <= 36_000 and number % 100 == 0 => result == number
    else => result is none
  }

  years = try Years.of(try text.to_int())
  if years > ages.newest and years % 100 == 0 { years } else { none }
}

// A link has the valley and the caption's date, and that's the date that it's opened at.
pub proof fn a_link_names_what_is_shown(visit: Visit) {
  spec years = visit.years() - visit.years() % 100
  spec date = captions.caption_for(visit).date
  claim path_to(visit) == "/?valley={visit.valley}&years={years}"
  claim date == "{years.with_commas()} years ago" or (date == "By lamplight" and years == 2400)
  claim if years > 2400 { parse_date("{years}") == years } else { parse_date("{years}") is none }
}

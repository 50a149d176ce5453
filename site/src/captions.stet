// The few words that go with the picture.
import ./ages { Age, Years }
import ./pupil
import ./shelf { Wait }
import ./visit { Time, Visit }

pub data Caption { title: Text, date: Text, line: Text }

pub fn caption_for(visit: Visit) -> Caption {
  if visit.pupil.width == pupil.narrowest {
    return Caption {
      title: "What the Dark Remembers",
      date: "By lamplight",
      line: announcement(visit) else invitation(visit),
    }
  }

  age = ages.age_at(visit.years())
  line = announcement(visit) else line_for(age)
  Caption { title: age.title, date: in_words(visit.years()), line }
}

// A valley's row in the list.
pub fn label_for(wait: Wait) -> Text {
  if wait.width == pupil.narrowest { return "Valley {wait.valley}, by lamplight" }
  "Valley {wait.valley}, {in_words(ages.years_at(wait.width))}"
}

fn in_words(years: Years) -> Text { "{ages.round_down(years).with_commas()} years ago" }

// The way back to the deepest wait takes under a minute, so only the rest is counted.
fn announcement(visit: Visit) -> Text? {
  width = try visit.destination()
  words = "On the way to {in_words(ages.years_at(width))}."
  if width <= visit.pupil.deepest { return words }
  minutes = (width - visit.pupil.deepest).ceil_div(60_000)
  "{words} About {minutes.with_noun("minute", "minutes")} to go."
}

fn invitation(visit: Visit) -> Text {
  if visit.pupil.deepest == pupil.narrowest {
    "Put out the lamp, and wait. Eyes take half an hour to open."
  } else {
    "Put it out again. Your eyes will soon find their way back."
  }
}

table line_for(age: Age) -> Str {
  :goats    => "The last painters kept goats, and a fire."
  :deer     => "Before the axes, the trees came down to the river."
  :horses   => "Before the trees, there was only wind and grass."
  :bison    => "The river ran straight out of the glacier."
  :mammoths => "No one alive had seen the valley's floor."
  :hands    => "Someone drew the mountain, and lifted a child up to the wall."
}

// The words tell the truth about what happens next. They say "On the way" just while the pupil is
// widening toward a chosen date, and they name the date at which it stops if it's left alone.
pub proof fn the_way_to_a_date_is_announced(visit: Visit, soon: Time, finally: Time) {
  require visit.time < soon and visit.time + pupil.half_hour <= finally

  spec line = caption_for(visit).line
  spec end = visit.after(none, finally)
  spec words = "On the way to {(end.years() - end.years() % 100).with_commas()} years ago."
  spec minutes = (end.pupil.deepest - visit.pupil.deepest + 59_999) / 60_000
  spec is_on_the_way =
    visit.light != :out and visit.after(none, soon).pupil.width > visit.pupil.width

  claim if not is_on_the_way { not line.starts_with("On the way") }
  claim if is_on_the_way and minutes == 0 { line == words }
  claim if is_on_the_way and minutes == 1 { line == "{words} About 1 minute to go." }
  claim if is_on_the_way and minutes > 1 { line == "{words} About {minutes} minutes to go." }
}

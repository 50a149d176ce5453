// The few words that go with the picture.
import ./ages { Age, Years }
import ./pupil
import ./shelf { Wait }
import ./visit { Visit }

pub data Caption { title: Text, date: Text, line: Text }

pub fn caption_for(visit: Visit) -> Caption {
  if visit.pupil.width == pupil.narrowest {
    return Caption {
      title: "What the Dark Remembers",
      date: "By lamplight",
      line: invitation(visit),
    }
  }

  age = ages.age_at(visit.years())
  Caption { title: age.title, date: in_words(visit.years()), line: line_for(age) }
}

// A valley's row in the list.
pub fn label_for(wait: Wait) -> Text {
  if wait.width == pupil.narrowest { return "Valley {wait.valley}, by lamplight" }
  "Valley {wait.valley}, {in_words(ages.years_at(wait.width))}"
}

fn in_words(years: Years) -> Text { "{ages.round_down(years).with_commas()} years ago" }

fn invitation(visit: Visit) -> Text {
  if visit.pupil.remembered == pupil.narrowest {
    "Put out the lamp, and wait. Eyes take half an hour to open."
  } else {
    "Put it out again. Your eyes will soon find their way back."
  }
}

table line_for(age: Age) -> Str {
  :goats    => "The last painters kept goats, and a fire."
  :deer     => "Before the axes, the trees came down to the river."
  :horses   => "Before the trees, there was only wind and grass."
  :bison    => "The river ran straight out of the glacier."
  :mammoths => "No one alive had seen the valley's floor."
  :hands    => "Someone drew the mountain, and lifted a child up to the wall."
}

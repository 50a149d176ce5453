// The few words that go with the picture.
import ./ages { Age }
import ./pupil
import ./visit { Visit }

pub data Caption { title: Text, date: Text, line: Text }

pub fn caption_for(visit: Visit) -> Caption {
  if visit.pupil.width == pupil.narrowest {
    return Caption {
      title: "What the Dark Remembers",
      date: "By lamplight",
      line: invitation(visit),
    }
  }

  age = ages.age_at(visit.years())
  Caption {
    title: age.title,
    date: "{(visit.years() / 100 * 100).with_commas()} years ago",
    line: line_for(age),
  }
}

fn invitation(visit: Visit) -> Text {
  if visit.pupil.remembered == pupil.narrowest {
    "Put out the lamp, and wait. Eyes take half an hour to open."
  } else {
    "Put it out again. Your eyes will soon find their way back."
  }
}

table line_for(age: Age) -> Str {
  :goats    => "The last painters kept goats, and a fire."
  :deer     => "Before the axes, the trees came down to the river."
  :horses   => "Before the trees, there was only wind and grass."
  :bison    => "The river ran straight out of the glacier."
  :mammoths => "No one alive had seen the valley's floor."
  :hands    => "Someone drew the mountain, and lifted a child up to the wall."
}

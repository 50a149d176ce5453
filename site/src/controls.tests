// The caption, the buttons and the list of ages follow the light and the wait.
import test_tabs { css }
import ./ages { Age }
import ./helpers {
  at_rest, controls, count_ages, enter_cave, first_invitation, heading, held, linger,
  second_invitation, wait_in_the_dark, waiting,
}

with test_tabs

test "the caption follows the years, which can be held, and only ages that were seen are offered" {
  set_time_limit(5m)
  tab = enter_cave()
  tab.set_gpu_drawing(false)
  tab.resize(1280, 720)  // This leaves room for the ages' names.
  expect heading(tab) == ["What the Dark Remembers", "By lamplight"]
  expect tab.is_visible(first_invitation)
  wait_in_the_dark(tab, 9m)
  expect heading(tab) == ["The sea of grass", "15,000 years ago"]
  expect tab.is_visible("Before the trees, there was only wind and grass.")
  expect tab.texts(css(".ages button"))
    == ["Goats and smoke", "The deer forest", "The sea of grass"]

  tab.click("Stay here")
  linger(tab, 10m)
  expect heading(tab) == ["The sea of grass", "15,000 years ago"]
  tab.click("Go deeper")
  linger(tab, 21m)
  expect heading(tab) == ["The first painter", "36,000 years ago"]

  tab.click("Light the lamp")
  linger(tab, 3s)
  expect heading(tab) == ["The long winter", "25,100 years ago"]
  linger(tab, 10s)
  expect tab.is_visible(second_invitation)
}

test "each button leaves the light that it names, and the ages stay on offer by any light" {
  set_time_limit(5m)
  tab = enter_cave(is_drawn: false)
  wait_in_the_dark(tab, 9m)
  tab.click("Stay here")
  for (button, offered, date, current) in [
    ("Return to The deer forest", held, "9,000 years ago", Age.deer),
    ("Light the lamp", at_rest, "By lamplight", Age.goats),
    ("Return to The sea of grass", held, "15,000 years ago", Age.horses),
    ("Return to Goats and smoke", held, "3,000 years ago", Age.goats),
    ("Go deeper", waiting, "15,600 years ago", Age.horses),
    ("Stay here", held, "15,600 years ago", Age.horses),
  ] {
    tab.click(button)
    linger(tab, 1m)
    expect controls(tab) == offered and heading(tab)[1] == date
    expect count_ages(tab) == 3
    expect tab.name_of(css(".ages .current")) == "Return to {current.title}"
  }
}

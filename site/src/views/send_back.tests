import test_tabs { BrowserTab, css }
import ../pages { alerts, answers, figures, open_studio }
import ../rules/helpers { complete, episode_with, journal_of }

with test_tabs

fn open_form(number: Int) -> BrowserTab {
  tab = open_studio(journal: journal_of([
    (-1, :line_art(0, complete(50))),
    (-1, :line_art(1, episode_with(50, flats: 45, shading: 30, effects: 10))),
  ]))

  tab.click("Send back panels of episode {number}")
  tab
}

test "finished panels that go back for shading keep their flats, and cost the cushion" {
  tab = open_form(41)
  tab.type("How many?", "6")
  tab.click("The shading")
  expect tab.texts(css("#consequence"))
    == ["They keep their line art and flats, and need shading and effects again."]
  tab.click("Send back")
  expect tab.texts(css("#episode-41 .counts")) == ["Of 50: 50 flats, 44 shading, 44 effects"]
  expect Stage.all.map(stage => figures(tab, stage)[1..].join(" ")) == ["5 0%", "21 3%", "20 3%"]
  expect answers(tab)[0] == "0 episodes"
}

test "shaded panels that go back for flats take no effects from the others" {
  tab = open_form(42)
  tab.type("How many?", "4")
  tab.click("Shading done (20)")
  expect tab.is_checked("The shading") and tab.is_disabled("The effects")
  tab.click("The flats")
  expect tab.texts(css("#consequence"))
    == ["They keep their line art, and need flats and shading again."]
  tab.click("Send back")
  expect tab.texts(css("#episode-42 .counts")) == ["Of 50: 41 flats, 26 shading, 10 effects"]
}

test "more panels can't go back than had got that far" {
  tab = open_form(42)
  tab.type("How many?", "11")
  tab.click("Send back")
  expect alerts(tab)
    == ["Only 10 panels are done as far as effects, and no further, in episode 42."]
  tab.click("Cancel")
  expect tab.is_disabled("Undo")
}

test "an episode with no color yet has nothing to send back" {
  expect open_studio().is_disabled("Send back panels of episode 44")
}

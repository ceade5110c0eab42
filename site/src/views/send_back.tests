import test_tabs { BrowserTab, css }
import ../pages {
  alerts, answers, desk_counts, figures, log_work, open_studio, send_back, start_sending_back,
}
import ../rules/fixtures { complete, episode_with, journal_of }

with test_tabs

fn open_two_episodes() -> BrowserTab {
  open_studio(journal: journal_of([
    (-1, :line_art(0, complete(50))),
    (-1, :line_art(1, episode_with(50, flats: 45, shading: 30, effects: 10))),
  ]))
}

test "finished panels that go back for shading keep their flats, and cost the cushion" {
  tab = open_two_episodes()
  start_sending_back(tab, 41, "6")
  tab.click("The shading")
  expect tab.texts(css("#consequence"))
    == ["They keep their line art and flats, and need shading and effects again."]
  tab.click("Send back")
  expect desk_counts(tab, 41) == "Of 50: 50 flats, 44 shading, 44 effects"
  expect Stage.all.map(stage => figures(tab, stage)[1..].join(" ")) == ["5 0%", "21 3%", "20 3%"]
  expect answers(tab)[0] == "0 episodes"
}

test "shaded panels that go back for flats take no effects from the others" {
  tab = open_two_episodes()
  start_sending_back(tab, 42, "4")
  tab.click("Shading done (20)")
  expect tab.is_checked("The shading") and tab.is_disabled("The effects")
  tab.click("The flats")
  expect tab.texts(css("#consequence"))
    == ["They keep their line art, and need flats and shading again."]
  tab.click("Send back")
  expect desk_counts(tab, 42) == "Of 50: 41 flats, 26 shading, 10 effects"
}

test "more panels can't go back than had got that far" {
  tab = open_two_episodes()
  send_back(tab, 42, "11")
  expect alerts(tab)
    == ["Only 10 panels are done as far as effects, and no further, in episode 42."]
  tab.click("Cancel")
  expect tab.is_disabled("Undo")
}

test "an episode with no color yet has nothing to send back" {
  expect open_studio().is_disabled("Send back panels of episode 44")
}

test "every choice in the form costs just the stages that it says" {
  (reached, redo, left) = each(
    ("Flats done (15)", "The flats", "43 flats, 30 shading, 10 effects"),
    ("Shading done (20)", "The flats", "43 flats, 28 shading, 10 effects"),
    ("Shading done (20)", "The shading", "45 flats, 28 shading, 10 effects"),
    ("Effects done (10)", "The flats", "43 flats, 28 shading, 8 effects"),
    ("Effects done (10)", "The shading", "45 flats, 28 shading, 8 effects"),
    ("Effects done (10)", "The effects", "45 flats, 30 shading, 8 effects"),
  )

  tab = open_two_episodes()
  start_sending_back(tab, 42, "2")
  tab.click(reached)
  tab.click(redo)
  tab.click("Send back")
  expect tab.texts(css("article .counts"))
    == ["Of 50: 50 flats, 50 shading, 50 effects", "Of 50: {left}"]
}

test "panels that came back on an earlier evening are logged on it, with their note" {
  tab = open_studio()
  log_work(tab, :flats, "5")
  tab.click("Day before")
  start_sending_back(tab, 41, "2")
  tab.type("Note", " Less glow ")
  tab.click("Send back")
  tab.click("Logbook")
  expect tab.texts(css("tbody tr:nth-child(2) td"))[..5]
    == ["Feb 28, 2027", "Sent back", "41", "2", "Redo effects. Less glow"]
}

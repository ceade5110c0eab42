import test_tabs { BrowserTab, css, open_blank_tab, open_tab, wait }
import ../pages { alerts, figures, log_work, open_studio }
import ../rules/fixtures { episode_with, journal_of }

with test_tabs

fn ticks(tab: BrowserTab) -> List<Bool> {
  Stage.all.map(stage => tab.is_checked("{stage.label} held up, waiting for something else"))
}

fn remarks(tab: BrowserTab) -> List<Text> { tab.texts(css(".balloon")) }

test "a count teaches the pace, moves the panels to the next queue, and is saved" {
  tab = open_studio()
  expect remarks(tab) == ["Not logged yet.", "Not logged yet.", "Waiting for shading…"]
  log_work(tab, :shading, "13")
  expect tab.value("Shading finished") == "" and tab.is_disabled("Log shading")
  tab.reload()
  expect figures(tab, :shading) == ["9.0", "37", "0%"]
  expect figures(tab, :effects) == ["20.0", "13", "0%"]
  expect remarks(tab)[1..] == ["13 panels done.", "Work has just come in."]
}

test "a colorist who runs out of work keeps their pace, and one who's slow doesn't" {
  tab = open_studio(journal: journal_of([
    (-1, :line_art(0, episode_with(50, flats: 11, shading: 3))),
  ]))
  log_work(tab, :effects, "3")
  log_work(tab, :shading, "3")
  log_work(tab, :flats, "0")
  expect remarks(tab) == ["0 panels done.", "3 panels done.", "3 done, and had to wait."]
  expect Stage.all.map(stage => figures(tab, stage)[0]) == ["16.0", "7.0", "20.0"]
}

test "saying that you were held up gives the pace back, until it's unticked" {
  tab = open_studio()
  log_work(tab, :flats, "5")
  tab.click("Flats held up, waiting for something else")
  expect figures(tab, :flats)[0] == "20.0"
  tab.click("Flats held up, waiting for something else")
  expect figures(tab, :flats)[0] == "17.0"
}

test "a stage can't pass the one before it, and the count is kept to try again" {
  tab = open_studio()
  log_work(tab, :effects, "4")
  expect alerts(tab)
    == ["No panels are ready for effects. If there were more, log the shading first."]
  log_work(tab, :shading, "4")
  expect alerts(tab).is_empty()
  tab.click("Log effects")
  expect figures(tab, :effects)[1] == "0" and remarks(tab)[2] == "4 done, and had to wait."
}

test "a count that isn't a number of panels is refused" {
  tab = open_studio()
  for typed in ["-1", "2.5", "ten", "1000"] {
    log_work(tab, :flats, typed)
    expect alerts(tab) == ["Give a whole number of panels, from 0 to 999."]
  }

  expect figures(tab, :flats)[1] == "50"
}

test "a count runs on into the next episode, unless one is picked" {
  tab = open_studio(journal: journal_of([
    (-1, :line_art(0, episode_with(50, flats: 44))),
    (-1, :line_art(1, episode_with(50))),
  ]))
  tab.type("Flats finished", "15")
  expect tab.is_visible("6 on episode 41, then 9 on episode 42")
  tab.type("Episode for flats", "Ep. 41 (6 ready)")
  tab.click("Log flats")
  expect alerts(tab) == ["Only 6 panels are ready for flats in episode 41."]
  tab.type("Episode for flats", "Ep. 42 (50 ready)")
  tab.click("Log flats")
  expect tab.texts(css("#tally-flats option"))
    == ["Oldest first", "Ep. 41 (6 ready)", "Ep. 42 (35 ready)"]
}

test "an evening that was missed can be logged later" {
  tab = open_studio()
  wait(24h)
  expect tab.is_visible("Evening of Tue, Mar 2") and tab.is_disabled("Day after")
  tab.click("Day before")
  log_work(tab, :flats, "10")
  expect remarks(tab)[0] == "10 panels done."
  tab.click("Day before")
  expect tab.is_disabled("Day before") and figures(tab, :flats)[1] == "50"
  tab.click("Back to tonight")
  expect remarks(tab)[0] == "Not logged yet." and figures(tab, :flats)[1] == "40"
}

test "a missed evening can be logged after the next one has taken its episode's panels" {
  tab = open_studio(journal: journal_of([
    (-1, :line_art(0, episode_with(50, flats: 40))),
    (-1, :line_art(1, episode_with(50))),
  ]))
  wait(24h)
  log_work(tab, :flats, "8")
  tab.click("Day before")
  log_work(tab, :flats, "53")
  expect alerts(tab) == [
    "Only 52 panels are left for flats that day, since later entries use the rest. Change those first, in the logbook.",
  ]
  tab.type("Flats finished", "14")
  expect tab.is_visible("2 on episode 41, then 12 on episode 42")
  tab.click("Log flats")
  expect alerts(tab).is_empty()
  tab.click("Back to tonight")
  expect tab.texts(css("article .counts"))
    == ["Of 50: 50 flats, 0 shading, 0 effects", "Of 50: 12 flats, 0 shading, 0 effects"]
}

test "the evening lasts until 4 a.m., in the person's own time zone" {
  tab = open_blank_tab()
  tab.set_time_zone("Asia/Seoul")
  tab.visit("/")
  wait(9h + 58m)
  expect tab.is_visible("Evening of Mon, Mar 1")
  wait(4m)
  expect tab.is_visible("Evening of Tue, Mar 2")
}

test "the evening lasts until 4 a.m. on the nights that the clocks change" {
  // The test starts at 09:00 UTC on March 1, and it's 4 a.m. in that zone after so many hours.
  (zone, hours, evening, next_evening) = each(
    ("America/New_York", 13 * 24 - 1, "Sat, Mar 13", "Sun, Mar 14"),
    ("Australia/Sydney", 33 * 24 + 9, "Sat, Apr 3", "Sun, Apr 4"),
  )

  tab = open_blank_tab()
  tab.set_time_zone(zone)
  tab.visit("/")
  wait(1h * hours - 2m)
  expect tab.texts(css("#tally-day")) == ["Evening of {evening}"]
  wait(4m)
  expect tab.texts(css("#tally-day")) == ["Evening of {next_evening}"]
}

test "two tabs share the log, and can't both finish the same panels" {
  (first, second) = (open_studio(), open_tab("/"))
  first.type("Shading finished", "30")
  second.type("Shading finished", "30")
  first.click("Log shading")
  second.click("Log shading")
  expect alerts(second)
    == ["Only 20 panels are ready for shading. If there were more, log the flats first."]
  log_work(second, :flats, "7")
  expect figures(first, :shading)[1] == "27"
}

test "a hold-up on an earlier evening is that colorist's, and that evening's" {
  tab = open_studio()
  log_work(tab, :shading, "3")
  wait(24h)
  log_work(tab, :shading, "13")
  tab.click("Day before")
  tab.click("Shading held up, waiting for something else")
  expect ticks(tab) == [false, true, false]

  // Only the 13 counts now, against the guess of 8.
  expect figures(tab, :shading)[0] == "9.0"
  tab.click("Back to tonight")
  expect ticks(tab) == [false, false, false]
}

import test_tabs { BrowserTab, css, open_tab, wait }
import ../pages {
  alerts, correct_again, correct_count, desk_counts, figures, log_work, logbook_column, messages,
  open_new_log, open_studio, send_back, start_correction,
}
import ../rules/episode { Rework }
import ../rules/fixtures { episode_with, journal_of }
import ../rules/journal { Journal }

with test_tabs

fn open_logbook() -> BrowserTab {
  tab = open_studio(journal: journal_of([
    (-4, :line_art(0, episode_with(50, flats: 5))),
    (-3, :finished(0, :flats, 20)),
    (0, :finished(0, :shading, 18)),
    (0, :sent_back(0, Rework { count: 3, redo: :flats, reached: :shading }, "Red scarf")),
    (0, :held_up(:effects)),
  ]))

  tab.click("Logbook")
  tab
}

test "the logbook lists every entry, newest first" {
  tab = open_logbook()
  expect logbook_column(tab, :date)[2..] == ["Mar 1, 2027", "Feb 26, 2027", "Feb 25, 2027"]
  expect logbook_column(tab, :work) == ["Effects", "Sent back", "Shading", "Flats", "Line art"]
  expect logbook_column(tab, :episode)[1..] == ["41", "41", "41", "41"]
  expect logbook_column(tab, :panels)[1..] == ["3", "18", "20", "50"]
  expect logbook_column(tab, :details)[..2] == ["Held up", "Redo flats, shading. Red scarf"]
}

test "a count or a hold-up has its stage's color in the logbook, and no other entry has one" {
  tab = open_logbook()
  expect Stage.all.map(stage => tab.texts(css(".work[data-stage={stage.name}]")))
    == [["Flats"], ["Shading"], ["Effects"]]
  expect tab.count(css(".work[data-stage]")) == 3
}

test "an empty logbook says so" {
  tab = open_studio(journal: Journal())
  tab.click("Logbook")
  expect tab.is_visible("Nothing has been logged yet.")
}

test "an entry can be deleted, unless a later one relies on it" {
  tab = open_logbook()
  tab.click("Delete flats on 20 panels of episode 41, Feb 26")
  expect tab.has_text(css(".toast"), "An entry for Mar 1 relies on that: shading on 18 panels")
  tab.click("Delete 3 panels of episode 41 sent back for flats, Mar 1")
  expect logbook_column(tab, :work) == ["Effects", "Shading", "Flats", "Line art"]
  tab.click("Tonight")
  expect figures(tab, :effects)[1..] == ["18", "0%"]
}

test "a refusal that has no form to show it stays for ten seconds" {
  tab = open_logbook()
  tab.click("Delete flats on 20 panels of episode 41, Feb 26")
  wait(9s)
  expect messages(tab).size == 1
  wait(2s)
  expect messages(tab).is_empty()
}

test "a count can be corrected, as far as the stages on either side allow" {
  tab = open_logbook()
  correct_count(tab, "shading on 18 panels of episode 41, Mar 1", "26")
  expect alerts(tab) == ["Only 25 panels are ready for shading in episode 41."]
  correct_again(tab, "13")
  correct_count(tab, "3 panels of episode 41 sent back for flats, Mar 1", "4")
  expect logbook_column(tab, :panels)[1..] == ["4", "13", "20", "50"]
}

test "a correction doesn't land on another entry when a second tab has moved them" {
  (first, second) = (open_logbook(), open_tab("/"))
  start_correction(first, "3 panels of episode 41 sent back for flats, Mar 1", "2")
  second.click("Day before")
  second.click("Flats held up, waiting for something else")
  first.click("Save")
  expect alerts(first) == ["That entry has just been changed in another tab."]
}

// Episode 4 came with 5 flats, and tonight's first count is 5 for shading.
fn open_after_shading() -> BrowserTab {
  tab = open_new_log(5)
  log_work(tab, :shading, "5")
  tab
}

const first_shading = "shading on 5 panels of episode 4, Mar 1"

test "a count can be raised to use flats that were typed after it" {
  tab = open_after_shading()
  log_work(tab, :effects, "5")
  log_work(tab, :flats, "15")
  correct_count(tab, first_shading, "21")
  expect alerts(tab) == ["Only 20 panels are ready for shading in episode 4."]
  correct_again(tab, "8")
  expect logbook_column(tab, :work)[..4] == ["Effects", "Shading", "Flats", "Line art"]
  expect logbook_column(tab, :panels)[..3] == ["5", "8", "15"]
  tab.click("Tonight")
  expect desk_counts(tab, 4) == "Of 65: 20 flats, 8 shading, 5 effects"

  tab.click("Undo")
  expect desk_counts(tab, 4) == "Of 65: 20 flats, 5 shading, 5 effects"
  tab.click("Redo")
  tab.reload()
  expect desk_counts(tab, 4) == "Of 65: 20 flats, 8 shading, 5 effects"
}

test "a count that's raised to redo its own panels gets a second row" {
  tab = open_after_shading()
  send_back(tab, 4, "3")
  correct_count(tab, first_shading, "9")
  expect alerts(tab) == ["Only 8 panels are ready for shading in episode 4."]
  correct_again(tab, "7")
  expect logbook_column(tab, :work)[..3] == ["Shading", "Sent back", "Shading"]
  expect logbook_column(tab, :panels)[..3] == ["2", "3", "5"]
  expect messages(tab).first()
    == "Logged the extra panels in a row of their own, after that evening’s return."
  tab.click("Tonight")
  expect desk_counts(tab, 4) == "Of 65: 5 flats, 4 shading, 0 effects"
  tab.click("Undo")
  expect desk_counts(tab, 4) == "Of 65: 5 flats, 2 shading, 0 effects"
}

test "the most that a count could be leaves out the panels that a later day has used" {
  tab = open_after_shading()
  log_work(tab, :flats, "15")
  wait(24h)
  log_work(tab, :shading, "12")
  correct_count(tab, first_shading, "9")
  expect alerts(tab) == [
    "Only 8 panels are ready for shading in episode 4. An entry for Mar 2 relies on that: shading on 12 panels of episode 4. Change it first, in the logbook.",
  ]

  correct_again(tab, "21")
  expect alerts(tab) == ["Only 8 panels are ready for shading in episode 4."]
  correct_again(tab, "8")
  tab.click("Tonight")
  expect desk_counts(tab, 4) == "Of 65: 20 flats, 20 shading, 0 effects"
}

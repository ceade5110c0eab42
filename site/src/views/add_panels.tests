import test_tabs { BrowserTab, css }
import ../pages {
  add_panels, alerts, answers, correct_again, correct_count, desk_counts, edit_episode, figures,
  log_work, newest_row, open_studio,
}
import ../rules/fixtures { episode_with, young_journal, young_series }

with test_tabs

// The flatter cleared the last 3 panels of episode 4 on Friday.
fn open_cleared() -> BrowserTab {
  journal = young_journal(-4, episode_with(30, flats: 27), [(-3, :finished(3, :flats, 3))])
  open_studio(series: young_series(), journal: journal)
}

test "panels that are added today leave Friday a day of waiting" {
  tab = open_cleared()
  add_panels(tab, 4, "10")
  expect figures(tab, :flats)[..2] == ["10.0", "10"]
  expect desk_counts(tab, 4) == "Of 40: 30 flats, 0 shading, 0 effects"
  tab.click("Logbook")
  expect newest_row(tab) == ["Mar 1, 2027", "Panels added", "4", "10", ""]

  tab.click("Undo")
  tab.click("Tonight")
  expect figures(tab, :flats)[..2] == ["10.0", "0"]
  expect desk_counts(tab, 4) == "Of 30: 30 flats, 0 shading, 0 effects"
}

test "Edit corrects what first came, and its form says so" {
  tab = open_cleared()
  tab.click("Edit episode 4")
  expect tab.has_text(css("dialog"), "This corrects what first came, on Thu, Feb 25")
  expect tab.has_text(css("dialog"), "use “Add panels”")
  tab.type("Panels", "40")
  tab.click("Save")
  expect figures(tab, :flats)[..2] == ["8.6", "10"]
}

test "an addition can be corrected or deleted, but not below the panels that have been colored" {
  tab = open_cleared()
  add_panels(tab, 4, "10")
  log_work(tab, :flats, "4")
  tab.reload()
  expect figures(tab, :flats)[..2] == ["10.0", "6"]

  refusal = "An entry for Mar 1 relies on that: flats on 4 panels of episode 4."
  tab.click("Logbook")
  tab.click("Delete 10 panels added to episode 4, Mar 1")
  expect tab.has_text(css(".toast"), refusal)
  correct_count(tab, "10 panels added to episode 4, Mar 1", "3")
  expect alerts(tab) == ["{refusal} Change it first, in the logbook."] and tab.is_disabled("Undo")

  correct_again(tab, "4")
  tab.click("Tonight")
  expect figures(tab, :flats)[..2] == ["10.0", "0"]

  tab.click("Logbook")
  tab.click("Delete flats on 4 panels of episode 4, Mar 1")
  tab.click("Delete 4 panels added to episode 4, Mar 1")
  expect newest_row(tab) == ["Feb 26, 2027", "Flats", "4", "3", ""]
}

test "a complete episode that gains panels is unfinished again" {
  tab = open_cleared()
  expect answers(tab)[0] == "3 episodes"
  add_panels(tab, 2, "5")
  expect answers(tab)[0] == "1 episode"
  expect desk_counts(tab, 2) == "Of 70: 65 flats, 65 shading, 65 effects"
}

test "an episode takes at least 1 panel, and no more than it has room for" {
  tab = open_cleared()
  add_panels(tab, 2, "935")
  expect alerts(tab) == ["An episode can have 999 panels, so episode 2 has room for 934 more."]
  for typed in ["0", "", "-1", "1000"] {
    tab.type("How many?", typed)
    tab.click("Add panels")
    expect tab.is_disabled("Undo")
  }

  tab.type("How many?", "934")
  tab.click("Add panels")
  expect desk_counts(tab, 2) == "Of 999: 65 flats, 65 shading, 65 effects"

  // Nor can a correction of what first came take it over the limit.
  edit_episode(tab, 2, "Panels", "66")
  expect alerts(tab) == [
    "An entry for Mar 1 relies on that: 934 panels added to episode 2. Change it first, in the logbook.",
  ]
}

test "panels are dated to the evening that's shown, and are in the next morning's queue" {
  tab = open_cleared()
  for _ in 0..3 { tab.click("Day before") }
  add_panels(tab, 4, "10")
  expect tab.texts(css("#tally-flats .balloon")) == ["3 done, and had to wait."]
  tab.click("Day before")
  expect desk_counts(tab, 4) == "Of 30: 27 flats, 0 shading, 0 effects"
  tab.click("Back to tonight")
  log_work(tab, :flats, "4")
  expect figures(tab, :flats)[..2] == ["8.8", "6"]
}

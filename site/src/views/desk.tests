import test_tabs { BrowserTab, css, wait }
import ../pages { alerts, answers, desk_counts, edit_episode, figures, log_work, open_studio }
import ../rules/board { Event }
import ../rules/fixtures { complete, episode_with, friday_series, journal_of, monday }

with test_tabs

fn titles(tab: BrowserTab) -> List<Text> { tab.texts(css("article h3")) }

test "an episode shows its release, its counts, a tile for each panel, and its forecast" {
  tab = open_studio(journal: journal_of([
    (-1, :line_art(0, complete(50))),
    (-1, :line_art(1, episode_with(50, flats: 45, shading: 30, effects: 10))),
  ]))

  // Shading needs three more days, and effects the day after.
  expect tab.texts(css("#episode-42 :is(small, p)")) == [
    "Comes out Fri, Mar 12",
    "Of 50: 45 flats, 30 shading, 10 effects",
    "Expected Mar 4, 7 days to spare",
  ]
  expect Stage.all.map(stage => tab.count(css("#episode-42 [data-stage={stage.name}]")))
    == [15, 20, 10]
  expect tab.count(css("#episode-42 .tile")) == 50
}

test "an episode leaves the desk on its release day, unless it's unfinished" {
  tab = open_studio(journal: journal_of([
    (-1, :line_art(0, complete(50))), (-1, :line_art(1, episode_with(50))),
  ]))
  expect titles(tab) == ["Episode 41", "Episode 42"]
  wait(24h * 11)
  expect titles(tab) == ["Episode 42"]
}

test "new line art joins the queue for flats" {
  set_time_limit(120s)
  tab = open_studio()
  tab.click("Add line art")
  expect tab.is_visible("Line art for episode 45") and tab.value("Panels") == "50"
  tab.type("Panels", "72")
  tab.double_click("Save")
  expect titles(tab).size == 5 and figures(tab, :flats)[1] == "122"
}

test "work from before the log has to be in order, and teaches no pace" {
  tab = open_studio()
  tab.click("Add line art")
  tab.type("With flats", "10")
  tab.type("With shading", "11")
  tab.click("Save")
  expect alerts(tab)
    == ["A stage can’t have more panels than the one before it, or than the episode has."]
  tab.type("With shading", "4")
  tab.click("Save")
  expect figures(tab, :shading) == ["8.0", "56", "0%"]
}

test "a form that's blank, wrong or canceled adds nothing" {
  tab = open_studio()
  tab.click("Add line art")
  for typed in ["", "0", "1000", "many"] {
    tab.type("Panels", typed)
    tab.click("Save")
  }

  tab.click("Cancel")
  expect titles(tab).size == 4 and tab.is_disabled("Undo")
}

test "an episode can grow, but can't shrink below the panels that are done" {
  tab = open_studio()
  log_work(tab, :flats, "30")
  edit_episode(tab, 44, "Panels", "29")
  expect alerts(tab) == [
    "An entry for Mar 1 relies on that: flats on 30 panels of episode 44. Change it first, in the logbook.",
  ]
  tab.press("escape")
  edit_episode(tab, 42, "Panels", "51")
  expect answers(tab)[0] == "1 episode"
}

test "a late episode is marked, until a break gives it another week" {
  tab = open_studio(journal: journal_of([(-1, :line_art(0, episode_with(50)))]))
  expect tab.texts(css("#episode-41 .danger")) == ["Expected Mar 11, 7 days late"]
  tab.click("Take the break anyway")
  expect tab.texts(css("#episode-41 :is(small, .progress)"))
    == ["Comes out Fri, Mar 12", "Expected Mar 11, on the day it’s due"]
  expect tab.count(css("#episode-41 .danger")) == 0
}

test "an episode that's due in nine months, and is on track, isn't marked as late" {
  // Each of 40 episodes takes a week, and is complete on the Tuesday of the next.
  var series = friday_series()
  series.schedule.first_release = monday + 18
  backlog = List.filled_by(40, index => (-1, Event.line_art(index, episode_with(50))))
  tab = open_studio(series: series, journal: journal_of(backlog))
  expect tab.texts(css("#episode-80 .progress")) == ["Expected Dec 7, 9 days to spare"]
  expect tab.count(css("article .danger")) == 0
}

test "an earlier evening has the desk as it was then" {
  tab = open_studio()
  expect tab.texts(css("#episode-41 .progress")) == ["Complete"]
  wait(24h * 4)
  log_work(tab, :flats, "7")
  expect titles(tab)[0] == "Episode 42"
  tab.click("Day before")
  expect titles(tab)[0] == "Episode 41"
  expect desk_counts(tab, 44) == "Of 50: 0 flats, 0 shading, 0 effects"
}

test "line art can't be added for a day before the last episode's" {
  tab = open_studio(journal: journal_of([
    (-1, :line_art(0, complete(50))), (0, :line_art(1, episode_with(50))),
  ]))
  tab.click("Day before")
  tab.click("Add line art")
  tab.click("Save")
  expect alerts(tab) == ["Episode 43 can’t come in before the one ahead of it."]
}

test "correcting an episode's length keeps the work that it came with" {
  tab = open_studio(journal: journal_of([
    (-1, :line_art(0, episode_with(50, flats: 45, shading: 30, effects: 10))),
  ]))
  edit_episode(tab, 41, "Panels", "55")
  expect desk_counts(tab, 41) == "Of 55: 45 flats, 30 shading, 10 effects"
}

test "an episode's three buttons are on one line, at any desktop width" {
  set_time_limit(120s)
  tab = open_studio()
  for width in [800, 1024, 1100, 1280, 1920] {
    tab.resize(width, 900)
    first = tab.bounding_box("Send back panels of episode 41")
    for label in ["Add panels to episode 41", "Edit episode 41"] {
      expect tab.bounding_box(label).y == first.y
    }
  }
}

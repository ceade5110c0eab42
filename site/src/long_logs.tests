// What the sliders, a count and Undo give in a log that has been kept for years.
import test_tabs { BrowserTab, css }
import ./pages { answers, expect_dates, figures, log_work, open_studio, usual_and_cautious_paces }
import ./rules/fixtures { friday_series, monday, steady_entries }
import ./rules/journal { Journal }
import ./rules/series { Series }
import ./rules/stage { Stage }

with test_tabs

// Everyone guessed 14 a day, and the releases began in the log's fourth week.
fn open_years(years: Size) -> BrowserTab {
  weeks = 52 * years
  var series = Series { ..friday_series(), first_number: 1 }
  series.schedule.first_release = monday - 7 * weeks + 25
  for stage in Stage.all { series.team.colorists.of(stage).guess = 14 }
  journal = Journal.from_stand_in(steady_entries(weeks)) else panic("the entries are in order")
  open_studio(series: series, journal: journal)
}

fn try_shading(tab: BrowserTab, tenths: Int) {
  tab.click("Plan ahead")
  tab.type("Pace for shading", "{tenths}")
}

test "in a log of five years, a slider gives its what-if" {
  set_time_limit(120s)
  tab = open_years(5)
  expect answers(tab)[..2] == ["3 episodes", "None in sight"]
  expect tab.is_visible("Episodes 258–260 are complete, and cover you through Fri, Mar 19.")
  expect Stage.all.map(stage => figures(tab, stage)[0]) == ["10.0", "14.0", "14.0"]
  try_shading(tab, 80)
  expect answers(tab) == ["3 episodes", "Fri, May 28", "Week of May 28"]
  expect tab.has_text(css("#first-risk"), "What if")
}

test "in a log of ten years, a slider gives its what-if, which ends when it's moved back" {
  set_time_limit(120s)
  tab = open_years(10)
  expect tab.is_visible("Episodes 518–520 are complete, and cover you through Fri, Mar 19.")
  try_shading(tab, 60)
  expect answers(tab) == ["3 episodes", "Fri, Apr 16", "Week of Apr 16"]
  expect tab.has_text(css("#first-risk"), "What if")
  try_shading(tab, 140)
  expect_dates(tab, "None in sight", "none in sight")
  expect not tab.has_text(css("#first-risk"), "What if")
}

test "in a log of ten years, a count moves its card's figures, and Undo puts them back" {
  set_time_limit(120s)
  tab = open_years(10)
  log_work(tab, :flats, "5")
  expect usual_and_cautious_paces(tab, stage: :flats) == ["9.0", "8.3 if slow"]
  expect figures(tab, :flats)[1] == "45"
  tab.click("Undo")
  expect usual_and_cautious_paces(tab, stage: :flats) == ["10.0", "10.0 if slow"]
  expect figures(tab, :flats)[1] == "50"
}

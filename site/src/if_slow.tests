// The cautious paces and date, beside the usual ones.
import test_tabs { BrowserTab, css, wait }
import ./pages {
  answers, expect_dates, log_work, open_behind, open_studio, open_uneven, start_booking,
  usual_and_cautious_paces,
}
import ./rules/fixtures {
  behind_series, jiwoo, lucky_journal, lucky_series, uneven_journal, uneven_week,
}
import ./rules/stage { Stage }

with test_tabs

test "each card has a cautious pace, and the first release at risk has a cautious date" {
  tab = open_uneven()
  expect Stage.all.map(stage => usual_and_cautious_paces(tab, stage: stage))
    == [["15.0", "15.0 if slow"], ["10.2", "8.3 if slow"], ["16.0", "16.0 if slow"]]
  expect_dates(tab, "Fri, Jun 25", "Fri, May 7")
}

test "the cautious date is hidden while a slider is moved" {
  tab = open_uneven()
  tab.click("Plan ahead")
  tab.type("Pace for {each(Stage.all).name}", "50")
  expect tab.count(css("#if-slow")) == 0
  tab.click("Use the real paces")
  expect_dates(tab, "Fri, Jun 25", "Fri, May 7")
}

test "the sliders don't shift on the screen when the cautious date is hidden" {
  set_time_limit(120s)
  tab = open_uneven()
  tab.resize(1280, 1400)
  tab.click("Plan ahead")
  before = tab.bounding_box(css(".verdict"))
  tab.type("Pace for shading", "101")
  expect tab.bounding_box(css(".verdict")) == before
}

test "tonight's count is part of the cautious pace, even a 0, until it's undone" {
  (count, usual, cautious, risk, cautious_risk) =
    each(("4", "8.9", "6.0", "May 14", "Apr 16"), ("0", "8.1", "4.7", "May 7", "Apr 9"))
  tab = open_uneven()
  log_work(tab, :shading, count)
  expect usual_and_cautious_paces(tab) == [usual, "{cautious} if slow"]
  expect_dates(tab, "Fri, {risk}", "Fri, {cautious_risk}")
  tab.click("Undo")
  expect usual_and_cautious_paces(tab) == ["10.2", "8.3 if slow"]
  expect_dates(tab, "Fri, Jun 25", "Fri, May 7")
}

test "with fewer than three full days, the cautious pace is the usual one" {
  tab = open_uneven(counts: [(-7, 12), (-6, 6)])
  expect usual_and_cautious_paces(tab) == ["9.5", "9.5 if slow"]
  expect_dates(tab, "Fri, May 21", "Fri, May 21")
}

test "the cautious pace is never above the usual one" {
  tab = open_uneven(counts: [(-7, 14), (-6, 14), (-5, 14)])
  expect usual_and_cautious_paces(tab) == ["12.0", "12.0 if slow"]
  expect_dates(tab, "None in sight", "none in sight")
}

test "a slow day lowers the cautious pace if it's in the last 14, and wasn't a day off" {
  (offset, usual, cautious, risk, cautious_risk) = each(
    (-14, "9.6", "8.3", "Jun 4", "May 7"),
    (-13, "9.6", "5.3", "Jun 4", "Apr 16"),
    (-2, "10.2", "8.3", "Jun 25", "May 7"),
  )

  tab = open_uneven(counts: uneven_week + [(offset, 2)])
  expect usual_and_cautious_paces(tab) == [usual, "{cautious} if slow"]
  expect_dates(tab, "Fri, {risk}", "Fri, {cautious_risk}")
}

test "the cautious pace's 14 days move on overnight, and not with the evening that's shown" {
  tab = open_uneven(counts: uneven_week + [(-13, 2)])
  wait(24h)
  expect usual_and_cautious_paces(tab) == ["9.6", "8.3 if slow"]
  tab.click("Day before")
  expect usual_and_cautious_paces(tab) == ["9.6", "8.3 if slow"]
}

test "a helper has their own cautious pace" {
  journal = uneven_journal(helped: [(-7, 7), (-6, 3), (-5, 5)])
  tab = open_behind(bookings: [jiwoo(from: -7)], journal: journal)
  expect usual_and_cautious_paces(tab) == ["10.2", "8.3 if slow", "5.4", "5.0 if slow"]
  expect_dates(tab, "Fri, Aug 6", "Fri, Jun 4")
}

test "a slow day that turns out to be a hold-up lowers neither pace" {
  tab = open_uneven()
  log_work(tab, :shading, "4")
  tab.click("Shading held up, waiting for something else")
  expect usual_and_cautious_paces(tab) == ["10.2", "8.3 if slow"]
}

test "the break and a helper's weeks still go by the usual paces" {
  var series = behind_series([])
  series.team.colorists.shading.guess = 14
  journal = uneven_journal(counts: [(-7, 16), (-6, 8), (-5, 15), (-4, 9), (-3, 17)])
  tab = open_studio(series: series, journal: journal)
  expect usual_and_cautious_paces(tab) == ["13.5", "10.7 if slow"]
  expect_dates(tab, "None in sight", "Fri, Jul 23")
  expect answers(tab)[2] == "None needed" and tab.count(css("[data-status=at_risk]")) == 0
  start_booking(tab, :shading, "2027-03-01")
  expect tab.texts(css("#need p")) == ["No release is at risk anyway."]
}

test "the cautious date is never the later one, even when the slower pace is lucky" {
  tab = open_studio(series: lucky_series(each(20, 50)), journal: lucky_journal())
  expect usual_and_cautious_paces(tab, stage: :effects) == ["9.4", "9.3 if slow"]
  expect_dates(tab, "Fri, Mar 5", "Fri, Mar 5")
}

test "the Guide explains the cautious pace and date" {
  tab = open_uneven()
  tab.click("Guide")
  expect tab.is_visible("The cautious pace") and tab.is_visible("The cautious date")
}

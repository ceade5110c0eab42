// Whole jobs on the page, each from a log to the answers that it then gives.
import test_tabs { BrowserTab, css, wait }
import ./pages {
  add_time_off, alerts, answers, book, correct_again, correct_count, desk_counts, expect_dates,
  figures, log_jiwoo, log_work, logbook_column, messages, open_behind, open_new_log, open_uneven,
  send_back, usual_and_cautious_paces, usual_paces,
}
import ./rules/fixtures { jiwoo }

with test_tabs

fn expect_shader(tab: BrowserTab, pace: Str, queue: Str) {
  tab.click("Tonight")
  expect figures(tab, :shading)[..2] == [pace, queue]
}

test "a double click on Delete takes just that row from the Logbook" {
  set_time_limit(120s)
  tab = open_uneven()
  tab.click("Logbook")
  tab.double_click("Delete shading on 13 panels of episode 4, Feb 26")
  expect logbook_column(tab, :panels)[..5] == ["8", "11", "6", "12", "65"]
  expect_shader(tab, "9.5", "93")
  expect_dates(tab, "Fri, May 28", "Fri, May 7")
}

test "a double click on Remove takes just that time off" {
  set_time_limit(120s)
  tab = open_uneven()
  for day in ["2027-03-08", "2027-03-09"] { add_time_off(tab, "Shading", day) }
  tab.double_click("Remove Shading: Tue, Mar 9")
  expect tab.texts(css("#time-off li")) == ["Shading: Mon, Mar 8"]
}

test "a double click on Remove takes just that booking" {
  set_time_limit(120s)
  tab = open_behind(bookings: [jiwoo(through: 4), jiwoo(from: 7)])
  tab.click("Plan ahead")
  tab.double_click("Remove Jiwoo’s shading from Mar 8")
  expect tab.count(css("#helpers li")) == 1
  expect tab.has_text(css("#helpers li"), "Mon, Mar 1 to Fri, Mar 5")
}

test "a double click on Skip this release makes a break of just that week" {
  set_time_limit(120s)
  tab = open_uneven()
  tab.click("Fri, Mar 12: episode 2 is ready")
  tab.double_click("Skip this release")
  expect tab.count(css("[data-status=on_break]")) == 1
  expect tab.attribute(css("#week-1"), "data-status") == "on_break"
}

test "a correction in a sorted Logbook goes to its own entry, and the rows are sorted again" {
  tab = open_uneven()
  tab.click("Logbook")
  tab.click(css("th button", text: "Panels"))
  expect logbook_column(tab, :panels)[..5] == ["6", "8", "11", "12", "13"]
  correct_count(tab, "shading on 6 panels of episode 4, Feb 23", "10")
  expect logbook_column(tab, :panels)[..5] == ["8", "10", "11", "12", "13"]
  tab.click("Tonight")
  expect usual_and_cautious_paces(tab) == ["10.6", "9.7 if slow"]
  expect_dates(tab, "Fri, Jul 9", "Fri, Jun 4")
}

test "correcting line art in the Logbook opens the form that edits its episode" {
  tab = open_uneven()
  tab.click("Logbook")
  tab.click("Correct line art for episode 6, 65 panels, Feb 14")
  expect tab.texts(css("dialog h2")) == ["Edit episode 6"]
  tab.type(css("dialog form > label input"), "80")
  tab.click("Save")
  tab.click("Tonight")
  expect figures(tab, :flats)[1] == "80"
  expect_dates(tab, "Fri, Jun 11", "Fri, May 7")
}

test "a past week that's marked as a break puts its episode back in hand" {
  tab = open_uneven()
  wait(24h * 7)
  expect answers(tab)[0] == "2 episodes"
  expect_dates(tab, "Fri, May 28", "Fri, Apr 23")
  tab.click("Fri, Mar 5: episode 1 came out")
  tab.click("This week was a break")
  expect answers(tab)[0] == "3 episodes"
  expect_dates(tab, "Fri, Jul 2", "Fri, May 14")
  expect tab.texts(css("#episode-1 small")) == ["Comes out Fri, Mar 12"]
}

test "a helper's raised count stays theirs, and leaves the colorist's panels alone" {
  tab = open_new_log(5)
  book(tab, :shading, "2027-03-01", "2027-03-05")
  tab.click("Tonight")
  log_jiwoo(tab, "5")
  log_work(tab, :flats, "15")
  log_work(tab, :shading, "4")
  correct_count(tab, "shading on 5 panels of episode 4 (Jiwoo), Mar 1", "17")
  expect alerts(tab) == ["Only 16 panels are ready for shading in episode 4."]
  correct_again(tab, "16")
  expect logbook_column(tab, :work)[..4] == ["Shading", "Shading", "Flats", "Line art"]
  expect logbook_column(tab, :panels)[..3] == ["4", "16", "15"]
  expect logbook_column(tab, :details)[..2] == ["", "Jiwoo, helper"]
  tab.click("Tonight")
  expect desk_counts(tab, 4) == "Of 65: 20 flats, 20 shading, 0 effects"
  expect usual_paces(tab) == ["14.0", "8.0"]
}

test "a lowered count is judged at its own place in its evening" {
  tab = open_new_log(0)
  log_work(tab, :flats, "5")
  log_work(tab, :shading, "5")
  log_work(tab, :flats, "15")
  correct_count(tab, "flats on 5 panels of episode 4, Mar 1", "4")
  expect alerts(tab) == [
    "An entry for Mar 1 relies on that: shading on 5 panels of episode 4. Change it first, in the logbook.",
  ]
}

test "on an earlier evening, a card's refusal gives the whole queue before what's left of it" {
  tab = open_uneven()
  log_work(tab, :shading, "12")
  for _ in 0..3 { tab.click("Day before") }
  log_work(tab, :shading, "81")
  expect alerts(tab)
    == ["Only 80 panels are ready for shading. If there were more, log the flats first."]
  log_work(tab, :shading, "80")
  expect alerts(tab) == [
    "Only 68 panels are left for shading that day, since later entries use the rest. Change those first, in the logbook.",
  ]

  log_work(tab, :shading, "68")
  expect messages(tab).first() == "Logged shading on 68 panels for Feb 26."
}

test "Oldest first takes the panels that were sent back that evening as redone" {
  tab = open_uneven()
  send_back(tab, 1, "5")
  tab.type("Effects finished", "16")
  expect tab.is_visible("5 on episode 1, then 11 on episode 4")
  tab.click("Log effects")
  expect answers(tab)[0] == "3 episodes"
}

test "a count for a picked episode leaves the panels that were sent back still to do" {
  tab = open_uneven()
  send_back(tab, 1, "5")
  tab.type("Episode for effects", "Ep. 4 (50 ready)")
  log_work(tab, :effects, "16")
  expect answers(tab)[0] == "0 episodes"
  expect desk_counts(tab, 1) == "Of 65: 65 flats, 65 shading, 60 effects"
}

// A stage with two people on it, from the cards through to the answers.
import test_tabs { BrowserTab, css, wait }
import ./pages {
  add_time_off, alerts, answers, book, correct_count, end_booking, figures, log_jiwoo, log_work,
  newest_row, open_behind, send_back, usual_paces,
}
import ./rules/fixtures { behind_journal, episode_with, jiwoo }
import ./rules/team { Booking }

with test_tabs

fn open_with_15_ready() -> BrowserTab {
  open_behind(
    journal: behind_journal(fourth: episode_with(65, flats: 35, shading: 20, effects: 10))
  )
}

fn risk(tab: BrowserTab) -> Text { answers(tab)[1] }

test "a booking puts the risk off, and leaves the colorist's pace and the bottleneck as they were" {
  tab = open_behind(bookings: [])
  expect risk(tab) == "Fri, Jun 4"
  expect tab.texts(css("#episode-4 .progress")) == ["Expected Mar 8, 17 days to spare"]
  book(tab, :shading, "2027-03-01", "2027-03-19")
  expect risk(tab) == "Fri, Jul 9"
  expect tab.is_visible("Shading is the bottleneck, at 50 of the 65 panels that a week needs.")
  expect tab.texts(css("#trial-shading output")) == ["10.0 a day"]
  tab.click("Tonight")
  expect usual_paces(tab) == ["10.0", "6.0"]
  expect tab.texts(css("#episode-4 .progress")) == ["Expected Mar 4, 21 days to spare"]

  end_booking(tab, "2027-03-12")
  expect risk(tab) == "Fri, Jul 2"
  for _ in 0..2 { tab.click("Undo") }
  expect risk(tab) == "Fri, Jun 4"
}

test "a helper works through the colorist's leave, but not through the whole team's" {
  (who, helped) = each(("Shading", "Fri, May 7"), ("Everyone", "Fri, Mar 26"))
  tab = open_behind()
  add_time_off(tab, who, "2027-03-01", last: "2027-03-19")
  expect risk(tab) == helped
  tab.click("Remove Jiwoo’s shading from Mar 1")
  expect risk(tab) == "Fri, Mar 26"
}

test "a slider tries the colorist's pace, and the helper goes on at theirs" {
  // With the shader at 0, Jiwoo's 6 a day finish episode 4's shading, and not episode 5's.
  tab = open_behind()
  tab.click("Plan ahead")
  tab.type("Pace for shading", "0")
  expect risk(tab) == "Fri, Apr 2"
}

test "a helper's count has its own pace and Logbook row, and is corrected like any other" {
  tab = open_behind()
  expect tab.texts(css("#helper-shading :is(h4, p)")) == ["Jiwoo Helper", "Not logged yet."]
  log_work(tab, :shading, "10")
  expect risk(tab) == "Fri, Jul 9"
  log_jiwoo(tab, "11")
  expect figures(tab, :shading) == ["10.0", "24", "0%", "7.0"]
  expect tab.texts(css("#tally-shading [role=status]")) == ["10 panels done.", "11 panels done."]

  tab.click("Logbook")
  expect newest_row(tab) == ["Mar 1, 2027", "Shading", "4", "11", "Jiwoo, helper"]
  correct_count(tab, "shading on 11 panels of episode 4 (Jiwoo), Mar 1", "1")
  tab.reload()
  expect figures(tab, :shading) == ["10.0", "34", "0%", "5.0"] and risk(tab) == "Fri, Jul 2"

  tab.click("Logbook")
  tab.click("Delete shading on 1 panel of episode 4 (Jiwoo), Mar 1")
  tab.click("Tonight")
  expect figures(tab, :shading) == ["10.0", "35", "0%", "6.0"]
}

test "nobody's pace falls because the other took the work, whoever logs first" {
  tab = open_with_15_ready()
  log_work(tab, :shading, "7")
  expect usual_paces(tab) == ["9.4", "6.0"]
  log_jiwoo(tab, "6")
  expect usual_paces(tab) == ["10.0", "6.0"]

  for _ in 0..2 { tab.click("Undo") }
  log_jiwoo(tab, "6")
  log_work(tab, :shading, "7")
  expect usual_paces(tab) == ["10.0", "6.0"]
}

test "a slow day still counts if a day's work was left, and the two can't log more than the queue" {
  tab = open_with_15_ready()
  log_work(tab, :shading, "7")
  log_jiwoo(tab, "9")
  expect alerts(tab)
    == ["Only 8 panels are ready for shading. If there were more, log the flats first."]
  log_jiwoo(tab, "5")
  expect usual_paces(tab) == ["9.4", "5.8"]

  for _ in 0..2 { tab.click("Undo") }
  log_work(tab, :shading, "10")
  log_jiwoo(tab, "4")
  expect usual_paces(tab) == ["10.0", "6.0"]
}

test "each person is held up by themselves" {
  tab = open_behind()
  log_work(tab, :shading, "5")
  log_jiwoo(tab, "1")
  tab.click("Jiwoo’s shading held up, waiting for something else")
  expect usual_paces(tab) == ["9.0", "6.0"]
  expect tab.is_checked("Jiwoo’s shading held up, waiting for something else")
  expect not tab.is_checked("Shading held up, waiting for something else")
  tab.click("Logbook")
  expect newest_row(tab)[4] == "Jiwoo, helper. Held up"

  tab.click("Tonight")
  tab.click("Shading held up, waiting for something else")
  tab.click("Jiwoo’s shading held up, waiting for something else")
  expect usual_paces(tab) == ["10.0", "5.0"]
}

test "the share that's sent back is measured against both people's panels" {
  tab = open_behind(journal: behind_journal(fourth: episode_with(400, flats: 400)))
  log_work(tab, :shading, "150")
  log_jiwoo(tab, "150")
  send_back(tab, 4, "30")
  expect figures(tab, :shading) == ["38.0", "130", "10%", "34.8"]
}

test "only the evenings of a booking have a place for its helper, and a typed count stays theirs" {
  tab = open_behind(bookings: [
    jiwoo(through: 0),
    Booking { ..jiwoo(from: 1, through: 1), name: "Kim" },
  ])
  wait(24h * 2)
  expect tab.count(css(".helper")) == 0
  tab.click("Day before")
  tab.type("Kim’s shading finished", "9")
  tab.click("Day before")
  expect tab.value("Jiwoo’s shading finished") == "" and tab.count(css(".helper")) == 1
  tab.click("Day before")
  expect tab.is_visible("Evening of Sun, Feb 28") and tab.count(css(".helper")) == 0
}

test "once a helper has logged an evening, even a 0, the booking has to cover it" {
  tab = open_behind()
  wait(24h)
  log_jiwoo(tab, "0")
  saved = tab.stored(:unsent, "buffer-log")
  reason = "Jiwoo has an entry for Mar 2, which would be outside the booking. Delete it first, in the logbook."
  end_booking(tab, "2027-03-01")
  expect alerts(tab) == [reason]
  tab.click("Cancel")
  tab.click("Remove Jiwoo’s shading from Mar 1")
  expect tab.is_visible(reason) and tab.stored(:unsent, "buffer-log") == saved
  end_booking(tab, "2027-03-02")
  expect tab.has_text(css("#helpers li"), "Mon, Mar 1 to Tue, Mar 2")
}

test "a new name goes on the helper's rows, and a new guess judges their days afresh" {
  tab = open_behind()
  log_jiwoo(tab, "11")
  tab.click("Plan ahead")
  tab.click("Change Jiwoo’s shading from Mar 1")
  tab.type("Name", "Kim")
  tab.type("Guess, in panels a day", "16")
  tab.click("Save")
  tab.click("Logbook")
  expect newest_row(tab)[4] == "Kim, helper"
  tab.click("Tonight")
  expect usual_paces(tab) == ["10.0", "15.0"]
}

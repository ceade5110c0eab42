// Days with less than a day's work ready, from a new log with the default settings, in which
// everyone is guessed to do 14 panels a day.
import test_tabs { BrowserTab, css, open_tab }
import ./pages {
  answers, correct_count, edit_episode, figures, log_work, open_new_log, open_studio, send_back,
}
import ./rules/days { date_of }
import ./rules/fixtures { monday }
import ./rules/setup { Setup }

with test_tabs

// The shader's pace, what they say on their card, and how the fortnight names Monday.
fn shading(tab: BrowserTab) -> (Text, Text, Text) {
  (
    figures(tab, :shading)[0],
    tab.texts(css("#tally-shading .balloon"))[0],
    tab.name_of(css("#tally-shading .day:nth-child(14)")),
  )
}

test "a panel left over from a short queue lowers no pace, and puts no release at risk" {
  tab = open_new_log(3)
  log_work(tab, :flats, "14")
  log_work(tab, :shading, "2")
  for _ in 0..2 {
    expect shading(tab)
      == ("14.0", "2 done, and had to wait.", "Mon, Mar 1: 2 panels, waited for work")
    expect tab.attribute(css("#tally-shading .day:nth-child(14)"), "data-kind") == "waiting"
    expect answers(tab)[1] == "None in sight"
    tab.reload()
  }
}

test "a queue that's one short of the pace is a wait" {
  tab = open_new_log(13)
  log_work(tab, :shading, "4")
  expect shading(tab)
    == ("14.0", "4 done, and had to wait.", "Mon, Mar 1: 4 panels, waited for work")
}

test "a queue that's equal to the pace is a full day's work" {
  tab = open_new_log(14)
  log_work(tab, :shading, "4")
  expect shading(tab) == ("12.0", "4 panels done.", "Mon, Mar 1: 4 panels, a full day")
}

test "a logged 0 on a short queue is a wait, though no work has just come in" {
  tab = open_new_log(3)
  log_work(tab, :shading, "0")
  expect shading(tab)
    == ("14.0", "0 done, and had to wait.", "Mon, Mar 1: 0 panels, waited for work")
}

test "a logged 0 on an empty queue still says when work has come in" {
  tab = open_new_log(0)
  log_work(tab, :shading, "0")
  expect shading(tab).1 == "Waiting for flats…"
  log_work(tab, :flats, "14")
  expect shading(tab).1 == "Work has just come in."
}

test "someone who's held up on a short queue still says so" {
  tab = open_new_log(3)
  tab.click("Shading held up, waiting for something else")
  expect shading(tab) == ("14.0", "Held up…", "Mon, Mar 1: 0 panels, waited for work")
}

test "a logged 0 on a long queue is a full day" {
  tab = open_new_log(20)
  log_work(tab, :shading, "0")
  expect shading(tab) == ("11.2", "0 panels done.", "Mon, Mar 1: 0 panels, a full day")
}

test "a short queue with no entry is still to be logged" {
  expect shading(open_new_log(3)) == ("14.0", "Not logged yet.", "Mon, Mar 1: not logged")
}

test "a day that begins with a short queue can raise the pace" {
  tab = open_new_log(3)
  log_work(tab, :flats, "30")
  log_work(tab, :shading, "19")
  expect shading(tab)
    == ("15.0", "19 done, and had to wait.", "Mon, Mar 1: 19 panels, waited for work")
}

test "panels that are sent back can leave a queue short" {
  tab = open_new_log(20)
  send_back(tab, 4, "15")
  log_work(tab, :shading, "4")
  expect shading(tab)
    == ("14.0", "4 done, and had to wait.", "Mon, Mar 1: 4 panels, waited for work")
}

test "panels that come and go back in one day take nothing from the morning's queue" {
  tab = open_new_log(16)
  tab.click("Add line art")
  tab.click("Save")
  tab.type("Episode for flats", "Ep. 5 (65 ready)")
  log_work(tab, :flats, "14")
  send_back(tab, 5, "5")
  log_work(tab, :shading, "4")
  expect shading(tab) == ("12.0", "4 panels done.", "Mon, Mar 1: 4 panels, a full day")
}

test "correcting an earlier day judges the later ones afresh" {
  friday = monday - 3
  studio = Setup { title: "Test", first_release: date_of(friday + 7) }.start(3, friday)
  tab = open_studio(series: studio.series, journal: studio.journal)
  edit_episode(tab, 4, "With flats", "17")
  for _ in 0..3 { tab.click("Day before") }
  log_work(tab, :shading, "4")
  tab.click("Back to tonight")
  expect figures(tab, :shading)[..2] == ["12.0", "13"]
  log_work(tab, :shading, "7")
  expect shading(tab) == ("11.0", "7 panels done.", "Mon, Mar 1: 7 panels, a full day")

  correct_count(tab, "shading on 4 panels of episode 4, Feb 26", "9")
  tab.click("Tonight")
  expect shading(tab)
    == ("13.0", "7 done, and had to wait.", "Mon, Mar 1: 7 panels, waited for work")
}

test "the Guide gives the rule for a short queue, and its limit" {
  tab = open_tab("/")
  tab.click("Guide")
  expect tab.has_text(css("body"), "began with fewer panels in their queue than their pace")
  expect tab.has_text(css("body"), "a slow day on a short queue is taken for waiting")
}

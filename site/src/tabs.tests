// Whatever one tab does, it mustn't lose what another has saved.
import json
import test_tabs { BrowserTab, open_tab }
import ./pages {
  alerts, log_jiwoo, log_work, open_behind, open_studio, start_booking, start_correction,
  start_sending_back, start_time_off,
}
import ./rules/fixtures { complete, episode_with, jiwoo, journal_of, monday }
import ./rules/stage { Stage }
import ./rules/studio { Studio }

with test_tabs

// Every form that stays open while it's filled in, apart from those that replace the whole log.
type Form =
  | settings
  | add_episode
  | edit_episode
  | add_panels
  | send_back
  | recount
  | count
  | time_off
  | booking

// Returns the button that saves it.
fn fill_in(tab: BrowserTab, form: Form, number: Int) -> Text {
  match form {
    :settings => {
      tab.click("Settings")
      tab.type("Weeks of notice for a break", "{number}")
    }
    :add_episode => {
      tab.click("Add line art")
      tab.type("Panels", "{number}")
    }
    :edit_episode => {
      tab.click("Edit episode 42")
      tab.type("With flats", "{number}")
    }
    :add_panels => {
      tab.click("Add panels to episode 42")
      tab.type("How many?", "{number}")
      return "Add panels"
    }
    :send_back => {
      start_sending_back(tab, 41, "{number}")
      return "Send back"
    }
    :recount => start_correction(tab, "flats on 1 panel of episode 42, Mar 1", "{number}")
    :count => {
      tab.type("Flats finished", "{number}")
      return "Log flats"
    }
    :time_off => {
      start_time_off(tab, "Everyone", "2027-04-0{number}")
      return "Add time off"
    }
    :booking => {
      start_booking(tab, :shading, "2027-04-0{number}")
      tab.type("Helper’s last day", "2027-04-0{number}")
      return "Book"
    }
  }

  "Save"
}

fn saved(tab: BrowserTab) -> Studio {
  json.try_decode<Studio>(tab.stored(:unsent, "buffer-log") else "") else panic("a log is saved")
}

test "a form that was opened before another tab saved keeps all that it saved" {
  set_time_limit(120s)
  (left_open, other) = (each(Form.all), each(Form.all))
  first = open_studio(journal: journal_of([
    (-1, :line_art(0, complete(50))),
    (-1, :line_art(1, episode_with(50))),
    (0, :finished(1, :flats, 1)),
  ]))

  (second, before) = (open_tab("/"), saved(first))
  button = fill_in(first, left_open, 3)
  second.click(fill_in(second, other, 4))
  theirs = saved(second)
  expect theirs != before

  first.click(button)
  both = saved(second)
  expect both != theirs or left_open == other
  for entry in theirs.journal.entries {
    expect before.journal.entries.has(entry) or both.journal.entries.has(entry)
  }

  expect theirs.series.team.time_off.all(off => both.series.team.time_off.has(off))
  expect theirs.series.team.bookings.all(booking => both.series.team.bookings.has(booking))
  expect theirs.series.schedule == before.series.schedule
    or both.series.schedule == theirs.series.schedule
}

test "the colorist and the helper log in their own tabs, and draw on the one queue" {
  (first, second) = (open_behind(), open_tab("/"))
  first.type("Shading finished", "40")
  log_jiwoo(second, "6")
  first.click("Log shading")
  expect alerts(first)[0].starts_with("Only 39 panels are ready for shading.")
  log_work(first, :shading, "39")
  expect saved(second).journal.entries[5..].map(entry => entry.by) == [:helper, :colorist]
}

fn remove_jiwoo(tab: BrowserTab) {
  tab.click("Plan ahead")
  tab.click("Remove Jiwoo’s shading from Mar 1")
}

test "a tab that has failed to save can't part a helper's count from their booking" {
  (first, second) = (open_behind(), open_tab("/"))
  first.set_storage_full(true)
  log_work(first, :flats, "1")
  first.set_storage_full(false)

  // The first tab doesn't hear of the second's change, whichever of the two that is.
  is_kept = each(true, false)
  if is_kept {
    log_jiwoo(second, "6")
    remove_jiwoo(first)
  } else {
    remove_jiwoo(second)
    log_jiwoo(first, "6")
  }

  both = saved(second)
  expect both.journal.entries.any(entry => entry.by == :helper) == is_kept
  expect both.series.team.bookings.has(jiwoo()) == is_kept
}

type Step = log | undo | redo | log_unsaved

// The first tab only logs flats and the second only shading, so neither may change the other's.
fn take_step(tab: BrowserTab, is_first: Bool, step: Step) {
  (own, others) = if is_first { (Stage.flats, Stage.shading) } else { (Stage.shading, Stage.flats) }
  before = saved(tab).journal.board_on(monday).sum(episode => episode.finished(others))
  match step {
    :log => log_work(tab, own, "1")
    :undo => if tab.is_enabled("Undo") { tab.click("Undo") }
    :redo => if tab.is_enabled("Redo") { tab.click("Redo") }
    :log_unsaved => {
      tab.set_storage_full(true)
      log_work(tab, own, "1")
      tab.set_storage_full(false)
    }
  }

  expect saved(tab).journal.board_on(monday).sum(episode => episode.finished(others)) == before
}

test "no run of counts, Undo, Redo and failed saves changes what the other tab has saved" {
  set_time_limit(120s)
  (first, second) = (open_studio(), open_tab("/"))

  // The first tab begins with something to undo, and something to redo.
  for step in [Step.log, :log, :undo] { take_step(first, true, step) }
  take_step(first, true, each(Step.all))
  take_step(second, false, each(Step.all))
  take_step(first, true, each(Step.all))
}

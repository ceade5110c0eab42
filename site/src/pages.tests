// Helpers for the page tests. Their clock starts on the morning of Monday, March 1, 2027.
import json
import test_tabs { BrowserTab, css, open_tab }
import ./rules/board { Event }
import ./rules/episode { Panels }
import ./rules/fixtures {
  behind_journal, behind_series, episode_with, jiwoo, slipping_journal, slipping_series,
  uneven_journal, uneven_week, young_journal, young_series,
}
import ./rules/journal { Journal }
import ./rules/series { Series }
import ./rules/stage { Stage }
import ./rules/studio { Studio }
import ./rules/team { Booking }

pub fn open_studio(
  series: Series = slipping_series(),
  journal: Journal = slipping_journal(),
) -> BrowserTab {
  tab = open_tab("/")
  tab.store(:unsent, "buffer-log", json.encode(Studio { series, journal }))
  tab.reload()
  tab
}

// Opens the form for a new log, and gives it a title.
pub fn open_new_log_form() -> BrowserTab {
  tab = open_tab("/")
  tab.click("Start your own log")
  tab.type("Title", "Test")
  tab
}

// A new log with the default settings, in which episode 4 has that many panels ready for shading.
pub fn open_new_log(ready: Int) -> BrowserTab {
  tab = open_new_log_form()
  tab.click("Start")
  edit_episode(tab, 4, "With flats", "{ready}")
  tab
}

// The shader did 10 a day last week, and 2 on the Saturdays off before and after it.
pub fn open_saturdays() -> BrowserTab {
  counts = [(-9, 2), (-7, 10), (-6, 10), (-5, 10), (-4, 10), (-3, 10), (-2, 2)]
  shaded = counts.map(((offset, count)) => (offset, Event.finished(3, :shading, count)))
  journal = young_journal(-10, episode_with(200, flats: 200), shaded)
  open_studio(series: young_series(), journal: journal)
}

// The shader is too slow for the schedule, and Jiwoo is booked to help until March 19.
pub fn open_behind(
  bookings: List<Booking> = [jiwoo()],
  journal: Journal = behind_journal(),
) -> BrowserTab {
  open_studio(series: behind_series(bookings), journal: journal)
}

// The shader shows 10.2, the first release at risk is Jun 25, and the cautious date is May 7.
pub fn open_uneven(counts: List<(Int, Panels)> = uneven_week) -> BrowserTab {
  open_behind(bookings: [], journal: uneven_journal(counts: counts))
}

// Each `start_…` fills in a form, and leaves it unsaved. This one leaves out the last day.
pub fn start_booking(tab: BrowserTab, stage: Stage, first: Str) {
  tab.click("Plan ahead")
  tab.click("Book a helper")
  tab.type("Name", "Jiwoo")
  tab.type("Stage", stage.label)
  tab.type("Guess, in panels a day", "6")
  tab.type("Helper’s first day", first)
}

pub fn book(tab: BrowserTab, stage: Stage, first: Str, last: Str) {
  start_booking(tab, stage, first)
  tab.type("Helper’s last day", last)
  tab.click("Book")
}

// Changes the last day of Jiwoo's booking for shading from March 1.
pub fn end_booking(tab: BrowserTab, last: Str) {
  tab.click("Plan ahead")
  tab.click("Change Jiwoo’s shading from Mar 1")
  tab.type("Helper’s last day", last)
  tab.click("Save")
}

// The three answers at the top of the page.
pub fn answers(tab: BrowserTab) -> List<Text> { tab.texts(css(".answer")) }

pub fn expect_dates(tab: BrowserTab, usual: Str, cautious: Str) {
  expect answers(tab)[1] == usual
  expect tab.texts(css("#first-risk #if-slow")) == ["If we're slow: {cautious}"]
}

pub fn log_work(tab: BrowserTab, stage: Stage, typed: Str) {
  tab.type("{stage.label} finished", typed)
  tab.click("Log {stage.name}")
}

pub fn log_jiwoo(tab: BrowserTab, typed: Str) {
  tab.type("Jiwoo’s shading finished", typed)
  tab.click("Log Jiwoo’s shading")
}

pub fn add_panels(tab: BrowserTab, number: Int, typed: Str) {
  tab.click("Add panels to episode {number}")
  tab.type("How many?", typed)
  tab.click("Add panels")
}

pub fn edit_episode(tab: BrowserTab, number: Int, field: Str, typed: Str) {
  tab.click("Edit episode {number}")
  tab.type(field, typed)
  tab.click("Save")
}

pub fn start_sending_back(tab: BrowserTab, number: Int, typed: Str) {
  tab.click("Send back panels of episode {number}")
  tab.type("How many?", typed)
}

// The panels go back for the furthest stage that the episode has reached.
pub fn send_back(tab: BrowserTab, number: Int, typed: Str) {
  start_sending_back(tab, number, typed)
  tab.click("Send back")
}

// `entry` is as the Logbook's buttons name it, such as "flats on 5 panels of episode 4, Mar 1".
pub fn start_correction(tab: BrowserTab, entry: Str, typed: Str) {
  tab.click("Logbook")
  tab.click("Correct {entry}")
  tab.type("The right count", typed)
}

pub fn correct_count(tab: BrowserTab, entry: Str, typed: Str) {
  start_correction(tab, entry, typed)
  tab.click("Save")
}

// Tries another count in the form, which a refusal has left open.
pub fn correct_again(tab: BrowserTab, typed: Str) {
  tab.type("The right count", typed)
  tab.click("Save")
}

pub fn start_time_off(tab: BrowserTab, who: Str, first: Str, last: Str = "") {
  tab.click("Plan ahead")
  tab.type("Who", who)
  tab.type("First day", first)
  tab.type("Last day", last)
}

pub fn add_time_off(tab: BrowserTab, who: Str, first: Str, last: Str = "") {
  start_time_off(tab, who, first, last: last)
  tab.click("Add time off")
}

pub fn toggle_work_day(tab: BrowserTab, label: Str) {
  tab.click("Settings")
  tab.click(label)
  tab.click("Save")
}

// A card's pace, its queue and the share that's sent back, and then any helper's pace.
pub fn figures(tab: BrowserTab, stage: Stage) -> List<Text> {
  tab.texts(css("#tally-{stage.name} dd:not(.if-slow)"))
}

// The colorist's usual pace, and then any helper's.
pub fn usual_paces(tab: BrowserTab, stage: Stage = :shading) -> List<Text> {
  tab.texts(css("#tally-{stage.name} .figures div:first-child dd:not(.if-slow)"))
}

// The same, with each person's cautious pace after their usual one.
pub fn usual_and_cautious_paces(tab: BrowserTab, stage: Stage = :shading) -> List<Text> {
  tab.texts(css("#tally-{stage.name} .figures div:first-child dd"))
}

// What the desk says of an episode, as in "Of 65: 20 flats, 8 shading, 5 effects".
pub fn desk_counts(tab: BrowserTab, number: Int) -> Text {
  found = tab.texts(css("#episode-{number} .counts"))
  expect found.size == 1
  found[0]
}

// The date, work, episode, panels and details of the Logbook's first row.
pub fn newest_row(tab: BrowserTab) -> List<Text> { tab.texts(css("tbody tr:first-child td"))[..5] }

pub type LogbookColumn = date | work | episode | panels | details

pub fn logbook_column(tab: BrowserTab, column: LogbookColumn) -> List<Text> {
  tab.texts(css("tbody td:nth-child({Int(column) + 1})"))
}

pub fn alerts(tab: BrowserTab) -> List<Text> { tab.texts(css("p[role=alert]")) }

// The messages that show for a few seconds, newest first.
pub fn messages(tab: BrowserTab) -> List<Text> {
  tab.texts(css(".toast")).map(text => text.replace(" ×", ""))
}

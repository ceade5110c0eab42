import test_tabs { BrowserTab, css, open_tab, wait }
import ../pages {
  add_panels, add_time_off, answers, end_booking, figures, log_jiwoo, log_work, open_behind,
  open_studio,
}
import ../rules/board { Event }
import ../rules/fixtures {
  behind_journal, complete, episode_with, friday_series, jiwoo, journal_of, monday, young_journal,
  young_series,
}
import ../rules/journal { Journal }
import ../rules/stage { Stage }

with test_tabs

fn missing(tab: BrowserTab) -> List<Text> { tab.texts(css("#behind li span")) }

test "a missed evening is pointed out, but not for someone who had nothing to do" {
  tab = open_studio()
  log_work(tab, :flats, "20")
  expect tab.count(css("#behind")) == 0
  wait(24h)
  expect missing(tab) == ["Shading: Mon, Mar 1"]
  tab.click("Day before")
  log_work(tab, :shading, "8")
  expect tab.count(css("#behind")) == 0
}

// The flatter forgot Thursday's 10, and logged Friday's 3.
fn open_forgotten() -> BrowserTab {
  journal = young_journal(-5, episode_with(13), [(-3, :finished(3, :flats, 3))])
  open_studio(series: young_series(), journal: journal)
}

test "a forgotten evening is pointed out after a later count, and its button opens it" {
  tab = open_forgotten()
  expect figures(tab, :flats)[0] == "8.6" and missing(tab) == ["Flats: Thu, Feb 25"]
  tab.click("Logbook")
  tab.click("Open Feb 25 for flats")
  expect tab.is_visible("Evening of Thu, Feb 25")
  log_work(tab, :flats, "10")
  expect figures(tab, :flats)[0] == "10.0" and missing(tab) == ["Shading: Fri, Feb 26"]
}

test "a 0, a hold-up or time off settles an evening, and the pace still goes by the log" {
  tab = open_forgotten()
  tab.click("Open Feb 25 for flats")
  tab.click("Flats held up, waiting for something else")
  expect tab.count(css("#behind")) == 0 and figures(tab, :flats)[0] == "8.6"

  tab.click("Undo")
  expect missing(tab) == ["Flats: Thu, Feb 25"]
  log_work(tab, :flats, "0")
  expect tab.count(css("#behind")) == 0 and figures(tab, :flats)[0] == "7.0"

  tab.click("Undo")
  add_time_off(tab, "Flats", "2027-02-25")
  tab.click("Tonight")
  expect tab.count(css("#behind")) == 0 and figures(tab, :flats)[0] == "8.6"
}

test "the notice gives each stage's oldest evening in the last 14 days, and counts the rest" {
  tab = open_forgotten()
  wait(24h * 10)
  expect missing(tab) == ["Flats: Thu, Feb 25 and 8 more", "Shading: Mon, Mar 1 and 7 more"]
  tab.click("Open Mar 1 for shading")
  expect tab.is_visible("Evening of Mon, Mar 1")
  wait(24h)
  expect missing(tab) == ["Flats: Mon, Mar 1 and 8 more", "Shading: Mon, Mar 1 and 8 more"]
}

test "a helper has their own line, which the colorist's count doesn't settle" {
  tab = open_behind()
  for _ in 0..2 {
    log_work(tab, :shading, "10")
    wait(24h)
  }

  expect missing(tab)
    == ["Flats", "Jiwoo’s shading", "Effects"].map(who => "{who}: Mon, Mar 1 and 1 more")
  tab.click("Open Mar 1 for Jiwoo’s shading")
  log_jiwoo(tab, "6")
  expect missing(tab)[1] == "Jiwoo’s shading: Tue, Mar 2"
}

test "nobody is asked about an evening when the other person took all the work" {
  tab = open_behind(
    journal: behind_journal(fourth: episode_with(65, flats: 35, shading: 20, effects: 10))
  )
  log_jiwoo(tab, "15")
  wait(24h)
  expect figures(tab, :shading) == ["10.0", "0", "0%", "7.8"]
  expect missing(tab) == ["Flats: Mon, Mar 1", "Effects: Mon, Mar 1"]
}

test "a booking's last work day is pointed out after it has ended, until it's settled" {
  tab = open_behind(bookings: [jiwoo(through: 1)])
  log_jiwoo(tab, "6")
  wait(24h * 20)
  expect missing(tab).has("Jiwoo’s shading: Tue, Mar 2")
  end_booking(tab, "2027-03-01")
  expect missing(tab).size == 3
}

fn overdue(tab: BrowserTab) -> List<Text> { tab.texts(css("#overdue b")) }

// Episodes 1 to 8 came complete on January 18, and nothing has come since.
fn open_without_line_art() -> BrowserTab {
  var series = young_series()
  series.schedule.first_release = monday - 38
  for stage in Stage.all { series.team.colorists.of(stage).guess = 14 }
  came = List.filled_by(8, index => (-42, Event.line_art(index, complete(65))))
  open_studio(series: series, journal: journal_of(came))
}

const five_weeks_late = "Line art for episode 9 was expected on Mon, Jan 25, 35 days ago."

test "overdue line art is pointed out until it comes, and the answers stay the same" {
  tab = open_without_line_art()
  expect overdue(tab) == [five_weeks_late]
  expect tab.has_text(css("#overdue"), "The forecast assumes that it comes tonight.")
  expect answers(tab) == ["2 episodes", "None in sight", "None needed"]
  tab.click("Add line art")
  tab.click("Save")
  expect overdue(tab).is_empty()
}

test "added panels put off the notice of overdue line art while the flatter has them, and don't move its day" {
  tab = open_without_line_art()
  add_panels(tab, 8, "4")
  expect overdue(tab).is_empty()
  log_work(tab, :flats, "4")
  expect overdue(tab) == [five_weeks_late]
}

test "line art isn't overdue on the day that it's expected, but is on the next" {
  tab = open_studio(series: young_series(), journal: young_journal(-7, complete(65), []))
  expect overdue(tab).is_empty()
  wait(24h)
  expect overdue(tab) == ["Line art for episode 5 was expected on Mon, Mar 1, 1 day ago."]
}

test "line art is pointed out exactly when it's late and flats has nothing left" {
  (days_apart, days_late, queue) = (each(1, 28), each(-1, 0, 3), each(0, 1))
  var series = friday_series()
  series.line_art_days = days_apart

  // Neither an older episode nor one that's dated after today sets the day.
  tab = open_studio(series: series, journal: journal_of([
    (-60, :line_art(0, episode_with(50, flats: 50 - queue))),
    (-days_late - days_apart, :line_art(1, episode_with(50, flats: 50))),
    (2, :line_art(2, episode_with(50))),
  ]))

  warning = "Line art for episode 43 was expected on Fri, Feb 26, 3 days ago."
  expect overdue(tab) == if days_late > 0 and queue == 0 { [warning] } else { [] }
}

test "a log with no line art has none that's overdue" {
  tab = open_studio(journal: each(Journal(), journal_of([(-30, :held_up(:flats))])))
  expect overdue(tab).is_empty()
}

test "a log that can't be read is offered for download, and isn't erased" {
  tab = open_tab("/")
  tab.store(:unsent, "buffer-log", "\{broken")
  tab.reload()
  tab.click("Download it")
  expect tab.downloads()[0].text() == "\{broken"
  tab.click("Plan this break")
  expect tab.stored(:unsent, "buffer-log.unread") == "\{broken"
}

test "an earlier version's log that can't be read is offered for download, and isn't erased" {
  tab = open_tab("/")
  tab.store(:local, "buffer-log", "\{broken")
  tab.reload()
  tab.click("Download it")
  expect tab.downloads()[0].text() == "\{broken"
  tab.click("Plan this break")
  expect tab.stored(:local, "buffer-log") == "\{broken" and not tab.is_visible("Download it")
}

test "a change that can't be saved is kept on the page, and can be downloaded" {
  tab = open_studio()
  tab.set_storage_full(true)
  log_work(tab, :shading, "13")
  log_work(tab, :shading, "2")
  expect figures(tab, :shading)[1] == "35"
  tab.click("Download the log")
  expect tab.downloads()[0].text().contains(`"shading",13`)
}

test "Undo works on changes that couldn't be saved, and saves the rest once there's room" {
  tab = open_studio()
  tab.set_storage_full(true)
  for count in ["13", "2", "1"] { log_work(tab, :shading, count) }
  tab.click("Undo")
  expect figures(tab, :shading)[1] == "35" and tab.is_visible("Download the log")
  tab.set_storage_full(false)
  tab.click("Undo")
  tab.reload()
  expect figures(tab, :shading)[1] == "37"
}

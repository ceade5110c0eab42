import test_tabs { BrowserTab, css, open_tab, wait }
import ./pages {
  add_panels, answers, figures, log_jiwoo, log_work, open_behind, open_studio, start_booking,
}
import ./rules/fixtures { episode_with, friday_series, jiwoo, monday, steady_entries, weekday_team }
import ./rules/journal { Entry, Journal }
import ./rules/series { Series }
import ./rules/stage { Stage }
import ./rules/team { Booking, Team, Weekday }

with test_tabs

test "a first visit shows the example" {
  tab = open_tab("/")
  expect tab.texts(css("h1")) == ["The Rooftop Post Office"]
  expect answers(tab)[0] == "3 episodes"
}

test "Log tonight leads back to the tally from any section or day" {
  tab = open_tab("/")
  tab.click("Day before")
  tab.click("Guide")
  expect tab.is_visible("Pace and waiting") and not tab.is_visible("Evening of Mon, Mar 1")
  tab.click("Log tonight")
  expect tab.is_visible("Evening of Mon, Mar 1")
}

test "every section fits a phone, where the chart has arrows" {
  set_time_limit(120s)
  tab = open_tab("/")
  tab.resize(360, 740)
  for section in ["Plan ahead", "Logbook", "Guide", "Tonight"] {
    tab.click(section)
    expect not tab.overflows_horizontally(css("html"))
  }

  tab.click("Week before")
  expect tab.has_text(css("#week-detail"), "Thu, May 20: episode 53 is on track.")
}

test "a helper with a long name fits a phone, on their card and in the forms" {
  set_time_limit(120s)
  tab = open_behind(bookings: [Booking { ..jiwoo(), name: "W".repeat(60) }])
  tab.resize(360, 740)
  wait(24h)
  for section in ["Tonight", "Plan ahead"] {
    tab.click(section)
    expect not tab.overflows_horizontally(css("html"))
  }

  start_booking(tab, :shading, "2027-03-02")
  expect not tab.overflows_horizontally(css("dialog"))
}

test "the Guide explains helpers" {
  tab = open_tab("/")
  tab.click("Guide")
  expect tab.is_visible("Helpers") and tab.is_visible("How long to book a helper")
}

test "a run of random clicks, typing and reloads doesn't break the page" {
  set_time_limit(180s)
  open_tab("/").run_random_steps(80)
}

const weeks_logged = 5 * 52

// Whatever else the entries and the team have, the last two episodes that were colored are in hand.
fn open_five_years(entries: List<Entry>, team: Team = weekday_team()) -> BrowserTab {
  var series = Series { ..friday_series(), team }
  series.schedule.first_release = monday - 7 * weeks_logged + 18
  journal = Journal.from_stand_in(entries) else panic("the entries are in order")
  tab = open_studio(series: series, journal: journal)
  expect tab.is_visible("Episodes 299–300 are complete, and cover you through Fri, Mar 12.")
  tab
}

test "a log of five years still works" {
  set_time_limit(120s)
  tab = open_five_years(steady_entries(weeks_logged))
  log_work(tab, :flats, "5")
  expect figures(tab, :flats) == ["9.0", "45", "0%"]
}

test "a log of five years works with panels added and work days changed in every week" {
  set_time_limit(120s)
  var team = weekday_team(), entries = List<Entry>()
  for logged in steady_entries(weeks_logged) {
    if logged.event is :line_art(index, _) {
      entries.push(Entry { ..logged, event: :line_art(index, episode_with(45)) })
      entries.push(Entry { ..logged, event: :panels_added(index, 5) })
      for stage in Stage.all {
        work_days = Set.of<Weekday>([1, 2, 3, 4, 5, 6 + index % 2])
        team.colorists.of(stage).change_work_days(work_days, logged.day)
      }
    } else {
      entries.push(logged)
    }
  }

  tab = open_five_years(entries, team: team)
  log_work(tab, :flats, "5")
  add_panels(tab, 301, "949")
  expect figures(tab, :flats) == ["9.0", "994", "0%"]
}

test "a log of five years works with a new helper on every stage in every fourth week" {
  set_time_limit(120s)
  var team = weekday_team()
  for week in 0..=weeks_logged by 4 {
    from = 7 * (week - weeks_logged)
    for stage in Stage.all {
      team.bookings.push(Booking { ..jiwoo(from: from, through: from + 6), stage })
    }
  }

  // The helper has each Friday to themselves, and does all of its 10 panels.
  entries = steady_entries(weeks_logged).map(logged => {
    if (logged.day - monday).floor_mod(28) == 4 { Entry { ..logged, by: :helper } } else { logged }
  })

  tab = open_five_years(entries, team: team)
  log_work(tab, :flats, "20")
  log_jiwoo(tab, "11")
  expect figures(tab, :shading) == ["10.0", "9", "0%", "7.0"]
  start_booking(tab, :shading, "2027-03-08")
  expect tab.texts(css("#need p")) == ["No release is at risk anyway."]
}

import test_tabs { css, open_tab, wait }
import ./pages {
  add_panels, answers, figures, log_jiwoo, log_work, open_behind, open_studio, start_booking,
}
import ./rules/fixtures { entry, episode_with, friday_series, jiwoo, monday }
import ./rules/journal { Entry, Journal }
import ./rules/stage { Stage }
import ./rules/team { Booking, Weekday }

with test_tabs

test "a first visit shows the example" {
  tab = open_tab("/")
  expect tab.texts(css("h1")) == ["The Rooftop Post Office"]
  expect answers(tab)[0] == "3 episodes"
}

test "Log tonight leads back to the tally from any section or day" {
  tab = open_tab("/")
  tab.click("Day before")
  tab.click("Guide")
  expect tab.is_visible("Pace and waiting") and not tab.is_visible("Evening of Mon, Mar 1")
  tab.click("Log tonight")
  expect tab.is_visible("Evening of Mon, Mar 1")
}

test "every section fits a phone, where the chart has arrows" {
  set_time_limit(120s)
  tab = open_tab("/")
  tab.resize(360, 740)
  for section in ["Plan ahead", "Logbook", "Guide", "Tonight"] {
    tab.click(section)
    expect not tab.overflows_horizontally(css("html"))
  }

  tab.click("Week before")
  expect tab.has_text(css("#week-detail"), "Thu, May 20: episode 53 is on track.")
}

test "so does a helper with a long name, on their card and in the forms" {
  set_time_limit(120s)
  tab = open_behind(bookings: [Booking { ..jiwoo(), name: "W".repeat(60) }])
  tab.resize(360, 740)
  wait(24h)
  for section in ["Tonight", "Plan ahead"] {
    tab.click(section)
    expect not tab.overflows_horizontally(css("html"))
  }

  start_booking(tab, :shading, "2027-03-02")
  expect not tab.overflows_horizontally(css("dialog"))
}

test "the Guide explains helpers" {
  tab = open_tab("/")
  tab.click("Guide")
  expect tab.is_visible("Helpers") and tab.is_visible("How long to book a helper")
}

test "a run of random clicks, typing and reloads doesn't break the page" {
  set_time_limit(180s)
  open_tab("/").run_random_steps(80)
}

// Every work day has a count for each stage, and every episode is colored in a week.
fn years_of_work(years: Int) -> Journal {
  weeks = years * 52
  var entries: List<Entry> = [entry(-7 * weeks - 1, :line_art(0, episode_with(50)))]
  for week in 0..weeks {
    start = 7 * (week - weeks)
    for offset in 0..5 {
      for stage in Stage.all {
        entries.push(entry(start + offset, :finished(week, stage, 10)))
      }
    }

    entries.push(entry(start + 6, :line_art(week + 1, episode_with(50))))
  }

  Journal.from_stand_in(entries) else panic("the entries are in order")
}

test "a log of five years still works" {
  set_time_limit(120s)
  var series = friday_series()
  series.schedule.first_release = monday - 7 * 260 + 18
  tab = open_studio(series: series, journal: years_of_work(5))
  expect tab.is_visible("Episodes 299–300 are complete, and cover you through Fri, Mar 12.")
  log_work(tab, :flats, "5")
  expect figures(tab, :flats) == ["9.0", "45", "0%"]
}

test "so does one with panels added and work days changed in every week" {
  set_time_limit(120s)
  var series = friday_series()
  series.schedule.first_release = monday - 7 * 260 + 18
  var entries = List<Entry>()
  for logged in years_of_work(5).entries {
    if logged.event is :line_art(index, _) {
      entries.push(Entry { ..logged, event: :line_art(index, episode_with(45)) })
      entries.push(Entry { ..logged, event: :panels_added(index, 5) })
      for stage in Stage.all {
        work_days = Set.of<Weekday>([1, 2, 3, 4, 5, 6 + index % 2])
        series.team.colorists.of(stage).change_work_days(work_days, logged.day)
      }
    } else {
      entries.push(logged)
    }
  }

  journal = Journal.from_stand_in(entries) else panic("the entries are in order")
  tab = open_studio(series: series, journal: journal)
  expect tab.is_visible("Episodes 299–300 are complete, and cover you through Fri, Mar 12.")
  log_work(tab, :flats, "5")
  add_panels(tab, 301, "949")
  expect figures(tab, :flats) == ["9.0", "994", "0%"]
}

test "so does one with a new helper on every stage in every fourth week" {
  set_time_limit(120s)
  var series = friday_series()
  series.schedule.first_release = monday - 7 * 260 + 18
  for week in 0..=260 by 4 {
    from = 7 * (week - 260)
    for stage in Stage.all {
      series.team.bookings.push(Booking { ..jiwoo(from: from, through: from + 6), stage })
    }
  }

  // The helper has each Friday to themselves, and does all of its 10 panels.
  entries = years_of_work(5).entries.map(logged => {
    if (logged.day - monday).floor_mod(28) == 4 { Entry { ..logged, by: :helper } } else { logged }
  })

  journal = Journal.from_stand_in(entries) else panic("the entries are in order")
  tab = open_studio(series: series, journal: journal)
  expect tab.is_visible("Episodes 299–300 are complete, and cover you through Fri, Mar 12.")
  log_work(tab, :flats, "20")
  log_jiwoo(tab, "11")
  expect figures(tab, :shading) == ["10.0", "9", "0%", "7.0"]
  start_booking(tab, :shading, "2027-03-08")
  expect tab.texts(css("#need p")) == ["No release is at risk anyway."]
}

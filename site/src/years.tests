// Wherever the page gives the days of a booking or of time off, a reader can tell their years.
import test_tabs { BrowserTab, css, open_blank_tab, wait }
import ./pages { alerts, book, open_studio }
import ./rules/days { Day, date_of }
import ./rules/fixtures { behind_series, jiwoo, monday }
import ./rules/team { Booking, TimeOff }

with test_tabs

// The days on either side of each end of 2027.
const edges: List<(Day, Text)> = [
  (monday - 60, "Thu, Dec 31"),
  (monday - 59, "Fri, Jan 1"),
  (monday + 305, "Fri, Dec 31"),
  (monday + 306, "Sat, Jan 1"),
]

// Opens a log with both a booking and time off on those days, and tries a second helper.
fn open_with(from: Day, through: Day) -> BrowserTab {
  var series = behind_series([Booking { ..jiwoo(), from, through }])
  series.team.time_off = [TimeOff { stage: none, from, through }]
  tab = open_studio(series: series)
  book(tab, :shading, "{date_of(from)}", "{date_of(from)}")
  tab
}

fn expect_everywhere(tab: BrowserTab, days: Str) {
  tab.click("Book")
  expect alerts(tab)
    == ["Jiwoo is booked for shading ({days}), and a stage has one helper at a time."]
  expect tab.texts(css("#helpers li div"))
    == ["Jiwoo, shading: {days} Mon, Tue, Wed, Thu, Fri · a guess of 6 a day"]
  expect tab.texts(css("#time-off li")) == ["Everyone: {days}"]
}

test "a booking and time off have their years unless all their dates are in this one" {
  first = each(0..edges.size)
  last = each(first..edges.size)
  shown: List<(Day, Text)> = if first == last {
    [edges[first]]
  } else {
    [edges[first], edges[last]]
  }

  is_this_year = shown.all(((day, _)) => date_of(day).year == 2027)
  dates = shown.map(((day, name)) => {
    if is_this_year { copy name } else { "{name}, {date_of(day).year}" }
  })

  expect_everywhere(open_with(edges[first].0, edges[last].0), dates.join(" to "))
}

test "the year that's left off dates moves on with the page's own date" {
  // This starts the browser's clock, and has no timers to make the wait slow.
  _ = open_blank_tab()
  wait(24h * 305)
  tab = open_with(monday + 306, monday + 307)
  expect_everywhere(tab, "Sat, Jan 1, 2028 to Sun, Jan 2, 2028")
  wait(24h)
  expect_everywhere(tab, "Sat, Jan 1 to Sun, Jan 2")
}

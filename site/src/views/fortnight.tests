import test_tabs { css }
import ../pages { open_studio }
import ../rules/fixtures { episode_with, journal_of }

test "each day is drawn by its kind, with bars and the pace on one scale" with test_tabs {
  tab = open_studio(journal: journal_of([
    (-7, :line_art(0, episode_with(50, flats: 25))),
    (-6, :finished(0, :shading, 20)),
    (-4, :finished(0, :shading, 5)),
    (-2, :finished(0, :flats, 9)),
    (-1, :finished(0, :shading, 2)),
  ]))

  expect List.filled_by(8, i => tab.name_of(css("#tally-shading .day:nth-child({i + 7})"))) == [
    "Mon, Feb 22: before the log began",
    "Tue, Feb 23: 20 panels, a full day",
    "Wed, Feb 24: not logged",
    "Thu, Feb 25: 5 panels, waited for work",
    "Fri, Feb 26: 0 panels, waited for work",
    "Sat, Feb 27: day off",
    "Sun, Feb 28: 2 panels, on a day off",
    "Mon, Mar 1: not logged",
  ]

  // Only Tuesday counts, and takes the pace from 8 to 10.4.
  expect tab.texts(css("#tally-shading .bar")) == ["20", "5", "2"]
  expect tab.attribute(css("#tally-shading .bar", text: "5"), "style") == "height: 25%;"
  expect tab.attribute(css("#tally-shading .pace"), "style") == "bottom: 52%;"
}

import test_tabs { css, wait }
import ../pages { answers, open_studio }
import ../rules/fixtures {
  complete, episode_with, friday_series, journal_of, monday, slipping_series,
}

with test_tabs

test "the page gives the cushion, the first release at risk and the latest break" {
  tab = open_studio()
  expect tab.count(css(".cat .cushion")) == 2
  expect tab.texts(css("#in-hand p"))
    == ["2 episodes", "Episodes 41–42 are complete, and cover you through Fri, Mar 12."]
  expect tab.texts(css("#first-risk p")) == [
    "Fri, Apr 30",
    "Episode 49, due Apr 29. Expected Apr 30, 1 day late.",
    "Shading is the bottleneck, at 40 of the 50 panels that a week needs.",
    "If we're slow: Fri, Apr 30",
  ]
  expect tab.texts(css("#latest-break p")) == [
    "Week of Apr 30",
    "A break of 1 week moves the first risk to Jun 4. Announce it by Fri, Apr 16.",
  ]
}

test "a team that keeps up needs no break" {
  var series = slipping_series()
  series.team.colorists.shading.guess = 10
  tab = open_studio(series: series)
  expect answers(tab) == ["2 episodes", "None in sight", "None needed"]
  expect tab.texts(css("#first-risk p"))[2..] == ["If we're slow: none in sight"]
}

test "a complete episode behind an unfinished one isn't counted" {
  journal = journal_of([
    (-1, :line_art(0, complete(50))),
    (-1, :line_art(1, episode_with(50, flats: 50, shading: 50, effects: 49))),
    (-1, :line_art(2, complete(50))),
  ])

  expect open_studio(journal: journal).texts(css("#in-hand p")) == [
    "1 episode",
    "Episode 41 is complete, and covers Fri, Mar 5.",
    "Not counted: 1 episode complete behind an unfinished one.",
  ]
}

test "a break can be planned on the last day for notice, but not on the day after" {
  var series = slipping_series()
  series.schedule.first_release = monday + 7
  series.schedule.notice_weeks = 1
  tab = open_studio(series: series, journal: journal_of([(-1, :line_art(0, episode_with(50)))]))
  expect answers(tab) == ["0 episodes", "Mon, Mar 8", "Week of Mar 8"]
  wait(24h)
  expect answers(tab) == ["0 episodes", "Mon, Mar 8", "Too late to plan"]
}

test "no break is offered when it couldn't be long enough" {
  var series = slipping_series()
  series.team.colorists.shading.guess = 1
  expect answers(open_studio(series: series, journal: journal_of([])))[2] == "No break will do"
}

test "a release that was missed is named, and strands the episodes behind it" {
  var series = slipping_series()
  series.schedule.first_release = monday
  journal = journal_of([
    (-1, :line_art(0, episode_with(50, flats: 50, shading: 50, effects: 49))),
    (-1, :line_art(1, complete(50))),
  ])

  tab = open_studio(series: series, journal: journal)
  expect tab.is_visible(
    "Episode 41, due Feb 28. By the log, it missed its release. Expected Mar 1, 1 day late."
  )
  expect tab.is_visible("Not counted: 1 episode complete behind an unfinished one.")
  tab.click("Take the break anyway")
  expect answers(tab)[0] == "0 episodes" and not tab.has_text(css("#first-risk"), "missed")
}

test "a break of two weeks is planned whole" {
  // 58 panels are complete on Mar 12, which is eight days after they're due.
  tab = open_studio(journal: journal_of([(-1, :line_art(0, episode_with(58)))]))
  expect tab.has_text(css("#latest-break"), "An emergency break of 2 weeks from Mar 5")
  tab.click("Take the break anyway")
  expect tab.texts(css("[data-status=on_break] .day")) == ["5", "12"]
}

test "after a release and a break, the answers still name the right episodes" {
  // Episode 41 came out last Friday, and this Friday is a break, so the dates are as they were.
  var series = slipping_series()
  series.schedule.first_release = monday - 3
  series.schedule.add_break(1, 2)
  tab = open_studio(series: series)
  expect tab.texts(css("#in-hand p"))
    == ["1 episode", "Episode 42 is complete, and covers Fri, Mar 12."]
  expect tab.texts(css("#first-risk p"))[..2]
    == ["Fri, Apr 30", "Episode 49, due Apr 29. Expected Apr 30, 1 day late."]
}

test "a team that needs no notice still can't plan a break on the release day" {
  var series = slipping_series()
  series.schedule.first_release = monday + 1
  series.schedule.notice_weeks = 0
  tab = open_studio(series: series, journal: journal_of([(-1, :line_art(0, episode_with(50)))]))
  expect answers(tab)[2] == "Week of Mar 2"
  expect tab.texts(css("#latest-break b")) == ["Mon, Mar 1"]
  wait(24h)
  expect answers(tab)[2] == "Too late to plan"
}

test "a break that's enough for good says so" {
  // Each episode is complete on the Tuesday after it was due.
  tab = open_studio(series: friday_series(), journal: journal_of([
    (-1, :line_art(0, episode_with(50))),
  ]))
  expect tab.texts(css("#latest-break p"))[1]
    == "Notice was due on Feb 19. An emergency break of 1 week from Mar 5 leaves no risk in sight."
}

test "a release just before a long hiatus is saved by starting that a week early" {
  var series = slipping_series()
  series.schedule.add_break(9, 17)
  tab = open_studio(series: series)
  expect answers(tab)[1..] == ["Fri, Apr 30", "Week of Apr 30"]
  expect tab.has_text(css("#latest-break"), "A break of 1 week leaves no risk in sight.")
  tab.click("Plan this break")
  expect answers(tab)[1] == "None in sight"
}

test "advice that joins a planned break says how long readers will wait in all" {
  // At 1 a day, 70 panels are complete on Jun 8, which is in time for Jun 11.
  var series = slipping_series()
  series.team.colorists.shading.guess = 1
  (from, resume, added) = each((0, 8, "6 weeks"), (2, 12, "4 weeks"))
  series.schedule.add_break(from, resume)
  tab = open_studio(series: series, journal: journal_of([(-1, :line_art(0, episode_with(70)))]))
  expect tab.has_text(css("#latest-break"), "break of {added}")
  expect tab.is_visible("With the weeks already off, that makes 14 weeks without a release.")
}

test "a break with a release between it and the advice isn't counted in the gap" {
  // Episode 42 comes out on Apr 16, and at 1 a day, 43 is complete on May 10.
  var series = slipping_series()
  series.team.colorists.shading.guess = 1
  series.schedule.add_break(1, 6)
  series.schedule.add_break(7, 8)
  tab = open_studio(series: series)
  expect tab.has_text(css("#latest-break"), "A break of 2 weeks")
  expect tab.is_visible("With the weeks already off, that makes 3 weeks without a release.")
}

import test_tabs { BrowserTab, css, wait }
import ../pages { answers, log_work, open_behind, open_new_log_form, open_studio, send_back }
import ../rules/fixtures { complete, jiwoo, journal_of, monday, sent_back, slipping_series }
import ../rules/stage { Stage }
import ../rules/team { Booking }

with test_tabs

fn pile(tab: BrowserTab, week: Int, kind: Str = ".block") -> List<Text> {
  tab.texts(css("#week-{week} {kind}"))
}

fn detail(tab: BrowserTab) -> Text { tab.texts(css("#week-detail"))[0] }

test "each week's pile has the episodes that will be complete by its deadline" {
  tab = open_studio()
  expect [0, 1, 2, 3].map(week => pile(tab, week))
    == [["41", "42"], ["42", "43"], ["43", "44"], ["44"]]
  expect pile(tab, 1, kind: ".complete") == ["42"]
  expect pile(tab, 7, kind: ".late").is_empty() and pile(tab, 8, kind: ".late") == ["49"]
  expect tab.texts(css(".week .day"))[..6] == ["5", "12", "19", "26", "2", "9"]
  expect tab.texts(css(".week .month")).filter(it => it != "")
    == ["Mar", "Apr", "May", "Jun", "Jul", "Aug"]
}

test "the week at risk is explained first, and any other when it's picked" {
  tab = open_studio()
  expect detail(tab)
    == "Fri, Apr 30: episode 49 is at risk. Expected Apr 30, 1 day late. 0 episodes in hand at the deadline, Apr 29."
  tab.click("Fri, Mar 19: episode 43 is on track")
  expect detail(tab)
    == "Fri, Mar 19: episode 43 is on track. Expected Mar 10, 8 days to spare. 2 episodes in hand at the deadline, Mar 18."
}

test "a skipped release moves the later ones, outlasts a reload, and can be canceled" {
  tab = open_studio()
  tab.click("Fri, Mar 12: episode 42 is ready")
  tab.click("Skip this release")
  tab.reload()
  expect answers(tab)[1] == "Fri, Jun 4"
  expect tab.is_visible("Episodes 41–42 are complete, and cover you through Fri, Mar 19.")
  expect pile(tab, 2) == ["42", "43", "44"]
  tab.click("Fri, Mar 12: on break")
  tab.click("Cancel this break")
  expect answers(tab)[1] == "Fri, Apr 30"
}

test "a break in the week after the advised one is too late" {
  tab = open_studio()
  tab.click("Fri, May 7: episode 50 is at risk")
  tab.click("Skip this release")
  expect answers(tab)[1] == "Fri, Apr 30"
}

test "the advised break does what it says, and a double click plans only one" {
  tab = open_studio()
  tab.double_click("Plan this break")
  expect answers(tab)[1] == "Fri, Jun 4"
  expect tab.count(css("[data-status=on_break]")) == 1
}

test "a high pile says how many more it has, and past weeks are kept" {
  var series = slipping_series()
  series.schedule.first_release = monday - 3
  tab = open_studio(
    series: series,
    journal: journal_of(List.filled_by(9, i => (-9, :line_art(i, complete(50))))),
  )
  expect pile(tab, 0).size == 6 and pile(tab, 0, kind: ".more") == ["+3"]
  expect tab.count(css(".week.past")) == 1 and tab.count(css("#week-1.next")) == 1
  expect answers(tab)[0] == "8 episodes"
}

test "canceling one break leaves the others" {
  var series = slipping_series()
  series.schedule.add_break(1, 4)
  tab = open_studio(series: series)
  tab.click("Fri, Mar 19: on break")
  tab.click("Cancel this break")
  expect tab.texts(css("[data-status=on_break] .day")) == ["12", "26"]
}

test "no episode is drawn as late in a break, even if its pile is empty" {
  var series = slipping_series()
  series.schedule.add_break(8, 9)
  tab = open_studio(series: series)
  expect tab.attribute(css("#week-8"), "data-status") == "on_break" and pile(tab, 8).is_empty()
}

test "a week after a break is explained by the episode that it now has" {
  var series = slipping_series()
  series.schedule.add_break(0, 1)
  tab = open_studio(series: series)
  tab.click("Fri, Mar 26: episode 43 is on track")
  expect detail(tab)
    == "Fri, Mar 26: episode 43 is on track. Expected Mar 10, 15 days to spare. 2 episodes in hand at the deadline, Mar 25."
}

test "a past week says whether its episode came out or was missed" {
  var series = slipping_series()
  series.schedule.first_release = monday - 17
  tab = open_studio(series: series)
  expect [1, 2].map(week => tab.name_of(css("#week-{week} input")))
    == ["Fri, Feb 19: episode 42 came out", "Fri, Feb 26: episode 43 was missed"]
}

fn helped_weeks(tab: BrowserTab, stage: Stage) -> List<Int> {
  List
    .filled_by(6, week => Int(week))
    .filter(week => tab.count(css("#week-{week} .helpers [data-stage={stage.name}]")) > 0)
}

test "a week is marked if a helper has a work day in the seven that end on its release day" {
  // Kim's booking ends on a Sunday, which is after that week's release and isn't a work day.
  kim = Booking { ..jiwoo(from: 18, through: 27), name: "Kim", stage: :flats }
  tab = open_behind(bookings: [jiwoo(), kim])
  expect Stage.all.map(stage => helped_weeks(tab, stage)) == [[2, 3], [0, 1, 2], []]
  expect tab.count(css(".helpers span")) == 5 and tab.count(css(".key .help")) == 1
  tab.click("Fri, Mar 19: episode 3 is ready, with Jiwoo on shading and Kim on flats")
  expect detail(tab)
    .starts_with("Fri, Mar 19: episode 3 is ready, with Jiwoo on shading and Kim on flats.")
}

// Episodes 1 and 2 are in hand, and are due a week before they come out on Mar 5 and Mar 12.
fn open_with_early_deadlines() -> BrowserTab {
  tab = open_new_log_form()
  tab.type("Comes out on", "2027-03-05")
  tab.type("Episodes in hand", "2")
  tab.type("Days it’s due before release", "7")
  tab.click("Start")
  tab
}

test "an episode that's finished after its deadline wasn't in hand then" {
  tab = open_with_early_deadlines()
  send_back(tab, 2, "5")
  wait(24h * 7)
  log_work(tab, :effects, "5")
  tab.click("Fri, Mar 12: episode 2 is ready")
  expect detail(tab)
    == "Fri, Mar 12: episode 2 is ready. 0 episodes in hand at the deadline, Mar 5."
  expect answers(tab)[0] == "1 episode"
  expect pile(tab, 1, kind: ".late") == ["2"] and pile(tab, 1, kind: ".complete").is_empty()
  wait(24h * 4)
  expect detail(tab)
    == "Fri, Mar 12: episode 2 came out. 0 episodes in hand at the deadline, Mar 5."
}

test "an episode that's sent back after its deadline was in hand then, and is drawn as late" {
  tab = open_with_early_deadlines()
  tab.click("Fri, Mar 5: episode 1 is ready")
  expect detail(tab)
    == "Fri, Mar 5: episode 1 is ready. 2 episodes in hand at the deadline, Feb 26."
  wait(24h * 7)
  send_back(tab, 2, "5")
  tab.click("Fri, Mar 12: episode 2 is at risk")
  expect detail(tab)
    == "Fri, Mar 12: episode 2 is at risk. Expected Mar 9, 4 days late. 1 episode in hand at the deadline, Mar 5."
  expect pile(tab, 1) == ["2"] and pile(tab, 1, kind: ".late") == ["2"]
  expect answers(tab)[0] == "0 episodes"
}

test "only the week's own episode is drawn as late, and it still is once its release is missed" {
  var series = slipping_series()
  series.schedule.lead_days = 7
  journal = journal_of([
    (-9, :line_art(0, complete(50))),
    (-9, :line_art(1, complete(50))),
    (0, sent_back(0, 1, :effects, :effects)),
  ])

  tab = open_studio(series: series, journal: journal)
  for status in ["at_risk", "missed"] {
    expect tab.attribute(css("#week-0"), "data-status") == status
    expect pile(tab, 0) == ["41", "42"] and pile(tab, 0, kind: ".late") == ["41"]
    wait(24h * 4)
  }
}

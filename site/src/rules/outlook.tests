import ./board { Event }
import ./fixtures {
  complete, entry, episode_with, jiwoo, journal_of, monday, sent_back, slipping_journal,
  slipping_series,
}
import ./reading { read_stages }
import ./schedule { LeadDays }
import ./stage { Stage }
import ./team { Booking, Role, TimeOff }

fn outlook_on(
  offset: Int,
  journal: Journal = slipping_journal(),
  series: Series = slipping_series(),
) -> Outlook {
  outlook(series, journal, read_stages(series, journal, monday + offset), monday + offset)
}

test "a slow shader uses up the cushion, and a week's break puts the risk off" {
  found = outlook_on(0)
  expect found.cushion == 2
  expect found.forecast.finishes[2..10]
    == [9, 17, 25, 35, 44, 52, 60, 70].map(n => Finish.on(monday + n))
  expect found.risk == Risk {
    week: 8,
    index: 8,
    finish: :on(monday + 60),
    rescue: Rescue { resume: 9, next_risk: 13 },
  }

  expect found.weeks[..9].map(week => week.cushion) == [2, 2, 2, 1, 1, 1, 1, 1, 0]
  expect found.weeks[..3].map(week => week.status) == [:ready, :ready, :on_track]
  expect found.weeks.size == 26
}

test "the cushion drops on release day" {
  expect [3, 4, 11].map(offset => outlook_on(offset).cushion) == [2, 1, 0]
}

test "one returned panel takes its episode out of the cushion, and those behind it" {
  var journal = slipping_journal()
  journal.add(entry(0, sent_back(0, 1, :effects, :effects)))
  expect outlook_on(0, journal: journal).cushion == 0
}

test "a release day that passes with the episode unfinished stays the first at risk" {
  found = outlook_on(60)
  expect found.risk?.week == 2
  expect found.weeks[0].status == :missed
}

test "past weeks show the cushion that there was at their deadline" {
  journal = journal_of([
    (-1, :line_art(0, complete(50))),
    (-1, :line_art(1, episode_with(50, flats: 50, shading: 50))),
    (4, :finished(1, :effects, 50)),
  ])

  past = outlook_on(11, journal: journal).weeks.filter(week => week.is_past)
  expect past.map(week => (week.status, week.cushion)) == [(:released, 1), (:released, 1)]
}

test "logging today's work doesn't count it twice" {
  var journal = slipping_journal()
  journal.add(entry(0, :finished(2, :shading, 8)))
  expect outlook_on(0, journal: journal).forecast == outlook_on(0).forecast
}

test "panels that are shaded today wait until tomorrow for their effects" {
  var series = slipping_series()
  series.schedule.first_release = monday + 1
  var journal = journal_of([(-1, :line_art(0, episode_with(8, flats: 8)))])
  expect outlook_on(0, journal: journal, series: series).risk?.finish == :on(monday + 1)
  journal.add(entry(0, :finished(0, :shading, 8)))
  expect outlook_on(0, journal: journal, series: series).risk?.finish == :on(monday + 1)
}

test "panels that come back today are redone from tomorrow, even with other work in the queue" {
  journal = journal_of([
    (-1, :line_art(0, complete(50))),
    (-1, :line_art(1, episode_with(10, flats: 10, shading: 10))),
    (0, sent_back(0, 1, :effects, :effects)),
  ])

  expect outlook_on(0, journal: journal).forecast.finishes[..2] == [:on(monday + 1), :on(monday)]
}

test "panels that leave a queue and are back in it by tonight wait until tomorrow too" {
  journal = journal_of([
    (-1, :line_art(0, episode_with(5, flats: 5, shading: 5))),
    (0, sent_back(0, 1, :shading, :shading)),
    (0, :finished(0, :shading, 1)),
  ])

  expect outlook_on(0, journal: journal).forecast.finish_of(0) == :on(monday + 1)
}

test "a 0 or a hold-up that's logged today ends that colorist's day too" {
  var journal = journal_of([(-1, :line_art(0, episode_with(10, flats: 10, shading: 10)))])
  expect outlook_on(0, journal: journal).forecast.finish_of(0) == :on(monday)
  journal.add(entry(0, each(Event.none_finished(:effects), Event.held_up(:effects))))
  expect outlook_on(0, journal: journal).forecast.finish_of(0) == :on(monday + 1)
}

// The colorist does 20 effects a day, and Jiwoo 6.
fn helped_with_effects() -> Series {
  var series = slipping_series()
  series.team.bookings.push(Booking { ..jiwoo(), stage: :effects })
  series
}

test "today, someone who hasn't logged has only what the other has left of the morning's queue" {
  // Ten are ready in the morning, and the episode's last two come during the day.
  var journal = journal_of([
    (-1, :line_art(0, episode_with(12, flats: 12, shading: 10))),
    (0, :finished(0, :shading, 2)),
  ])

  journal.add_work(monday, :effects, 6, none, by: each(Role.all))
  expect outlook_on(0, journal: journal, series: helped_with_effects()).forecast.finish_of(0)
    == :on(monday + 1)
}

test "a count on panels that came today leaves the other episodes' queues to the other person" {
  var journal = journal_of([
    (-1, :line_art(0, episode_with(10, flats: 10, shading: 10))),
    (0, :line_art(1, episode_with(50, flats: 50, shading: 50))),
  ])

  journal.add_work(monday, :effects, 6, 1, by: :helper)
  expect outlook_on(0, journal: journal, series: helped_with_effects()).forecast.finish_of(0)
    == :on(monday)
}

test "the share that's sent back comes off a helper's pace too" {
  // Losing 100 panels in 200 takes the two from 26 a day to 13, so those take eight work days.
  journal =
    journal_of([(-1, :line_art(0, complete(100))), (-1, sent_back(0, 100, :effects, :effects))])
  expect outlook_on(0, journal: journal, series: helped_with_effects()).forecast.finish_of(0)
    == :on(monday + 9)
}

test "an empty log has no cushion, and its first release is at risk" {
  found = outlook_on(0, journal: Journal())
  expect (found.cushion, found.risk?.week) == (0, some(0))
}

test "line art is expected a week after the last, or tonight if it's overdue" {
  // An episode takes seven work days of shading, between a day of flats and a day of effects.
  journal = journal_of([(-5, :line_art(0, complete(50)))])
  expect outlook_on(0, journal: journal).forecast.finish_of(1) == :on(monday + 15)
  expect outlook_on(7, journal: journal).forecast.finish_of(1) == :on(monday + 18)
}

test "added panels are colored from the next morning, and don't move the next line art" {
  // The new panel has a day at each stage, and is done before episode 42 needs that stage.
  journal = journal_of([(-5, :line_art(0, complete(50))), (0, :panels_added(0, 1))])
  expect outlook_on(0, journal: journal).forecast.finishes[..2]
    == [:on(monday + 3), :on(monday + 15)]
}

test "the forecast allows for the panels that get sent back" {
  // Losing 50 panels in 200 takes the shader from 8 a day to 6, so 50 panels take nine work days.
  journal =
    journal_of([(-1, :line_art(0, complete(50))), (-1, sent_back(0, 50, :shading, :effects))])
  expect outlook_on(0, journal: journal).forecast.finish_of(0) == :on(monday + 11)
}

test "a deadline from before the log began is judged by what the log began with" {
  var series = slipping_series()
  series.schedule.lead_days = 14
  expect outlook_on(4, series: series).weeks[0].cushion == 2
}

test "an entry that's dated after today is left out until its day" {
  // This happens when a device's clock is set back, or a backup comes from further east.
  var journal = slipping_journal()
  journal.add(entry(20, :line_art(4, complete(50))))
  expect outlook_on(0, journal: journal) == outlook_on(0)
}

test "the forecast runs far enough to find the longest break for its last week" {
  // 25 episodes are in hand, and the next is complete on the evening that it's due after 8 weeks.
  var series = slipping_series()
  series.team.time_off = [TimeOff { stage: :effects, from: monday, through: monday + 33 * 7 }]
  in_hand = List.filled_by(25, index => (-1, Event.line_art(index, complete(50))))
  journal =
    journal_of(in_hand + [(-1, Event.line_art(25, episode_with(50, flats: 50, shading: 50)))])
  expect outlook_on(0, journal: journal, series: series).risk == Risk {
    week: 25,
    index: 25,
    finish: :on(monday + 33 * 7 + 3),
    rescue: Rescue { resume: 33, next_risk: none },
  }
}

test "the forecast runs on through a hiatus that's planned after its last week" {
  var series = slipping_series()
  series.schedule.add_break(26, 36)
  series.team.time_off = [TimeOff { stage: :effects, from: monday, through: monday + 43 * 7 }]
  in_hand = List.filled_by(25, index => (-1, Event.line_art(index, complete(50))))
  journal =
    journal_of(in_hand + [(-1, Event.line_art(25, episode_with(50, flats: 50, shading: 50)))])
  expect outlook_on(0, journal: journal, series: series).risk?.rescue?.resume == 43
}

type Few = Int where 0 <= it <= 12

test "planning the advised break leaves just the risk that was promised, and a week later is too late" (
  shader_guess: Few,
  breaks: List<Few>,
  offset: Few,
) {
  var series = slipping_series()
  series.team.colorists.shading.guess = shader_guess + 1
  for week in breaks { series.schedule.add_break(week, week + 1) }
  risk = outlook_on(2 * offset, series: series).risk else return
  rescue = risk.rescue else return

  var advised = copy series, late = copy series
  advised.schedule.add_break(risk.week, rescue.resume)
  expect outlook_on(2 * offset, series: advised).risk?.week == rescue.next_risk
  late.schedule.add_break(risk.week + 1, rescue.resume + 1)
  expect outlook_on(2 * offset, series: late).risk?.week == risk.week
}

// With no stage, a step is the line art, which is due tonight.
test "logging what the forecast expects of today, in any order, moves no date" (
  guesses: ByStage<Few>,
  ready: ByStage<Few>,
  length: Few,
  steps: List<Stage?>,
) {
  var series = slipping_series()
  series.usual_panels = length + 1
  for stage in Stage.all {
    series.team.colorists.of(stage).guess = guesses.of(stage) + 1
  }

  flats = ready.effects + ready.shading
  opening = episode_with(flats + ready.flats + 1, flats: flats, shading: ready.effects)
  var journal = journal_of([(-7, :line_art(0, opening))])
  expected = outlook_on(0, journal: journal, series: series).forecast

  for step in Set.of(steps) {
    if step is some(stage) {
      journal.add_work(monday, stage, min(guesses.of(stage) + 1, opening.ready_for(stage)), none)
    } else {
      journal.add(entry(0, :line_art(1, episode_with(length + 1))))
    }

    found = outlook_on(0, journal: journal, series: series).forecast
    expect found.finishes.map(it => if it == :already { Finish.on(monday) } else { it })
      == expected.finishes
  }
}

test "logging what the forecast expects of today moves no date when helpers share queues that may run out" (
  guesses: ByStage<[Few; 2]>,
  ready: ByStage<Few>,
  steps: List<(Stage, Role)>,
) {
  var series = slipping_series()
  series.usual_panels = 12
  for stage in Stage.all {
    series.team.colorists.of(stage).guess = guesses.of(stage)[0] + 1
    series.team.bookings.push(Booking { ..jiwoo(), stage, guess: guesses.of(stage)[1] + 1 })
  }

  flats = ready.effects + ready.shading
  opening = episode_with(flats + ready.flats + 1, flats: flats, shading: ready.effects)
  var journal = journal_of([(-7, :line_art(0, opening))])
  expected = outlook_on(0, journal: journal, series: series).forecast

  var left = by_stage(stage => Int(opening.ready_for(stage)))
  for (stage, by) in Set.of(steps) {
    count = min(guesses.of(stage)[Int(by)] + 1, left.of(stage))
    journal.add_work(monday, stage, count, none, by: by)
    left.of(stage) -= count
    expect outlook_on(0, journal: journal, series: series).forecast == expected
  }
}

type Backlog = Int where 0 <= it <= 60

test "an episode on the board is called late only if a forecast of five years agrees" (
  backlog: Backlog,
  shader_guess: Few,
  breaks: List<Backlog>,
) {
  var series = slipping_series()
  series.team.colorists.shading.guess = shader_guess + 1
  for week in breaks { series.schedule.add_break(week, week + 1) }
  journal = journal_of(List.filled_by(backlog, index => (-1, :line_art(index, episode_with(30)))))
  start = starting_point(series, journal, read_stages(series, journal, monday), monday)
  longer = forecast.project(series, start, monday + 5 * 365)
  shown = outlook_on(0, journal: journal, series: series).forecast
  for index in 0..backlog {
    due = series.schedule.deadline(series.schedule.week_of(index))
    expect shown.finish_of(index).is_by(due) == longer.finish_of(index).is_by(due)
  }
}

test "a week's pile is the same on every day after its deadline, whatever is logged on them" (
  lead_days: LeadDays,
  evenings: [(Few, Bool); 12],
) {
  var series = slipping_series()
  series.schedule.lead_days = lead_days
  var journal = journal_of(List.filled_by(4, index => (-1, :line_art(index, complete(50)))))
  var settled = Map<Week, Size>()
  for offset, (episode, is_returned) in evenings {
    index = episode % 4
    event = if is_returned {
      sent_back(index, 1, :effects, :effects)
    } else {
      :finished(index, :effects, 1)
    }

    journal.add(entry(offset, event)) catch _ {}
    for shown in outlook_on(offset, journal: journal, series: series).weeks {
      if series.schedule.deadline(shown.week) >= monday + offset { break }
      expect shown.cushion == settled.get_or_insert(shown.week, shown.cushion)
    }
  }
}

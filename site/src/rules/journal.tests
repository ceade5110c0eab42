import ./fixtures { entry, episode_with, journal_of, monday, sent_back }
import ./stage { Stage }

fn two_days() -> Journal {
  journal_of([
    (0, :line_art(0, episode_with(60))),
    (1, :finished(0, :flats, 20)),
    (2, :finished(0, :shading, 15)),
  ])
}

test "the board is as it was on each evening" {
  expect two_days().board_on(monday - 1).is_empty()
  expect two_days().board_on(monday + 1) == [episode_with(60, flats: 20)]
  expect two_days().board_on(monday + 9) == [episode_with(60, flats: 20, shading: 15)]
}

test "shading can't be logged for a day before its flats" {
  var journal = two_days()
  expect journal.add(entry(0, :finished(0, :shading, 1))) fails :impossible(
    :too_few_ready(0, :shading, 0)
  )
  expect journal.add(entry(-1, :finished(0, :flats, 1))) fails :impossible(:no_line_art(0))
}

test "a late entry can't take panels that a later day has used" {
  var journal = two_days()
  expect journal.add(entry(1, sent_back(0, 6, :flats, :flats))) fails :relied_on(Entry {
    event: :finished(0, :shading, 15),
    ..,
  })

  journal.add(entry(1, sent_back(0, 5, :flats, :flats)))
  expect journal.board_on(monday + 2) == [episode_with(60, flats: 15, shading: 15)]
}

test "flats that have been shaded can't be removed, or corrected to fewer" {
  var journal = two_days()
  flats = entry(1, :finished(0, :flats, 20))
  expect journal.remove(1, flats) fails :relied_on(_)
  expect journal.correct(1, flats, :finished(0, :flats, 14)) fails :relied_on(_)
  journal.correct(1, flats, :finished(0, :flats, 15))
  expect journal.board_on(monday + 2) == [episode_with(60, flats: 15, shading: 15)]
  expect journal.remove(1, flats) fails :out_of_date
}

test "an episode can't arrive before the one ahead of it" {
  var journal = two_days()
  expect journal.add(entry(-1, :line_art(1, episode_with(60)))) fails :impossible(
    :line_art_out_of_order(1)
  )
}

test "panels can't be added before their episode came, or take the room that later ones have" {
  var journal = two_days()
  expect journal.add(entry(-1, :panels_added(0, 1))) fails :impossible(:no_line_art(0))
  journal.add(entry(2, :panels_added(0, 930)))
  expect journal.add(entry(1, :panels_added(0, 10))) fails :relied_on(_)
  journal.add(entry(1, :panels_added(0, 9)))
  expect [0, 1, 2].map(day => Int(journal.board_on(monday + day)[0].panels)) == [60, 69, 999]
  expect Journal.from_stand_in(journal.entries + [entry(2, :panels_added(0, 1))]) is none
}

test "a saved log that breaks a rule, or is out of order, isn't loaded" {
  entries = two_days().entries
  expect Journal.from_stand_in(entries) == two_days()
  expect Journal.from_stand_in([entries[0], entries[2]]) is none
  expect Journal.from_stand_in(entries + [entry(1, :held_up(:flats))]) is none
}

type Few = Int where 0 <= it <= 4
type Change = finish(Few, Stage, Few) | send_back(Few, Stage, Few) | remove(Few)

// What a stage has finished by an evening, added up straight from the entries.
fn total(entries: [Entry], stage: Stage, evening: Int) -> Int {
  entries.filter(it => it.day <= evening).sum(it => match it.event {
    :finished(_, done, count) if done == stage => count
    :sent_back(_, rework, _) if Int(rework.redo) <= Int(stage) <= Int(rework.reached) =>
      -rework.count
    else => 0
  })
}

test "whatever is added or removed, every evening's board is the sum of the log, and is in order" (
  changes: List<Change>,
) {
  var journal = journal_of([(0, :line_art(0, episode_with(12)))])
  for change in changes {
    match change {
      :finish(day, stage, count) => journal.add(entry(day, :finished(0, stage, count))) catch _ {}
      :send_back(day, reached, count) => journal.add(
        entry(day, sent_back(0, count, :flats, reached))
      ) catch _ {}
      :remove(i) => if copy journal.entries.get(i + 1) is some(seen) {
        journal.remove(i + 1, seen) catch _ {}
      }
    }

    for evening in monday..=monday + 4 {
      totals = Stage.all.map(stage => total(journal.entries, stage, evening))
      expect 12 >= totals[0] >= totals[1] >= totals[2] >= 0
      expect Stage.all.map(stage => Int(journal.board_on(evening)[0].finished(stage))) == totals
    }
  }
}

// Logs a count a panel at a time, each on the oldest of three episodes that will take it.
fn add_by_hand(edit journal: Journal, offset: Int, stage: Stage, count: Int) -> Bool {
  var left = count
  for index in 0..3 {
    while left > 0 {
      journal.add(entry(offset, :finished(index, stage, 1))) catch _ { break }
      left -= 1
    }
  }

  left == 0
}

test "on any evening, a count is taken if picking its episodes by hand would do, and has the same effect" (
  counts: List<(Few, Stage, Few)>,
  returned: (Few, Stage, Few),
) {
  var journal = journal_of([
    (0, :line_art(0, episode_with(6, flats: 4, shading: 2, effects: 1))),
    (0, :line_art(1, episode_with(6, flats: 4, shading: 2))),
    (2, :line_art(2, episode_with(20))),
  ])

  journal.add(entry(returned.0, sent_back(0, returned.2, :flats, returned.1))) catch _ {}
  for (offset, stage, count) in counts {
    var by_hand = copy journal
    if not add_by_hand(edit by_hand, offset, stage, count) {
      expect journal.add_work(monday + offset, stage, count, none) fails _
      continue
    }

    expect journal.add_work(monday + offset, stage, count, none) succeeds
    for evening in monday..=monday + 4 {
      expect journal.board_on(evening) == by_hand.board_on(evening)
    }
  }
}

import json
import ./episode { Panels }
import ./fixtures { entry, episode_with, journal_of, monday, sent_back }
import ./stage { Stage }
import ./team { Role }

test "a raised count grows in place if it can, and otherwise moves, or else gets a second row" {
  (count, placement) =
    each((6, Placement.in_place), (7, Placement.moved), (9, Placement.second_row))
  var journal = journal_of([
    (-1, :line_art(0, episode_with(60, flats: 6))),
    (0, :finished(0, :shading, 5)),
    (0, :finished(0, :flats, 2)),
    (0, sent_back(0, 3, :shading, :shading)),
  ])

  seen = entry(0, :finished(0, :shading, 5))
  expect journal.correct(1, seen, :finished(0, :shading, count)) == placement
  expect journal.board_on(monday) == [episode_with(60, flats: 8, shading: count - 3)]
}

type Few = Int where 0 <= it <= 4
type Bit = Int where 0 <= it <= 1
type Typed = count(Stage, Few, Role) | returned(Stage, Stage, Few) | added(Few)

// Each is for one of two evenings and one of two episodes, and is left out if it's refused.
fn typed_log(typed: [(Bit, Bit, Typed)]) -> Journal {
  var journal = journal_of([
    (-1, :line_art(0, episode_with(9, flats: 4, shading: 2, effects: 1))),
    (0, :line_art(1, episode_with(3, flats: 1))),
  ])

  for (offset, index, step) in typed {
    next = match step {
      :count(stage, count, by) => Entry { ..entry(offset, :finished(index, stage, count + 1)), by }
      :returned(redo, reached, count) if redo.step <= reached.step =>
        entry(offset, sent_back(index, count + 1, redo, reached))
      :returned(_, _, _) => continue
      :added(count) => entry(offset, :panels_added(index, count + 1))
    }

    journal.add(next) catch _ {}
  }

  journal
}

// The log with that many more panels for the same person, episode and evening, if the card takes
// them.
fn by_card(journal: Journal, seen: Entry, extra: Panels) -> Journal? {
  :finished(index, stage, _) = seen.event else return none
  var longer = copy journal
  longer.add_work(seen.day, stage, extra, index, by: seen.by) catch _ { return none }
  longer
}

fn refusal_of(journal: Journal, position: Size, event: Event) -> Refusal? {
  var changed = copy journal
  changed.correct(position, journal.entries[position], event) catch refusal { return refusal }
  none
}

test "raising any count does what its card would, and changes no other entry" (
  typed: List<(Bit, Bit, Typed)>,
) {
  journal = typed_log(typed)
  for position, seen in journal.entries {
    :finished(index, stage, was) = seen.event else continue
    var room = 0
    while by_card(journal, seen, room + 1) is not none { room += 1 }

    too_few = Obstacle.too_few_ready(index, stage, was + room)
    expect refusal_of(journal, position, :finished(index, stage, 999)) == :impossible(too_few)
    expect refusal_of(journal, position, :finished(index, stage, was + room + 1))
        is some(:impossible(obstacle) | :needed_later(obstacle, _))
      and obstacle == too_few

    for extra in 1..=room {
      corrected = Entry { ..seen, event: :finished(index, stage, was + extra) }
      logged = by_card(journal, seen, extra) else panic("there's room")
      var raised = copy journal
      placement = raised.correct(position, seen, corrected.event)
      for day in monday..=monday + 1 { expect raised.board_on(day) == logged.board_on(day) }

      // Only a return of that episode's panels on that evening can split the count in two.
      wanted = journal.entries[..position] + [corrected] + journal.entries[position + 1..]
      has_return =
        wanted.any(it => it.day == seen.day and it.event is :sent_back(its, _, _) and its == index)
      match placement {
        :in_place => expect raised.entries == wanted
        :moved =>
          expect raised.entries != wanted and in_any_order(raised.entries) == in_any_order(wanted)
        :second_row => expect has_return and raised == logged
      }
    }
  }
}

fn in_any_order(entries: [Entry]) -> List<Text> { entries.map(it => json.encode(it)).sorted() }

// Raises a count that's already in the log. An evening's log can't tell when panels came, so the
// count may use any that its card has ready, even those that were typed after it.
import ./board { Event, Obstacle }
import ./episode { Episode }
import ./journal { Entry, Journal, Refusal }
import ./lemmas/counts { count_fits, raise_needs_panels }
import ./lemmas/evenings { is_within_evening }
import ./totals { has_unused, is_playable, through, with_entry, with_event }

// Where a corrected count ends up. It gets the first of these that will do.
pub type Placement =
  | in_place
  // It's later in its evening, after the panels that it needs. Entries that rely on it move too.
  | moved
  // It stays as it was, and the extra panels get an entry of their own. That's for when no move
  // helps, as when they're its own panels that were sent back.
  | second_row

// `raised` is the count at `position` with more panels, and `extra` is a count of just those.
pub fn raise(edit journal: Journal, position: Size, raised: Event, extra: Event) -> Placement {
  proved require position < journal.entries.size
  proved require journal.entries[position].event.raised_to(raised) == extra

  spec before = old journal.entries
  spec was = before[position]
  spec wanted = with_event(before, position, raised)
  claim if fails { identical(journal, old journal) }
  claim (succeeds and result == :in_place) == is_playable(wanted)
  claim if succeeds {
    match result {
      :in_place => journal.entries == wanted
      :moved => is_permutation(journal.entries, wanted)
      :second_row => journal.entries == with_entry(before, Entry { ..was, event: extra })
    }
  }

  claim if extra is :finished(index, stage, count) {
    succeeds == has_unused(before, was.day, index, stage, count)
  }

  claim if fails refusal { gives_most(refusal, before, was) }

  seen = journal.entries[position]
  corrected = Entry { ..seen, event: raised }
  proof raise_needs_panels(journal.entries, position, corrected)
  proof is_within_evening(journal, position)
  entries = journal.entries[..position] + [corrected] + journal.entries[position + 1..]
  if journal.try_adopt(entries) { return :in_place }

  // The card decides whether the panels are there, even if the count then moves instead.
  longer = with_second_row(journal, seen, extra)
  if try_in_turn(edit journal, entries, seen.day) { return :moved }

  journal = longer
  :second_row
}

// Logs the extra panels as their card would. A refusal gives the most that the count could be.
fn with_second_row(journal: Journal, seen: Entry, extra: Event) -> Journal {
  proved require seen.event is :finished(index, stage, _)
    and extra is :finished(its, done, _)
    and (its, done) == (index, stage)
    and index < totals.episode_count(journal.entries[..through(journal.entries, seen.day).size])

  claim if extra is :finished(index, stage, count) {
    succeeds == has_unused(journal.entries, seen.day, index, stage, count)
      and (fails or result.entries == with_entry(journal.entries, Entry { ..seen, event: extra }))
  }

  claim if fails refusal { gives_most(refusal, journal.entries, seen) }

  :finished(index, stage, was) = seen.event else panic("only a count is raised")
  row = Entry { ..seen, event: extra }
  proof count_fits(journal.entries, journal.count_through(seen.day), row)
  var longer = copy journal
  longer.add(row) catch refusal {
    too_few = Obstacle.too_few_ready(index, stage, was + journal.unused_on(seen.day, stage)[index])
    if refusal is :relied_on(later) { fail Refusal.needed_later(too_few, later) }
    fail Refusal.impossible(too_few)
  }

  longer
}

// Whether a refusal gives a number that this count could be raised to, when one more is too many.
pub spec fn gives_most(refusal: Refusal, entries: [Entry], seen: Entry) -> Bool {
  seen.event is :finished(index, stage, was)
    and refusal is :impossible(obstacle) | :needed_later(obstacle, _)
    and obstacle is :too_few_ready(its, done, most)
    and (its, done) == (index, stage)
    and has_unused(entries, seen.day, index, stage, most - was)
    and not has_unused(entries, seen.day, index, stage, most - was + 1)
}

// Adopts the entries with that day's put in turn, or returns false if they still can't be played.
fn try_in_turn(edit journal: Journal, entries: [Entry], day: Int) -> Bool {
  proved require entries.size == journal.entries.size
    and every i, entry in entries { entry.day == journal.entries[i].day }
  claim if result { is_permutation(journal.entries, entries) }

  (from, to) = (journal.count_through(day - 1), journal.count_through(day))
  evening = in_turn(journal.board_on(day - 1), entries[from..to])
  journal.try_adopt(entries[..from] + evening + entries[to..])
}

// Puts off each entry until it can be played. Any that never can are left at the end.
fn in_turn(take episodes: List<Episode>, entries: [Entry]) -> List<Entry> {
  claim is_permutation(result, entries)

  var played = List<Entry>(), waiting: List<Entry> = copy entries
  while play_one(edit episodes, waiting) is some(position) { played.push(waiting.remove(position)) }

  played + waiting
}

// Plays the first of the entries that can be played, and returns its position.
fn play_one(edit episodes: List<Episode>, entries: [Entry]) -> Size? {
  for position, entry in entries {
    board.apply(edit episodes, entry.event) catch _ { continue }
    return position
  }

  none
}

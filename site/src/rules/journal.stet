// The log itself. Everything else about the team's work is worked out from it.
import json { Json }
import ./board { Event, Obstacle, Share }
import ./days { Day }
import ./episode { Episode, Panels }
import ./stage { Stage }
import ./team { Booking, Role }
import ./totals { after, finished_in, is_board_of, is_in_order, is_playable, through }

// A stage has one helper at a time, so the day and the stage say whose a helper's entry is.
pub data Entry { day: Day, event: Event, by: Role = :colorist }

pub Entry is Json { omits_defaults = true }

pub fn Entry.belongs_to(self, booking: Booking) -> Bool {
  claim result
    == (@by == :helper
      and @event.logged_stage() == booking.stage
      and booking.from <= @day <= booking.through)

  @by == :helper and @event.logged_stage() is some(stage) and booking.covers(stage, @day)
}

pub type Refusal =
  // The entry can't happen on its day.
  | impossible(obstacle: Obstacle)
  // A day's count is more than all the episodes together have ready.
  | beyond_queue(stage: Stage, available: Int)
  // An earlier day's count is more than the later entries have left of its queue.
  | used_later(stage: Stage, available: Int)
  // The change would leave another entry impossible.
  | relied_on(by: Entry)
  // A raised count would take panels that a later day's entry has used.
  | needed_later(obstacle: Obstacle, by: Entry)
  // The entry has changed since it was shown, as it may in another tab.
  | out_of_date
  // The helper isn't booked for that day, as when another tab has just changed the booking.
  | not_booked

// The entries are in the order that they happened. A change is kept only if all of them can then be
// played through, so that the rules hold for every day in the past as well as for today.
pub type Journal { pub readonly entries: List<Entry> = [] }
  claim is_in_order(@entries)
  claim is_playable(@entries)

// An entry at `position` can't be played.
data Stuck { position: Size, obstacle: Obstacle }

fn play(entries: [Entry]) -> List<Episode> {
  claim succeeds == is_playable(entries)
  claim if succeeds { is_board_of(result, entries) }

  var episodes = List<Episode>()
  for position, entry in entries {
    invariant is_playable(entries[..position]) and is_board_of(episodes, entries[..position])

    board.apply(edit episodes, entry.event) catch obstacle { fail Stuck { position, obstacle } }
  }

  episodes
}

pub fn Journal.new() -> Journal { Journal {} }

pub fn Journal.board_on(self, evening: Int) -> List<Episode> {
  claim is_board_of(result, through(@entries, evening))
  claim never panics

  play(@entries[..@count_through(evening)]) catch _ { panic("every change was played through") }
}

pub fn Journal.line_art_position(self, index: Size) -> Size? {
  @entries.find_where(entry => entry.event is :line_art(_, _) and entry.event.index() == index)
}

pub fn Journal.count_through(self, day: Int) -> Size {
  claim result <= @entries.size
  claim every i, entry in @entries { (i < result) == (entry.day <= day) }
  claim @entries[..result] == through(@entries, day) and @entries[result..] == after(@entries, day)

  count = @entries.find_where(entry => entry.day > day) else @entries.size
  proof totals.splits_at_evening(@entries, day, count)
  count
}

// Adds an entry at the end of its day.
pub fn Journal.add(edit self, entry: Entry) {
  spec wanted = through(old @entries, entry.day) + [entry] + after(old @entries, entry.day)
  claim succeeds == is_playable(wanted)
  claim if fails { identical(self, old self) } else { @entries == wanted }

  // The log up to the evening before is untouched, so `earlier_days_stand` applies.
  claim through(@entries, entry.day - 1) == through(old @entries, entry.day - 1)

  position = @count_through(entry.day)
  @adopt(@entries[..position] + [entry] + @entries[position..], new_at: position)
}

// How many of the panels that each episode had ready on an evening no later entry has used.
pub fn Journal.unused_on(self, evening: Int, stage: Stage) -> List<Panels> {
  spec from = through(@entries, evening).size
  claim result.size == totals.episode_count(@entries[..from])
  claim every index, count in result {
    totals.is_least_ready(count, @entries, from, @entries.size, index, stage)
  }

  claim never panics

  var episodes = @board_on(evening)
  var unused = board.ready_by_episode(episodes, stage)
  for position in @count_through(evening)..@entries.size {
    invariant is_board_of(episodes, @entries[..position])
    invariant unused.size == totals.episode_count(@entries[..from]) <= episodes.size
    invariant every index, count in unused {
      totals.is_least_ready(count, @entries, from, position, index, stage)
    }

    board.apply(edit episodes, @entries[position].event) catch _ {
      panic("a journal can be played through")
    }

    unused = List.filled_by(unused.size, i => min(unused[i], episodes[i].ready_for(stage)))
  }

  unused
}

spec fn entries_for(shares: [Share], day: Day, stage: Stage, by: Role) -> [Entry] {
  shares.map(share => Entry { day, event: :finished(share.index, stage, share.count), by })
}

// Logs someone's count on the episode at `only`, or else on the oldest ones that have work
// ready which no later entry has used.
pub fn Journal.add_work(
  edit self,
  day: Day,
  stage: Stage,
  count: Panels,
  only: Size?,
  by: Role = :colorist,
) {
  spec earlier = through(old @entries, day)
  spec later = after(old @entries, day)
  spec evening = (old self).board_on(day)
  spec added = if count == 0 {
    [Entry { day, event: :none_finished(stage), by }]
  } else if only is some(index) {
    [Entry { day, event: :finished(index, stage, count), by }]
  } else {
    entries_for(board.oldest_first((old self).unused_on(day, stage), count), day, stage, by)
  }

  claim if fails { identical(self, old self) } else { @entries == earlier + added + later }

  // All of a count is logged, or none of it.
  claim if succeeds { added.sum(entry => finished_in(entry.event, stage)) == count }

  // On the log's latest day, a count is taken exactly when that many panels are ready.
  claim if later.size == 0 and only is none { succeeds == (count <= board.queue(evening, stage)) }

  if count == 0 { return @add(Entry { day, event: :none_finished(stage), by }) }
  if only is some(index) {
    return @add(Entry { day, event: :finished(index, stage, count), by })
  }

  episodes = @board_on(day)
  available = board.queue(episodes, stage)
  if count > available { fail Refusal.beyond_queue(stage, available) }

  unused = @unused_on(day, stage)
  unused_count = unused.sum(panels => panels)
  prove later.size > 0 or unused == board.ready_by_episode(episodes, stage)
  prove later.size > 0 or unused_count == available
  if count > unused_count { fail Refusal.used_later(stage, unused_count) }

  var longer = copy self
  shares = board.oldest_first(unused, count)
  for i, share in shares {
    invariant through(longer.entries, day) == earlier + entries_for(shares[..i], day, stage, by)
    invariant after(longer.entries, day) == later
    invariant longer.entries == earlier + entries_for(shares[..i], day, stage, by) + later

    // No share takes any of the panels that the others need.
    invariant if later.size == 0 {
      totals.episode_count(longer.entries) == episodes.size and every j in i..shares.size {
        shares[j].count <= totals.stopped_at(longer.entries, shares[j].index, stage.step - 1)
      }
    }

    spec before = longer.entries
    entry = Entry { day, event: :finished(share.index, stage, share.count), by }
    prove later.size > 0 or is_playable(before + [entry])
    longer.add(entry)
    prove later.size > 0 or longer.entries == before + [entry]
    proof totals.other_episodes_stay(before, entry)
  }

  self = longer
}

pub fn Journal.is_held_up(self, day: Day, stage: Stage, by: Role) -> Bool {
  @entries.has(Entry { day, event: :held_up(stage), by })
}

pub fn Journal.set_held_up(
  edit self,
  day: Day,
  stage: Stage,
  is_held_up: Bool,
  by: Role = :colorist,
) {
  spec mark = Entry { day, event: :held_up(stage), by }
  claim @entries.count(it => it == mark) == if is_held_up { 1 } else { 0 }
  claim @entries.filter(it => it != mark) == (old @entries).filter(it => it != mark)

  entry = Entry { day, event: :held_up(stage), by }
  proof totals.held_up_can_go(@entries, entry)
  @entries.retain(other => other != entry)
  proof totals.held_up_can_come(@entries, entry, @count_through(day))
  proof totals.insertion_is_filtered_out(@entries, entry, @count_through(day))
  if is_held_up { @entries.insert(@count_through(day), entry) }
}

// Puts another event in the place of the entry that was `seen` at `position`.
pub fn Journal.correct(edit self, position: Size, seen: Entry, event: Event) {
  claim if fails { identical(self, old self) }
  claim if (old @entries).get(position) == seen {
    wanted = (old @entries)[..position] + [Entry { ..seen, event }] + (old @entries)[position + 1..]
    if is_playable(wanted) {
      succeeds and @entries == wanted
    } else {
      // Only a raised count can move, or have its extra panels logged as its card would log them.
      fails
        or (seen.event.raised_to(event) is some(extra)
          and (is_permutation(@entries, wanted)
            or @entries == with_entry(old @entries, Entry { ..seen, event: extra })))
    }
  } else {
    fails :out_of_date
  }

  // A count can be raised by just what its card has ready, whatever order the evening was typed in.
  claim if (old @entries).get(position) == seen
      and seen.event is :finished(index, stage, was)
      and event is :finished(its, done, count)
      and (its, done) == (index, stage)
      and count > was {
    succeeds == has_unused(old @entries, seen.day, index, stage, count - was)
      and if fails refusal { refusal.gives_most(old @entries, seen) }
  }

  if @entries.get(position) != seen { fail Refusal.out_of_date }
  corrected = Entry { ..seen, event }
  proof totals.raise_needs_panels(@entries, position, corrected)
  wanted = @entries[..position] + [corrected] + @entries[position + 1..]
  proof is_within_evening(self, position)
  @adopt(wanted, new_at: position) catch refusal {
    extra = seen.event.raised_to(event) else fail refusal
    @raise(seen, extra, wanted)
  }
}

// Raises a count that can't grow where it is. An evening's log can't tell when panels came, so the
// count may wait for some that were typed after it. If even that won't do, as when the extra panels
// are its own that were sent back, they get an entry of their own.
fn Journal.raise(edit self, seen: Entry, extra: Event, wanted: [Entry]) {
  proved require wanted.size == @entries.size
    and every i, entry in wanted { entry.day == @entries[i].day }
  proved require seen.event is :finished(index, stage, _)
    and extra is :finished(its, done, _)
    and (its, done) == (index, stage)
    and index < totals.episode_count(@entries[..through(@entries, seen.day).size])

  claim if fails { identical(self, old self) }
  claim fails
    or is_permutation(@entries, wanted)
    or @entries == with_entry(old @entries, Entry { ..seen, event: extra })
  claim if extra is :finished(index, stage, count) {
    succeeds == has_unused(old @entries, seen.day, index, stage, count)
  }

  claim if fails refusal { refusal.gives_most(old @entries, seen) }

  :finished(index, stage, was) = seen.event else panic("only a count is raised")
  var longer = copy self
  proof totals.count_fits(@entries, @count_through(seen.day), Entry { ..seen, event: extra })
  longer.add(Entry { ..seen, event: extra }) catch refusal {
    too_few = Obstacle.too_few_ready(index, stage, was + @unused_on(seen.day, stage)[index])
    if refusal is :relied_on(later) { fail Refusal.needed_later(too_few, later) }
    fail Refusal.impossible(too_few)
  }

  (from, to) = (@count_through(seen.day - 1), @count_through(seen.day))
  evening = in_turn(@board_on(seen.day - 1), wanted[from..to])
  @adopt(wanted[..from] + evening + wanted[to..]) catch _ { self = longer }
}

// An entry comes before the end of its evening, and so does its episode's line art.
proof fn is_within_evening(journal: Journal, position: Size) {
  require position < journal.entries.size

  spec entry = journal.entries[position]
  spec end = through(journal.entries, entry.day).size
  claim position < end <= journal.entries.size
  claim if entry.event is :finished(index, _, _) {
    index < totals.episode_count(journal.entries[..end])
  }

  prove end == journal.count_through(entry.day)
}

spec fn with_entry(entries: [Entry], entry: Entry) -> [Entry] {
  through(entries, entry.day) + [entry] + after(entries, entry.day)
}

// Whether an episode had that many panels ready on an evening, which no later entry has used.
spec fn has_unused(entries: [Entry], evening: Int, index: Int, stage: Stage, count: Int) -> Bool {
  every at in through(entries, evening).size..=entries.size {
    count <= totals.stopped_at(entries[..at], index, stage.step - 1)
  }
}

// Whether it gives a number that this count could be raised to, and one more would be too many.
spec fn Refusal.gives_most(self, entries: [Entry], seen: Entry) -> Bool {
  seen.event is :finished(index, stage, was)
    and self is :impossible(obstacle) | :needed_later(obstacle, _)
    and obstacle is :too_few_ready(its, done, most)
    and (its, done) == (index, stage)
    and has_unused(entries, seen.day, index, stage, most - was)
    and not has_unused(entries, seen.day, index, stage, most - was + 1)
}

// Puts off each entry until it can be played. Any that never can are left at the end.
fn in_turn(take episodes: List<Episode>, entries: [Entry]) -> List<Entry> {
  claim is_permutation(result, entries)

  var played = List<Entry>(), waiting: List<Entry> = copy entries
  while play_one(edit episodes, waiting) is some(position) { played.push(waiting.remove(position)) }

  played + waiting
}

// Plays the first of the entries that can be played, and returns its position.
fn play_one(edit episodes: List<Episode>, entries: [Entry]) -> Size? {
  for position, entry in entries {
    board.apply(edit episodes, entry.event) catch _ { continue }
    return position
  }

  none
}

pub fn Journal.remove(edit self, position: Size, seen: Entry) {
  claim if fails { identical(self, old self) }
  claim if (old @entries).get(position) == seen {
    wanted = (old @entries)[..position] + (old @entries)[position + 1..]
    succeeds == is_playable(wanted) and (fails or @entries == wanted)
  } else {
    fails :out_of_date
  }

  if @entries.get(position) != seen { fail Refusal.out_of_date }
  @adopt(@entries[..position] + @entries[position + 1..])
}

fn Journal.adopt(edit self, take entries: List<Entry>, new_at: Size? = none) {
  proved require is_in_order(entries)
  claim succeeds == is_playable(entries)
  claim if fails { identical(self, old self) } else { @entries == entries }

  _ = play(entries) catch stuck {
    if new_at == stuck.position { fail Refusal.impossible(stuck.obstacle) }
    fail Refusal.relied_on(entries[stuck.position])
  }

  @entries = entries
}

// A saved log is played through as it's loaded, so one that breaks a rule isn't read.
pub Journal is StandIn {
  fn stand_in(self) -> List<Entry> { @entries }

  fn from_stand_in(take entries: List<Entry>) -> Journal? {
    claim (result is not none) == (is_in_order(entries) and is_playable(entries))
    claim if result is some(journal) { journal.entries == entries }

    for i in 1..entries.size {
      if entries[i - 1].day > entries[i].day { return none }
    }

    var journal = Journal()
    journal.adopt(entries) catch _ { return none }
    journal
  }
}

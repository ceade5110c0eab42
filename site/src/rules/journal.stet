// The log itself. Everything else about the team's work is worked out from it.
import json { Json }
import ./board { Event, Obstacle, Share }
import ./days { Day }
import ./episode { Episode, Panels }
import ./lemmas/counts { other_episodes_stay }
import ./lemmas/evenings { splits_at_evening }
import ./lemmas/hold_ups { held_up_can_come, held_up_can_go, insertion_is_filtered_out }
import ./raising { Placement, gives_most, raise }
import ./stage { Stage }
import ./team { Booking, Role }
import ./totals {
  after, finished_in, has_unused, is_board_of, is_in_order, is_playable, through, with_entry,
  with_event,
}

// A stage has one helper at a time, so the day and the stage say whose a helper's entry is.
pub data Entry { day: Day, event: Event, by: Role = :colorist }

pub Entry is Json { omits_defaults = true }

pub fn Entry.belongs_to(self, booking: Booking) -> Bool {
  claim result
    == (@by == :helper
      and @event.logged_stage() == booking.stage
      and booking.from <= @day <= booking.through)

  @by == :helper and @event.logged_stage() is some(stage) and booking.covers(stage, @day)
}

pub type Refusal =
  // The entry can't happen on its day.
  | impossible(obstacle: Obstacle)
  // A day's count is more than all the episodes together have ready.
  | beyond_queue(stage: Stage, available: Int)
  // An earlier day's count is more than the later entries have left of its queue.
  | used_later(stage: Stage, available: Int)
  // The change would leave another entry impossible.
  | relied_on(by: Entry)
  // A raised count would take panels that a later day's entry has used.
  | needed_later(obstacle: Obstacle, by: Entry)
  // The entry has changed since it was shown, as it may in another tab.
  | out_of_date
  // The helper isn't booked for that day, as when another tab has just changed the booking.
  | not_booked

// The entries are in the order that they happened. A change is kept only if all of them can then be
// played through, so that the rules hold for every day in the past as well as for today.
pub type Journal { pub readonly entries: List<Entry> = [] }
  claim is_in_order(@entries)
  claim is_playable(@entries)

// An entry at `position` can't be played.
data Stuck { position: Size, obstacle: Obstacle }

fn play(entries: [Entry]) -> List<Episode> {
  claim succeeds == is_playable(entries)
  claim if succeeds { is_board_of(result, entries) }

  var episodes = List<Episode>()
  for position, entry in entries {
    invariant is_playable(entries[..position]) and is_board_of(episodes, entries[..position])

    board.apply(edit episodes, entry.event) catch obstacle { fail Stuck { position, obstacle } }
  }

  episodes
}

pub fn Journal.new() -> Journal { Journal {} }

pub fn Journal.board_on(self, evening: Int) -> List<Episode> {
  claim is_board_of(result, through(@entries, evening))
  claim never panics

  play(@entries[..@count_through(evening)]) catch _ { panic("every change was played through") }
}

pub fn Journal.line_art_position(self, index: Size) -> Size? {
  @entries.find_where(entry => entry.event is :line_art(_, _) and entry.event.index() == index)
}

pub fn Journal.count_through(self, day: Int) -> Size {
  claim result <= @entries.size
  claim every i, entry in @entries { (i < result) == (entry.day <= day) }
  claim @entries[..result] == through(@entries, day) and @entries[result..] == after(@entries, day)

  count = @entries.find_where(entry => entry.day > day) else @entries.size
  proof splits_at_evening(@entries, day, count)
  count
}

// Adds an entry at the end of its day.
pub fn Journal.add(edit self, entry: Entry) {
  spec wanted = with_entry(old @entries, entry)
  claim succeeds == is_playable(wanted)
  claim if fails { identical(self, old self) } else { @entries == wanted }

  // The log up to the evening before is untouched, so `earlier_days_stand` applies.
  claim through(@entries, entry.day - 1) == through(old @entries, entry.day - 1)

  position = @count_through(entry.day)
  @adopt(@entries[..position] + [entry] + @entries[position..], new_at: position)
}

// How many of the panels that each episode had ready on an evening no later entry has used.
pub fn Journal.unused_on(self, evening: Int, stage: Stage) -> List<Panels> {
  spec from = through(@entries, evening).size
  claim result.size == totals.episode_count(@entries[..from])
  claim every index, count in result {
    totals.is_least_ready(count, @entries, from, @entries.size, index, stage)
  }

  claim never panics

  var episodes = @board_on(evening)
  var unused = board.ready_by_episode(episodes, stage)
  for position in @count_through(evening)..@entries.size {
    invariant is_board_of(episodes, @entries[..position])
    invariant unused.size == totals.episode_count(@entries[..from]) <= episodes.size
    invariant every index, count in unused {
      totals.is_least_ready(count, @entries, from, position, index, stage)
    }

    board.apply(edit episodes, @entries[position].event) catch _ {
      panic("a journal can be played through")
    }

    unused = List.filled_by(unused.size, i => min(unused[i], episodes[i].ready_for(stage)))
  }

  unused
}

spec fn entries_for(shares: [Share], day: Day, stage: Stage, by: Role) -> [Entry] {
  shares.map(share => Entry { day, event: :finished(share.index, stage, share.count), by })
}

// Logs someone's count on the episode at `only`, or else on the oldest ones that have work
// ready which no later entry has used.
pub fn Journal.add_work(
  edit self,
  day: Day,
  stage: Stage,
  count: Panels,
  only: Size?,
  by: Role = :colorist,
) {
  spec earlier = through(old @entries, day)
  spec later = after(old @entries, day)
  spec evening = (old self).board_on(day)
  spec added = if count == 0 {
    [Entry { day, event: :none_finished(stage), by }]
  } else if only is some(index) {
    [Entry { day, event: :finished(index, stage, count), by }]
  } else {
    entries_for(board.oldest_first((old self).unused_on(day, stage), count), day, stage, by)
  }

  claim if fails { identical(self, old self) } else { @entries == earlier + added + later }

  // All of a count is logged, or none of it.
  claim if succeeds { added.sum(entry => finished_in(entry.event, stage)) == count }

  // On the log's latest day, a count is taken exactly when that many panels are ready.
  claim if later.size == 0 and only is none { succeeds == (count <= board.queue(evening, stage)) }

  if count == 0 { return @add(Entry { day, event: :none_finished(stage), by }) }
  if only is some(index) {
    return @add(Entry { day, event: :finished(index, stage, count), by })
  }

  episodes = @board_on(day)
  available = board.queue(episodes, stage)
  if count > available { fail Refusal.beyond_queue(stage, available) }

  unused = @unused_on(day, stage)
  unused_count = unused.sum(panels => panels)
  prove later.size > 0 or unused == board.ready_by_episode(episodes, stage)
  prove later.size > 0 or unused_count == available
  if count > unused_count { fail Refusal.used_later(stage, unused_count) }

  var longer = copy self
  shares = board.oldest_first(unused, count)
  for i, share in shares {
    invariant through(longer.entries, day) == earlier + entries_for(shares[..i], day, stage, by)
    invariant after(longer.entries, day) == later
    invariant longer.entries == earlier + entries_for(shares[..i], day, stage, by) + later

    // No share takes any of the panels that the others need.
    invariant if later.size == 0 {
      totals.episode_count(longer.entries) == episodes.size and every j in i..shares.size {
        shares[j].count <= totals.stopped_at(longer.entries, shares[j].index, stage.step - 1)
      }
    }

    spec before = longer.entries
    entry = Entry { day, event: :finished(share.index, stage, share.count), by }
    prove later.size > 0 or is_playable(before + [entry])
    longer.add(entry)
    prove later.size > 0 or longer.entries == before + [entry]
    proof other_episodes_stay(before, entry)
  }

  self = longer
}

pub fn Journal.is_held_up(self, day: Day, stage: Stage, by: Role) -> Bool {
  @entries.has(Entry { day, event: :held_up(stage), by })
}

pub fn Journal.set_held_up(
  edit self,
  day: Day,
  stage: Stage,
  is_held_up: Bool,
  by: Role = :colorist,
) {
  spec mark = Entry { day, event: :held_up(stage), by }
  claim @entries.count(it => it == mark) == if is_held_up { 1 } else { 0 }
  claim @entries.filter(it => it != mark) == (old @entries).filter(it => it != mark)

  entry = Entry { day, event: :held_up(stage), by }
  proof held_up_can_go(@entries, entry)
  @entries.retain(other => other != entry)
  proof held_up_can_come(@entries, entry, @count_through(day))
  proof insertion_is_filtered_out(@entries, entry, @count_through(day))
  if is_held_up { @entries.insert(@count_through(day), entry) }
}

// Puts another event in the place of the entry that was `seen` at `position`.
pub fn Journal.correct(
  edit self,
  position: Size,
  seen: Entry,
  event: Event,
) -> ignorable Placement {
  claim if fails { identical(self, old self) }
  claim if (old @entries).get(position) == seen {
    wanted = with_event(old @entries, position, event)
    if is_playable(wanted) {
      succeeds and result == :in_place and @entries == wanted
    } else {
      // Only a raised count can move, or have its extra panels logged as its card would log them.
      fails
        or (seen.event.raised_to(event) is some(extra) and match result {
          :in_place => false
          :moved => is_permutation(@entries, wanted)
          :second_row => @entries == with_entry(old @entries, Entry { ..seen, event: extra })
        })
    }
  } else {
    fails :out_of_date
  }

  // A count can be raised by just what its card has ready, whatever order the evening was typed in.
  claim if (old @entries).get(position) == seen
      and seen.event is :finished(index, stage, was)
      and event is :finished(its, done, count)
      and (its, done) == (index, stage)
      and count > was {
    succeeds == has_unused(old @entries, seen.day, index, stage, count - was)
      and if fails refusal { gives_most(refusal, old @entries, seen) }
  }

  if @entries.get(position) != seen { fail Refusal.out_of_date }
  if seen.event.raised_to(event) is some(extra) { return raise(edit self, position, event, extra) }
  corrected = Entry { ..seen, event }
  @adopt(@entries[..position] + [corrected] + @entries[position + 1..], new_at: position)
  :in_place
}

pub fn Journal.remove(edit self, position: Size, seen: Entry) {
  claim if fails { identical(self, old self) }
  claim if (old @entries).get(position) == seen {
    wanted = (old @entries)[..position] + (old @entries)[position + 1..]
    succeeds == is_playable(wanted) and (fails or @entries == wanted)
  } else {
    fails :out_of_date
  }

  if @entries.get(position) != seen { fail Refusal.out_of_date }
  @adopt(@entries[..position] + @entries[position + 1..])
}

fn Journal.adopt(edit self, take entries: List<Entry>, new_at: Size? = none) {
  proved require is_in_order(entries)
  claim succeeds == is_playable(entries)
  claim if fails { identical(self, old self) } else { @entries == entries }

  _ = play(entries) catch stuck {
    if new_at == stuck.position { fail Refusal.impossible(stuck.obstacle) }
    fail Refusal.relied_on(entries[stuck.position])
  }

  @entries = entries
}

// Returns false, and changes nothing, if the entries can't all be played.
pub fn Journal.try_adopt(edit self, take entries: List<Entry>) -> Bool {
  proved require is_in_order(entries)
  claim result == is_playable(entries)
  claim if result { @entries == entries } else { identical(self, old self) }

  @adopt(entries) catch _ { return false }
  true
}

// A saved log is played through as it's loaded, so one that breaks a rule isn't read.
pub Journal is StandIn {
  fn stand_in(self) -> List<Entry> { @entries }

  fn from_stand_in(take entries: List<Entry>) -> Journal? {
    claim (result is not none) == (is_in_order(entries) and is_playable(entries))
    claim if result is some(journal) { journal.entries == entries }

    for i in 1..entries.size {
      if entries[i - 1].day > entries[i].day { return none }
    }

    var journal = Journal()
    journal.adopt(entries) catch _ { return none }
    journal
  }
}

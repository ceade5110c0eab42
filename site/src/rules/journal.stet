// The log itself. Everything else about the team's work is worked out from it.
import ./board { Event, Obstacle }
import ./days { Day }
import ./episode { Episode, Panels }
import ./stage { Stage }
import ./totals { is_board_of, is_in_order, is_playable }

pub data Entry { day: Day, event: Event }

pub type Refusal =
  // The entry can't happen on its day.
  | impossible(obstacle: Obstacle)
  // A day's count is more than all the episodes together have ready.
  | beyond_queue(stage: Stage, available: Int)
  // The change would leave another entry impossible.
  | relied_on(by: Entry)
  // The entry has changed since it was shown, as it may in another tab.
  | out_of_date

// The entries are in the order that they happened. A change is kept only if all of them can then be
// played through, so that the rules hold for every day in the past as well as for today.
pub type Journal { pub readonly entries: List<Entry> = [] }
  claim is_in_order(@entries)
  claim is_playable(@entries)

// An entry at `position` can't be played.
data Stuck { position: Size, obstacle: Obstacle }

fn play(entries: [Entry]) -> List<Episode> {
  claim succeeds == is_playable(entries)
  claim if succeeds { is_board_of(result, entries) }

  var episodes = List<Episode>()
  for position, entry in entries {
    invariant is_playable(entries[..position]) and is_board_of(episodes, entries[..position])

    board.apply(edit episodes, entry.event) catch obstacle { fail Stuck { position, obstacle } }
  }

  episodes
}

pub fn Journal.new() -> Journal { Journal {} }

pub fn Journal.board_on(self, evening: Int) -> List<Episode> {
  claim is_board_of(result, @entries.filter(entry => entry.day <= evening))
  claim never panics

  proof totals.through_is_start(@entries, evening, @count_through(evening))
  play(@entries[..@count_through(evening)]) catch _ { panic("every change was played through") }
}

pub fn Journal.line_art_position(self, index: Size) -> Size? {
  @entries.find_where(entry => entry.event is :line_art(_, _) and entry.event.index() == index)
}

fn Journal.count_through(self, day: Int) -> Size {
  claim result <= @entries.size
  claim every i, entry in @entries { (i < result) == (entry.day <= day) }

  @entries.find_where(entry => entry.day > day) else @entries.size
}

// Adds an entry at the end of its day.
pub fn Journal.add(edit self, entry: Entry) {
  claim if fails { identical(self, old self) }

  position = @count_through(entry.day)
  @adopt(@entries[..position] + [entry] + @entries[position..], new_at: position)
}

// Logs a colorist's count on the episode at `only`, or else on the oldest ones that have work
// ready.
pub fn Journal.add_work(edit self, day: Day, stage: Stage, count: Panels, only: Size?) {
  claim if fails { identical(self, old self) }

  if count == 0 { return @add(Entry { day, event: :none_finished(stage) }) }
  if only is some(index) {
    return @add(Entry { day, event: :finished(index, stage, count) })
  }

  episodes = @board_on(day)
  available = board.queue(episodes, stage)
  if count > available { fail Refusal.beyond_queue(stage, available) }

  var longer = copy self
  for share in board.oldest_first(episodes, stage, count) {
    longer.add(Entry { day, event: :finished(share.index, stage, share.count) })
  }

  self = longer
}

pub fn Journal.is_held_up(self, day: Day, stage: Stage) -> Bool {
  @entries.has(Entry { day, event: :held_up(stage) })
}

pub fn Journal.set_held_up(edit self, day: Day, stage: Stage, is_held_up: Bool) {
  entry = Entry { day, event: :held_up(stage) }
  proof totals.held_up_can_go(@entries, entry)
  @entries.retain(other => other != entry)
  proof totals.held_up_can_come(@entries, entry, @count_through(day))
  if is_held_up { @entries.insert(@count_through(day), entry) }
}

// Puts another event in the place of the entry that was `seen` at `position`.
pub fn Journal.correct(edit self, position: Size, seen: Entry, event: Event) {
  claim if fails { identical(self, old self) }

  if @entries.get(position) != seen { fail Refusal.out_of_date }
  corrected = Entry { day: seen.day, event }
  @adopt(@entries[..position] + [corrected] + @entries[position + 1..], new_at: position)
}

pub fn Journal.remove(edit self, position: Size, seen: Entry) {
  claim if fails { identical(self, old self) }

  if @entries.get(position) != seen { fail Refusal.out_of_date }
  @adopt(@entries[..position] + @entries[position + 1..])
}

fn Journal.adopt(edit self, take entries: List<Entry>, new_at: Size? = none) {
  proved require is_in_order(entries)
  claim succeeds == is_playable(entries)
  claim if fails { identical(self, old self) } else { @entries == entries }

  _ = play(entries) catch stuck {
    if new_at == stuck.position { fail Refusal.impossible(stuck.obstacle) }
    fail Refusal.relied_on(entries[stuck.position])
  }

  @entries = entries
}

// A saved log is played through as it's loaded, so one that breaks a rule isn't read.
pub Journal is StandIn {
  fn stand_in(self) -> List<Entry> { @entries }

  fn from_stand_in(take entries: List<Entry>) -> Journal? {
    claim (result is not none) == (is_in_order(entries) and is_playable(entries))
    claim if result is some(journal) { journal.entries == entries }

    for i in 1..entries.size {
      if entries[i - 1].day > entries[i].day { return none }
    }

    var journal = Journal()
    journal.adopt(entries) catch _ { return none }
    journal
  }
}

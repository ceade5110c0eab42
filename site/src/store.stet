// The studio that's saved in this browser, and every change to it, with Undo.
import storage
import extra/undo { History }
import ./calendar
import ./rules/board { Event }
import ./rules/days { Day }
import ./rules/episode { Panels }
import ./rules/example { example_studio }
import ./rules/journal { Entry }
import ./rules/raising { Placement }
import ./rules/schedule { Week }
import ./rules/setup { Setup }
import ./rules/studio { Studio }
import ./rules/team { Booking, DailyPanels, Person, TimeOff }

const storage_key = "buffer-log"

var history = History<Studio>.new(max_steps: 50)

// Earlier versions saved in `:local`. A log that's there is shown until its first change.
live earlier = storage.slot(storage_key, example_studio(calendar.today), shows_notice: false)

// Only `:unsent` keeps the latest saves if the browser is killed. Undo puts back a whole studio, so
// it would erase whatever another tab had logged since.
live slot = storage.slot(
  storage_key,
  @earlier.value,
  area: :unsent,
  shows_notice: false,
  on.outside_change: @history.clear(),
)

pub live is_unreadable = @slot.is_unreadable or (@slot.found is none and @earlier.is_unreadable)
pub live has_save_failed = @slot.has_failed

pub fn saved_text() -> Text {
  Storage.get(:unsent, storage_key) else Storage.get(:local, storage_key) else ""
}

pub live studio = @slot.value
pub live series = @studio.series
pub live journal = @studio.journal
pub live is_example = @studio.is_example

pub live can_undo = @history.can_undo()
pub live can_redo = @history.can_redo()

fn change<R: Owned, E>(make_change: pure fn(edit Studio) -> R fails E) -> R fails E {
  (before, outcome) = @slot.change(it => {
    unchanged = copy it
    (unchanged, make_change(edit it))
  })

  if before != @slot.value { @history.record(before) }
  outcome
}

// Each returns false if there was no step to take.
pub fn undo() -> ignorable Bool { take_step(it => @history.undo(edit it)) }

pub fn redo() -> ignorable Bool { take_step(it => @history.redo(edit it)) }

fn take_step(step: fn(edit Studio) -> Bool) -> Bool {
  @slot.read_again()
  var restored = copy @slot.value
  if not step(edit restored) { return false }

  // After a failed save, the slot hears nothing from other tabs. `set` would then write over their
  // work, and `change` doesn't.
  @slot.change(it => it = copy restored)
  true
}

pub fn replace(other: Studio) { change(it => it = copy other) }

pub fn apply_setup(setup: Setup, seen: Setup) {
  today = calendar.today
  change(it => setup.apply(edit it, seen, today))
}

pub fn add_entry(entry: Entry) { change(it => it.journal.add(entry)) }

pub fn correct_entry(position: Size, seen: Entry, event: Event) -> ignorable Placement {
  change(it => it.journal.correct(position, seen, event))
}

pub fn remove_entry(position: Size, seen: Entry) { change(it => it.journal.remove(position, seen)) }

pub fn add_work(day: Day, person: Person, count: Panels, only: Size?) {
  change(it => it.add_work(day, person, count, only))
}

pub fn set_held_up(day: Day, person: Person, is_held_up: Bool) {
  change(it => it.set_held_up(day, person, is_held_up))
}

pub fn add_break(from: Week, resume: Week) {
  change(it => it.series.schedule.add_break(from, resume))
}

pub fn cancel_break(week: Week) {
  change(it => { _ = it.series.schedule.breaks.swap_remove(week) })
}

pub fn add_time_off(off: TimeOff) {
  change(it => if not it.series.team.time_off.has(off) { it.series.team.time_off.push(off) })
}

pub fn remove_time_off(off: TimeOff) {
  change(it => it.series.team.time_off.retain(other => other != off))
}

pub fn book(booking: Booking) { change(it => it.book(booking)) }

pub fn rebook(seen: Booking, name: Str, guess: DailyPanels, through: Day) {
  change(it => it.rebook(seen, name, guess, through))
}

pub fn unbook(seen: Booking) { change(it => it.unbook(seen)) }

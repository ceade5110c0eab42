// Reads the journal as a row of days for one person, and tells a slow day from one that was spent
// waiting for work.
import ./board
import ./days
import ./episode { Episode, Panels, max_panels }
import ./journal { Entry, Journal }
import ./lemmas/evenings { adds_up_to_morning_queue, day_is_run }
import ./pace {
  PaceInTenths, PaceInThousandths, estimate, in_tenths, learn_from, learned, one_panel,
}
import ./stage { Stage }
import ./team { Person, Team }
import ./totals

pub type Kind =
  // There was a day's work ready and it lasted, so the count shows what the person can do.
  | full
  // There was less than a day's work ready, or it ran out, or the person was held up.
  | waiting
  // Some work was done on a day off.
  | extra
  | off
  // There was work to do, and the log says nothing.
  | unlogged

// What one day's entries add up to for one person. `by_other` is what the stage's other person
// finished, and `lost` is how many panels were sent back to have this stage done again.
pub data Tally {
  finished: Size = 0,
  by_other: Size = 0,
  lost: Size = 0,
  is_logged: Bool = false,
  is_held_up: Bool = false,
}

// `queue` is the morning's, less what the other person finished and any panels that were sent back
// out of it.
pub data Shift { day: Int, kind: Kind, queue: Int = 0, tally: Tally }

// What each episode has left of the morning's queue, after the returns that were `noted` that day.
// Panels that came during the day aren't counted, since an evening's log can't say how late.
fn less_returns(morning: [Panels], noted: [Entry], stage: Stage) -> List<Panels> {
  claim result.size == morning.size
  claim every index, count in result {
    count == max(morning[index] - totals.withdrawn_from(noted, stage, index), 0)
  }

  claim never panics

  var left: List<Panels> = copy morning
  for entry in noted {
    :sent_back(index, rework, _) = entry.event else continue
    if rework.reached.step + 1 == stage.step and index < left.size {
      left[index] = max(left[index] - rework.count, 0)
    }
  }

  left
}

// What each episode that was on the board that morning has left of its queue, after the day's
// returns and counts.
pub fn left_by_episode(journal: Journal, stage: Stage, day: Int) -> List<Panels> {
  morning = board.ready_by_episode(journal.board_on(day - 1), stage)
  noted = journal.entries.filter(entry => entry.day == day)
  var left = less_returns(morning, noted, stage)
  for entry in noted {
    :finished(index, done, count) = entry.event else continue
    if done == stage and index < left.size { left[index] = max(left[index] - count, 0) }
  }

  left
}

spec fn Tally.adds_up(self, noted: [Entry], person: Person) -> Bool {
  @finished == noted.sum(entry => totals.finished_by(entry, person))
    and @by_other == noted.sum(entry => totals.finished_beside(entry, person))
    and @lost == noted.sum(entry => totals.lost_in(entry.event, person.stage()))
    and @is_logged == noted.any(entry => totals.is_logged_by(entry, person))
    and @is_held_up == noted.any(entry => totals.is_hold_up_of(entry, person))
}

fn Tally.note(edit self, entry: Entry, person: Person) {
  (stage, is_own) = (person.stage(), entry.by == person.role())
  match entry.event {
    :finished(_, done, count) if done == stage and is_own => {
      @finished += count
      @is_logged = true
    }
    :finished(_, done, count) if done == stage => @by_other += count
    :none_finished(done) if done == stage and is_own => @is_logged = true
    :held_up(done) if done == stage and is_own => (@is_logged, @is_held_up) = (true, true)
    :sent_back(_, rework, _) => if rework.undoes(stage) { @lost += rework.count }
    else => {}
  }
}

fn Tally.of(noted: [Entry], person: Person) -> Tally {
  claim result.adds_up(noted, person)

  var tally = Tally {}
  for i, entry in noted {
    invariant tally.adds_up(noted[..i], person)

    tally.note(entry, person)
  }

  tally
}

// `pace` is what the days before have taught, as the card shows it.
fn Tally.kind(self, is_work_day: Bool, queue: Int, pace: PaceInTenths) -> Kind {
  // A day is held against someone only if it began with a day's work, and some of that was still
  // there at night.
  claim (result == :full)
    == (is_work_day and @is_logged and not @is_held_up and @finished < queue and pace <= queue * 10)
  claim (result == :waiting)
    == (is_work_day and (@is_held_up or @finished >= queue or (@is_logged and queue * 10 < pace)))

  if not is_work_day {
    return if @finished > 0 { :extra } else { :off }
  }

  if @is_held_up or @finished >= queue { return :waiting }
  if not @is_logged { return :unlogged }
  if queue * 10 < pace { :waiting } else { :full }
}

// No day is left out or counted twice, and each has the log's own queue and count.
pub spec fn are_days_of(shifts: [Shift], entries: [Entry], person: Person, today: Int) -> Bool {
  first = entries.first() else return shifts.size == 0
  first_day = person.first_from(first.day)
  shifts.size == max(person.last_by(today) + 1 - first_day, 0) and every i, shift in shifts {
    shift.day == first_day + i and is_from_log(shift, entries, person)
  }
}

pub spec fn is_from_log(shift: Shift, entries: [Entry], person: Person) -> Bool {
  shift.queue == totals.queue_on(entries, person, shift.day)
    and shift.tally.finished == totals.finished_on(entries, person, shift.day)
    and shift.tally.by_other == totals.finished_beside_on(entries, person, shift.day)
    and shift.tally.lost == totals.lost_on(entries, person.stage(), shift.day)
    and shift.tally.is_logged == totals.is_logged_on(entries, person, shift.day)
    and shift.tally.is_held_up == totals.is_held_up_on(entries, person, shift.day)
}

// Each day is judged by the pace that the days before it taught.
pub spec fn are_judged(shifts: [Shift], team: Team, person: Person) -> Bool {
  guess = team.guess_of(person)
  every i, shift in shifts {
    is_judged(shift, team.works_on(person, shift.day), estimate(guess, shifts[..i]))
  }
}

spec fn is_judged(shift: Shift, is_work_day: Bool, pace: PaceInTenths) -> Bool {
  had_to_wait = shift.tally.is_held_up
    or shift.tally.finished >= shift.queue
    or (shift.tally.is_logged and shift.queue * 10 < pace)
  match shift.kind {
    :full => is_work_day and not had_to_wait and shift.tally.is_logged
    :waiting => is_work_day and had_to_wait
    :unlogged => is_work_day and not had_to_wait and not shift.tally.is_logged
    :extra => not is_work_day and shift.tally.finished > 0
    :off => not is_work_day and shift.tally.finished == 0
  }
}

// The pace on an evening, worked out from the entries alone. A day that's slower than the pace
// counts only if it's a full one.
pub spec fn logged_pace(
  entries: [Entry],
  team: Team,
  person: Person,
  day: Int,
) -> PaceInThousandths {
  decreases max(day + 1 - days.first_day, 0)

  guess = team.guess_of(person) * one_panel
  first = entries.first() else return guess
  if day < person.first_from(first.day) { return guess }
  if person is :helper(booking) and day > booking.through {
    return logged_pace(entries, team, person, booking.through)
  }

  before = logged_pace(entries, team, person, day - 1)
  shown = totals.finished_on(entries, person, day).clamp(0, max_panels) * one_panel
  counts = shown > before or is_full_day(entries, team, person, day, in_tenths(before))
  if counts { (4 * before + shown + 2) / 5 } else { before }
}

pub spec fn is_full_day(
  entries: [Entry],
  team: Team,
  person: Person,
  day: Int,
  pace: PaceInTenths,
) -> Bool {
  queue = totals.queue_on(entries, person, day)
  team.works_on(person, day)
    and totals.is_logged_on(entries, person, day)
    and not totals.is_held_up_on(entries, person, day)
    and totals.finished_on(entries, person, day) < queue
    and pace <= queue * 10
}

// Learning from a day's shift gives the same pace as working it out from the entries.
proof fn teaches_logged_pace(shift: Shift, entries: [Entry], team: Team, person: Person) {
  spec before = logged_pace(entries, team, person, shift.day - 1)

  require entries.size > 0 and entries[0].day <= shift.day and is_from_log(shift, entries, person)
  require person.first_from(shift.day) == person.last_by(shift.day)
  require is_judged(shift, team.works_on(person, shift.day), in_tenths(before))

  claim learn_from(before, shift) == logged_pace(entries, team, person, shift.day)
}

// Plays the day's entries, which begin at `morning`, and returns the position after them.
fn play_day(journal: Journal, edit episodes: List<Episode>, morning: Size, day: Int) -> Size {
  proved require morning <= journal.entries.size
  proved require every i, entry in journal.entries { (i < morning) == (entry.day < day) }
  proved require totals.is_board_of(episodes, journal.entries[..morning])
  claim morning <= result <= journal.entries.size
  claim every i, entry in journal.entries { (i < result) == (entry.day <= day) }
  claim totals.is_board_of(episodes, journal.entries[..result])
  claim never panics

  var next = morning
  while journal.entries.get(next) is some(entry) and entry.day == day {
    invariant totals.is_board_of(episodes, journal.entries[..next])

    board.apply(edit episodes, entry.event) catch _ { panic("a journal can be played through") }
    next += 1
  }

  next
}

// One shift for each day from the journal's first through `today`. A helper has only those that
// are in their booking.
pub fn shifts_of(journal: Journal, team: Team, person: Person, today: Int) -> List<Shift> {
  spec guess = team.guess_of(person)
  claim are_days_of(result, journal.entries, person, today)
  claim are_judged(result, team, person)
  claim learned(guess * one_panel, result) == logged_pace(journal.entries, team, person, today)

  // A day that began with less than a day's work ready never lowers anyone's pace, and nor
  // does any other day of waiting.
  claim every i, shift in result {
    before = estimate(guess, result[..i])
    if shift.queue * 10 < before or shift.kind == :waiting {
      estimate(guess, result[..i + 1]) >= before
    }
  }

  // A slow logged work day with a full day's work ready does, unless they were held up.
  claim every i, shift in result {
    was_at_work =
      team.works_on(person, shift.day) and shift.tally.is_logged and not shift.tally.is_held_up
    if was_at_work
        and shift.tally.finished * 10 < estimate(guess, result[..i]) <= shift.queue * 10 {
      learned(guess * one_panel, result[..i + 1]) < learned(guess * one_panel, result[..i])
    }
  }

  // Only a day's sum could be too large, in a log of trillions of entries.
  claim never panics except [Tally.note]

  start = person.first_from(journal.entries.first()?.day else return [])
  var shifts = List<Shift>()
  var episodes = journal.board_on(start - 1), next = journal.count_through(start - 1)
  var pace: PaceInThousandths = team.guess_of(person) * one_panel
  for day in start..=person.last_by(today) {
    // Each day is judged by the same pace that `estimate` gives for the days before it.
    invariant are_judged(shifts, team, person)
    invariant pace == learned(guess * one_panel, shifts)
    invariant pace == logged_pace(journal.entries, team, person, day - 1)

    // The days so far are the log's.
    invariant shifts.size == day - start
    invariant every i, shift in shifts {
      shift.day == start + i and is_from_log(shift, journal.entries, person)
    }

    // The board is the morning's.
    invariant 0 <= next <= journal.entries.size
    invariant every i, entry in journal.entries { (i < next) == (entry.day < day) }
    invariant totals.is_board_of(episodes, journal.entries[..next])

    morning = next
    ready = board.ready_by_episode(episodes, person.stage())
    next = play_day(journal, edit episodes, morning, day)
    proof day_is_run(journal.entries, day, morning, next)
    tally = Tally.of(journal.entries[morning..next], person)
    left = less_returns(ready, journal.entries[morning..next], person.stage())
    proof adds_up_to_morning_queue(left, journal.entries, person.stage(), day)
    queue = max(left.sum(count => count) - tally.by_other, 0)
    kind = tally.kind(team.works_on(person, day), queue, in_tenths(pace))
    shift = Shift { day, kind, queue, tally }
    proof teaches_logged_pace(shift, journal.entries, team, person)
    pace = learn_from(pace, shift)
    shifts.push(shift)
  }

  shifts
}

// Reads the journal as a row of days for one colorist, and tells a slow day from one that was spent
// waiting for work.
import ./board
import ./days
import ./episode { Episode, Panels, max_panels }
import ./journal { Entry, Journal }
import ./pace { Pace, estimate, in_tenths, learn_from, learned, one_panel }
import ./stage { Stage }
import ./team { Team }
import ./totals

pub type Kind =
  // There was a day's work ready and it lasted, so the count shows what the colorist can do.
  | full
  // There was less than a day's work ready, or it ran out, or the colorist was held up.
  | waiting
  // Some work was done on a day off.
  | extra
  | off
  // There was work to do, and the log says nothing.
  | unlogged

// `lost` is how many panels were sent back that day to have this stage done again.
// `in_hand` is the morning's queue, less any panels that were sent back out of it.
pub data Shift {
  day: Int,
  kind: Kind,
  in_hand: Int = 0,
  finished: Size = 0,
  lost: Size = 0,
  is_logged: Bool = true,
  is_held_up: Bool = false,
}

// What each episode has left of the morning's queue, after the returns that were `noted` that day.
// Panels that came during the day aren't counted, since an evening's log can't say how late.
fn less_returns(morning: [Panels], noted: [Entry], stage: Stage) -> List<Panels> {
  claim result.size == morning.size
  claim every index, count in result {
    count == max(morning[index] - totals.withdrawn_from(noted, stage, index), 0)
  }

  claim never panics

  var left: List<Panels> = copy morning
  for entry in noted {
    :sent_back(index, rework, _) = entry.event else continue
    if rework.reached.step + 1 == stage.step and index < left.size {
      left[index] = max(left[index] - rework.count, 0)
    }
  }

  left
}

// A day's `in_hand`, as a count for each episode that was on the board that morning.
pub fn in_hand_by_episode(journal: Journal, stage: Stage, day: Int) -> List<Panels> {
  morning = board.ready_by_episode(journal.board_on(day - 1), stage)
  less_returns(morning, journal.entries.filter(entry => entry.day == day), stage)
}

data Tally { finished: Size = 0, lost: Size = 0, is_logged: Bool = false, is_held_up: Bool = false }

spec fn Tally.adds_up(self, noted: [Entry], stage: Stage) -> Bool {
  @finished == noted.sum(entry => totals.finished_in(entry.event, stage))
    and @lost == noted.sum(entry => totals.lost_in(entry.event, stage))
    and @is_logged == noted.any(entry => totals.is_logged_by(entry.event, stage))
    and @is_held_up == noted.any(entry => entry.event == :held_up(stage))
}

fn Tally.note(edit self, event: board.Event, stage: Stage) {
  match event {
    :finished(_, done, count) if done == stage => {
      @finished += count
      @is_logged = true
    }
    :none_finished(done) if done == stage => @is_logged = true
    :held_up(done) if done == stage => (@is_logged, @is_held_up) = (true, true)
    :sent_back(_, rework, _) => if rework.undoes(stage) { @lost += rework.count }
    else => {}
  }
}

// `pace` is what the days before have taught, in tenths of a panel as the card shows it.
fn Tally.kind(self, is_work_day: Bool, in_hand: Int, pace: Size) -> Kind {
  // A day is held against a colorist only if it began with a day's work, and some of that was still
  // there at night.
  claim (result == :full)
    == (is_work_day
      and @is_logged
      and not @is_held_up
      and @finished < in_hand
      and pace <= in_hand * 10)
  claim (result == :waiting)
    == (is_work_day
      and (@is_held_up or @finished >= in_hand or (@is_logged and in_hand * 10 < pace)))

  if not is_work_day {
    return if @finished > 0 { :extra } else { :off }
  }

  if @is_held_up or @finished >= in_hand { return :waiting }
  if not @is_logged { return :unlogged }
  if in_hand * 10 < pace { :waiting } else { :full }
}

// No day is left out or counted twice, and each has the log's own queue and count.
pub spec fn are_days_of(shifts: [Shift], entries: [Entry], stage: Stage, today: Int) -> Bool {
  first_day = entries.first()?.day else today + 1
  shifts.size == max(today + 1 - first_day, 0) and every i, shift in shifts {
    shift.day == first_day + i and is_from_log(shift, entries, stage)
  }
}

spec fn is_from_log(shift: Shift, entries: [Entry], stage: Stage) -> Bool {
  shift.in_hand == totals.in_hand_on(entries, stage, shift.day)
    and shift.finished == totals.finished_on(entries, stage, shift.day)
    and shift.lost == totals.lost_on(entries, stage, shift.day)
    and shift.is_logged == totals.is_logged_on(entries, stage, shift.day)
    and shift.is_held_up == totals.is_held_up_on(entries, stage, shift.day)
}

// Each day is judged by the pace that the days before it taught.
pub spec fn are_judged(shifts: [Shift], team: Team, stage: Stage) -> Bool {
  guess = team.colorists.of(stage).guess
  every i, shift in shifts {
    is_judged(shift, team.works_on(stage, shift.day), estimate(guess, shifts[..i]))
  }
}

spec fn is_judged(shift: Shift, is_work_day: Bool, pace: Size) -> Bool {
  had_to_wait = shift.is_held_up
    or shift.finished >= shift.in_hand
    or (shift.is_logged and shift.in_hand * 10 < pace)
  match shift.kind {
    :full => is_work_day and not had_to_wait and shift.is_logged
    :waiting => is_work_day and had_to_wait
    :unlogged => is_work_day and not had_to_wait and not shift.is_logged
    :extra => not is_work_day and shift.finished > 0
    :off => not is_work_day and shift.finished == 0
  }
}

// The pace on an evening, worked out from the entries alone. A day that's slower than the pace
// counts only if it's a full one.
pub spec fn logged_pace(entries: [Entry], team: Team, stage: Stage, day: Int) -> Pace {
  decreases max(day + 1 - days.first_day, 0)

  if day < (entries.first()?.day else day + 1) { return team.colorists.of(stage).guess * one_panel }
  before = logged_pace(entries, team, stage, day - 1)
  shown = totals.finished_on(entries, stage, day).clamp(0, max_panels) * one_panel
  counts = shown > before or is_full_day(entries, team, stage, day, in_tenths(before))
  if counts { (4 * before + shown + 2) / 5 } else { before }
}

// `pace` is in tenths of a panel.
pub spec fn is_full_day(entries: [Entry], team: Team, stage: Stage, day: Int, pace: Int) -> Bool {
  in_hand = totals.in_hand_on(entries, stage, day)
  team.works_on(stage, day)
    and totals.is_logged_on(entries, stage, day)
    and not totals.is_held_up_on(entries, stage, day)
    and totals.finished_on(entries, stage, day) < in_hand
    and pace <= in_hand * 10
}

// Learning from a day's shift gives the same pace as working it out from the entries.
proof fn teaches_logged_pace(shift: Shift, entries: [Entry], team: Team, stage: Stage) {
  spec before = logged_pace(entries, team, stage, shift.day - 1)

  require entries.size > 0 and entries[0].day <= shift.day and is_from_log(shift, entries, stage)
  require is_judged(shift, team.works_on(stage, shift.day), in_tenths(before))

  claim learn_from(before, shift) == logged_pace(entries, team, stage, shift.day)
}

// One shift for each day from the journal's first through `today`.
pub fn shifts_of(journal: Journal, team: Team, stage: Stage, today: Int) -> List<Shift> {
  spec guess = team.colorists.of(stage).guess
  claim are_days_of(result, journal.entries, stage, today)
  claim are_judged(result, team, stage)
  claim learned(guess * one_panel, result) == logged_pace(journal.entries, team, stage, today)

  // A day that began with less than a day's work ready never lowers a colorist's pace, and nor
  // does any other day of waiting.
  claim every i, shift in result {
    before = estimate(guess, result[..i])
    if shift.in_hand * 10 < before or shift.kind == :waiting {
      estimate(guess, result[..i + 1]) >= before
    }
  }

  // A slow logged work day with a full day's work ready does, unless the colorist was held up.
  claim every i, shift in result {
    was_at_work = team.works_on(stage, shift.day) and shift.is_logged and not shift.is_held_up
    if was_at_work and shift.finished * 10 < estimate(guess, result[..i]) <= shift.in_hand * 10 {
      learned(guess * one_panel, result[..i + 1]) < learned(guess * one_panel, result[..i])
    }
  }

  // Only a day's sum could be too large, in a log of trillions of entries.
  claim never panics except [Tally.note]

  start = journal.entries.first()?.day else return []
  var shifts = List<Shift>(), episodes = List<Episode>(), next = 0
  var pace: Pace = team.colorists.of(stage).guess * one_panel
  for day in start..=today {
    // Each day is judged by the same pace that `estimate` gives for the days before it.
    invariant pace == learned(guess * one_panel, shifts)
    invariant pace == logged_pace(journal.entries, team, stage, day - 1)

    // The days so far are the log's.
    invariant shifts.size == day - start
    invariant every i, shift in shifts {
      shift.day == start + i and is_from_log(shift, journal.entries, stage)
    }

    // The board is the morning's.
    invariant 0 <= next <= journal.entries.size
    invariant every i, entry in journal.entries { (i < next) == (entry.day < day) }
    invariant totals.is_board_of(episodes, journal.entries[..next])

    morning = next
    ready = board.ready_by_episode(episodes, stage)
    var tally = Tally {}
    while journal.entries.get(next) is some(entry) and entry.day == day {
      invariant morning <= next <= journal.entries.size
      invariant every i in morning..next { journal.entries[i].day == day }
      invariant totals.is_board_of(episodes, journal.entries[..next])
      invariant tally.adds_up(journal.entries[morning..next], stage)

      board.apply(edit episodes, entry.event) catch _ { panic("a journal can be played through") }
      tally.note(entry.event, stage)
      next += 1
    }

    proof totals.day_is_run(journal.entries, day, morning, next)
    left = less_returns(ready, journal.entries[morning..next], stage)
    proof totals.adds_up_to_in_hand(left, journal.entries, stage, day)
    in_hand = left.sum(count => count)
    kind = tally.kind(team.works_on(stage, day), in_hand, in_tenths(pace))
    shift = Shift {
      day,
      kind,
      in_hand,
      finished: tally.finished,
      lost: tally.lost,
      is_logged: tally.is_logged,
      is_held_up: tally.is_held_up,
    }

    proof teaches_logged_pace(shift, journal.entries, team, stage)
    pace = learn_from(pace, shift)
    shifts.push(shift)
  }

  shifts
}

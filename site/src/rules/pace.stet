// Learns how many panels someone finishes in a full day. The brief's third rule is kept here.
import ./episode { max_panels }
import ./shifts { Shift }
import ./team { DailyPanels }

pub const one_panel = 1000

// A pace is learned in thousandths of a panel a day, so that rounding doesn't build up.
pub type PaceInThousandths = Int where 0 <= it <= max_panels * one_panel

// The page shows it in tenths, and that's what judges a day and goes into the forecast.
pub type PaceInTenths = Size

pub fn in_tenths(pace: PaceInThousandths) -> PaceInTenths { (pace + 50) / 100 }

// Nobody colors more in a day than the longest episode has, so a higher count is taken as that.
fn pace_shown_by(shift: Shift) -> PaceInThousandths {
  min(shift.tally.finished, max_panels) * one_panel
}

// A full day moves the pace a fifth of the way to that day's count. A day that was cut short only
// shows the least that the person can do, so it counts only if it's above their pace.
pub fn learn_from(pace: PaceInThousandths, shift: Shift) -> PaceInThousandths {
  claim if shift.kind != :full { result >= pace }
  claim if shift.kind == :full {
    (5 * (result - pace) - (pace_shown_by(shift) - pace)).abs() <= 2
  }

  // It never overshoots the day that it learns from.
  claim min(pace, pace_shown_by(shift)) <= result <= max(pace, pace_shown_by(shift))

  moved = (4 * pace + pace_shown_by(shift) + 2) / 5
  match shift.kind {
    :full => moved
    :waiting | :extra => max(pace, moved)
    :off | :unlogged => pace
  }
}

pub spec fn learned(start: PaceInThousandths, shifts: [Shift]) -> PaceInThousandths {
  last = shifts.last() else return start
  learn_from(learned(start, shifts[..shifts.size - 1]), last)
}

pub fn estimate(guess: DailyPanels, shifts: [Shift]) -> PaceInTenths {
  claim result == (learned(guess * one_panel, shifts) + 50) / 100
  claim never panics

  var pace: PaceInThousandths = guess * one_panel
  for shift in shifts { pace = learn_from(pace, shift) }

  in_tenths(pace)
}

// Days spent waiting for work never lower anyone's estimated pace, wherever they come in the
// log and however many there are.
pub proof fn waiting_never_lowers(guess: DailyPanels, shifts: [Shift]) {
  claim estimate(guess, shifts) >= estimate(guess, shifts.filter(shift => shift.kind != :waiting))

  learned_without_waiting(guess * one_panel, shifts)
}

proof fn learned_without_waiting(start: PaceInThousandths, shifts: [Shift]) {
  claim learned(start, shifts) >= learned(start, shifts.filter(shift => shift.kind != :waiting))

  if shifts.size > 0 { learned_without_waiting(start, shifts[..shifts.size - 1]) }
}

// A young log is treated as if it had this many panels, so that one early batch of changes doesn't
// look like a habit.
const least_sample = 200

const max_redo_percent = 90

pub type RedoPercent = Int where 0 <= it <= max_redo_percent

// How much of a stage's work has to be done again. The pace counts redone panels like any others,
// so the forecast takes this share off it. It's measured against both people's panels.
pub fn redo_percent(shifts: [Shift]) -> RedoPercent {
  spec sample = max(shifts.sum(shift => shift.tally.finished + shift.tally.by_other), 200)
  spec error = result * sample - 100 * shifts.sum(shift => shift.tally.lost)
  claim 2 * error.abs() <= sample or (result == 90 and error < 0)

  finished = max(shifts.sum(shift => shift.tally.finished + shift.tally.by_other), least_sample)
  lost = shifts.sum(shift => shift.tally.lost)
  min((lost * 100 + finished / 2) / finished, max_redo_percent)
}

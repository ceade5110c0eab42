// A colorist's last two weeks, which show the days that their pace was learned from.
import locale
import ../calendar
import ../rules/days { date_of }
import ../rules/reading { Record }
import ../rules/shifts { Shift }
import ../words { long_date }

const days_shown = 14

pub view Fortnight(record: Record) {
  live first_day = calendar.today - days_shown + 1
  live busiest =
    record.shifts.filter(it => it.day >= @first_day).map(it => it.tally.finished).max() else 0

  // The top of the drawing, in tenths of a panel, as the pace is.
  live top = max(max(@busiest * 10, record.pace), 1)

  <div class="fortnight">
    for day in @first_day..=calendar.today {
      shift = shown_shift(record, day)
      summary = "{long_date(day)}: {shift.map(it => describe(it)) else "before the log began"}"
      <div class="day" role="img" aria-label={summary} data-tip={summary} data-kind={shift?.kind}>
        <div class="track">
          if shift is some(it) and it.tally.finished > 0 {
            <div class="bar" style.height="{it.tally.finished * 1000 / @top}%">
              "{it.tally.finished}"
            </div>
          }
        </div>
        <span>{locale.date(date_of(day), :short_weekday)}</span>
      </div>
    }
    <div class="overlay"><div class="pace" style.bottom="{record.pace * 100 / @top}%"></div></div>
  </div>
}

// The log's first day only records what the team began with, so nobody was waiting on it.
fn shown_shift(record: Record, day: Int) -> Shift? {
  shift = try record.shift_on(day)
  if shift == record.shifts.first() and not shift.tally.is_logged { none } else { shift }
}

fn describe(shift: Shift) -> Text {
  count = words.panels(shift.tally.finished)
  match shift.kind {
    :full => "{count}, a full day"
    :waiting => "{count}, waited for work"
    :extra => "{count}, on a day off"
    :off => "day off"
    :unlogged => "not logged"
  }
}

pub view FortnightKey() {
  <ul class="key">
    <li><span class="swatch"></span>"A full day"</li>
    <li data-kind="waiting">
      <span class="swatch"></span>"Waited for work, which never lowers a pace"
    </li>
    <li><span class="dashes"></span>"Pace"</li>
  </ul>
}

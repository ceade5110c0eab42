// A button for each day of the week, which is pressed if someone works on it.
import locale
import ../rules/team { Weekday }

pub view Weekdays(who: Str, edit work_days: Set<Weekday>) {
  <div class="weekdays">
    for weekday in 1..=7 {
      is_on = @work_days.has(weekday)
      <button
        type="button"
        aria-label="{who} on {locale.weekday_name(weekday)}"
        aria-pressed={is_on}
        on.click={if is_on { @work_days.swap_remove(weekday) } else { @work_days.add(weekday) }}
      >
        {locale.weekday_name(weekday, short: true)}
      </button>
    }
  </div>
}

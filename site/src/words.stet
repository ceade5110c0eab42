// How the page writes days and numbers.
import locale
import unicode
import ./calendar
import ./rules/days { date_of }
import ./rules/episode { Panels }
import ./rules/forecast { Finish }
import ./rules/stage { Stage }
import ./rules/team { Person }

// As in "Mar 5".
pub fn short_date(day: Int) -> Text { locale.date(date_of(day), :month_and_day) }

// As in "Fri, Mar 5".
pub fn long_date(day: Int) -> Text {
  "{locale.date(date_of(day), :short_weekday)}, {short_date(day)}"
}

// As in "Fri, Mar 5, 2027".
fn full_date(day: Int) -> Text {
  "{locale.date(date_of(day), :short_weekday)}, {locale.date(date_of(day))}"
}

// Both dates have their years if either isn't in today's, so that a slip in one can be seen.
pub fn span(from: Int, through: Int) -> Text {
  ends: List<Int> = if from == through { [from] } else { [from, through] }
  is_this_year = ends.all(day => date_of(day).year == date_of(calendar.today).year)
  ends.map(day => if is_this_year { long_date(day) } else { full_date(day) }).join(" to ")
}

pub fn panels(count: Int) -> Text { count.with_noun("panel", "panels") }

pub fn episodes(count: Int) -> Text { count.with_noun("episode", "episodes") }

pub fn days(count: Int) -> Text { count.with_noun("day", "days") }

pub fn weeks(count: Int) -> Text { count.with_noun("week", "weeks") }

pub fn tenths(count: Int) -> Text { "{count / 10}.{count % 10}" }

pub fn read_panels(typed: Str) -> Panels? { Panels.of(try unicode.trim(typed).to_int()) }

pub fn stage_name(stage: Stage) -> Text { unicode.lower(stage.label) }

// As in "shading", or "Jiwoo’s shading" for a helper.
pub fn work_name(person: Person) -> Text {
  match person {
    :colorist(stage) => stage_name(stage)
    :helper(booking) => "{booking.name}’s {stage_name(booking.stage)}"
  }
}

// The same, to begin a line with.
pub fn work_label(person: Person) -> Text {
  if person is :colorist(stage) { stage.label } else { work_name(person) }
}

// Says when an episode should be complete, and how that compares with its deadline.
pub fn progress(finish: Finish, deadline: Int) -> Text {
  match finish {
    :already => "Complete"
    :out_of_sight => "No finish in sight at this pace"
    :on(day) if day > deadline => "Expected {short_date(day)}, {days(day - deadline)} late"
    :on(day) if day == deadline => "Expected {short_date(day)}, on the day it’s due"
    :on(day) => "Expected {short_date(day)}, {days(deadline - day)} to spare"
  }
}

// Checks the first and last day that were typed for a booking or for time off.
import time
import ../rules/days { Day, day_of }

pub type SpanMistake = wrong_year | ends_too_soon

pub fn read_span(first: time.Date?, last: time.Date?) -> (Day, Day) {
  (from, through) = (read_day(first), read_day(last))
  if through < from { fail SpanMistake.ends_too_soon }
  (from, through)
}

fn read_day(date: time.Date?) -> Day {
  day_of(date else fail SpanMistake.wrong_year) else fail SpanMistake.wrong_year
}

pub fn explain_span(mistake: SpanMistake) -> Text {
  match mistake {
    :wrong_year => "Check the year."
    :ends_too_soon => "The last day can’t be before the first."
  }
}

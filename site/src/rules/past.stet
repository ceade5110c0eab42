// Whatever is dated to a day leaves the days before it as they were.
import ./days { Day }
import ./journal { Entry, Journal }
import ./lemmas/evenings { day_is_within }
import ./reading { read_person }
import ./shifts { Shift, are_judged, is_from_log }
import ./team { Person, Team }
import ./totals { is_in_order, on_day, through }

// However two logs and their work days differ from `date` on, each earlier day is judged the same
// in both, and its evening has the same pace.
pub proof fn earlier_days_stand(
  team: Team,
  journal: Journal,
  new_team: Team,
  new_journal: Journal,
  person: Person,
  date: Day,
  today: Day,
) {
  require through(journal.entries, date - 1) == through(new_journal.entries, date - 1)
  require is_alike_before(team, new_team, person, date)

  claim if read_person(team, journal, person, today) returns was
      and read_person(new_team, new_journal, person, today) returns now {
    (today >= date or now.pace == was.pace)
      and every i, shift in was.shifts { shift.day >= date or now.shifts.get(i) == shift }
  }

  if read_person(team, journal, person, today) returns was
      and read_person(new_team, new_journal, person, today) returns now {
    start_alike(journal.entries, new_journal.entries, date - 1)
    first = person.first_from(journal.entries.first()?.day else today + 1)
    count = max(min(date, person.last_by(today) + 1) - first, 0)
    are_judged_alike(
      was.shifts, now.shifts, journal.entries, new_journal.entries, team, new_team, person, date,
      count,
    )
  }
}

// Whether someone has the same guess in both teams, and the same work days before `date`.
spec fn is_alike_before(team: Team, new_team: Team, person: Person, date: Int) -> Bool {
  team.guess_of(person) == new_team.guess_of(person) and every day: Int {
    day >= date or team.works_on(person, day) == new_team.works_on(person, day)
  }
}

// Two logs that agree up to an evening begin on the same day, unless both begin after it.
proof fn start_alike(entries: [Entry], new_entries: [Entry], evening: Int) {
  require is_in_order(entries) and is_in_order(new_entries)
  require through(entries, evening) == through(new_entries, evening)

  claim min(entries.first()?.day else evening + 1, evening + 1)
    == min(new_entries.first()?.day else evening + 1, evening + 1)
}

// The first `count` days are the same in both, since each is judged only by those before it.
pub proof fn are_judged_alike(
  was: [Shift],
  now: [Shift],
  entries: [Entry],
  new_entries: [Entry],
  team: Team,
  new_team: Team,
  person: Person,
  date: Int,
  count: Int,
) {
  require through(entries, date - 1) == through(new_entries, date - 1)
  require is_alike_before(team, new_team, person, date)
  require (every shift in was { is_from_log(shift, entries, person) })
    and are_judged(was, team, person)
  require (every shift in now { is_from_log(shift, new_entries, person) })
    and are_judged(now, new_team, person)
  require 0 <= count <= min(was.size, now.size)
  require every i in 0..count { was[i].day == now[i].day < date }
  decreases count

  claim was[..count] == now[..count]

  if count > 0 {
    are_judged_alike(was, now, entries, new_entries, team, new_team, person, date, count - 1)

    // The last of these days has the same entries in both logs, and the same pace before it.
    day = was[count - 1].day
    day_is_within(entries, day, date - 1)
    day_is_within(new_entries, day, date - 1)
    prove totals.morning_queue_on(entries, person.stage(), day)
      == totals.morning_queue_on(new_entries, person.stage(), day)
  }
}

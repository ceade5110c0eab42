// Lemmas about cutting a log into days: first where the cuts fall, and then what one day has.
import ../episode { Panels }
import ../journal { Entry, Journal }
import ../stage { Stage }
import ../team { Person }
import ../totals {
  after, episode_count, finished_on, is_held_up_on, is_logged_on, kept_of, morning_queue_on, on_day,
  through,
}

// A log that's in order has the entries up to an evening first, and then the rest.
pub proof fn splits_at_evening(entries: [Entry], evening: Int, count: Size) {
  require count <= entries.size
  require every i, entry in entries { (i < count) == (entry.day <= evening) }
  claim through(entries, evening) == entries[..count]
    and after(entries, evening) == entries[count..]

  // Up to the evening, there's all of the first part and none of the second.
  filter_all(entries[..count], entry => entry.day <= evening)
  filter_none(entries[count..], entry => entry.day <= evening)
  filter_join(entries[..count], entries[count..], entry => entry.day <= evening)

  // After it, it's the other way round.
  filter_none(entries[..count], entry => entry.day > evening)
  filter_all(entries[count..], entry => entry.day > evening)
  filter_join(entries[..count], entries[count..], entry => entry.day > evening)
}

// A day's entries are all together.
pub proof fn day_is_run(entries: [Entry], day: Int, from: Size, to: Size) {
  require from <= to <= entries.size
  require every i, entry in entries {
    (i < from) == (entry.day < day) and (i < to) == (entry.day <= day)
  }

  claim through(entries, day - 1) == entries[..from] and on_day(entries, day) == entries[from..to]

  splits_at_evening(entries, day - 1, from)

  // The day has none of the entries before the run, all of those in it, and none after it.
  filter_none(entries[..from], entry => entry.day == day)
  filter_all(entries[from..to], entry => entry.day == day)
  filter_none(entries[to..], entry => entry.day == day)
}

// Whatever comes after an evening has no part in an earlier day, or in its morning.
pub proof fn day_is_within(entries: [Entry], day: Int, evening: Int) {
  require day <= evening

  claim on_day(through(entries, evening), day) == on_day(entries, day)
  claim through(through(entries, evening), day - 1) == through(entries, day - 1)
}

// An entry comes before the end of its evening, and so does its episode's line art.
pub proof fn is_within_evening(journal: Journal, position: Size) {
  require position < journal.entries.size

  spec entry = journal.entries[position]
  spec end = through(journal.entries, entry.day).size
  claim position < end <= journal.entries.size
  claim if entry.event is :finished(index, _, _) { index < episode_count(journal.entries[..end]) }

  prove end == journal.count_through(entry.day)
}

// What the episodes have left of their queues adds up to the day's.
pub proof fn adds_up_to_morning_queue(left: [Panels], entries: [Entry], stage: Stage, day: Int) {
  spec earlier = through(entries, day - 1)
  spec noted = on_day(entries, day)

  require left.size == episode_count(earlier)
  require every index, count in left { count == kept_of(earlier, noted, stage, index) }

  claim left.sum(count => count) == morning_queue_on(entries, stage, day)
}

// A day on which someone logged nothing has no count and no hold-up of theirs.
pub proof fn silent_day_is_empty(entries: [Entry], person: Person, day: Int) {
  claim is_logged_on(entries, person, day)
    or (finished_on(entries, person, day) == 0 and not is_held_up_on(entries, person, day))
}

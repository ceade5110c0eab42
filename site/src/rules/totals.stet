// What a log's entries add up to. Claims use these to judge the code that plays the log through,
// so they mustn't call that code, or one slip would change both.
import ./board { Event }
import ./episode { Episode, Panels }
import ./journal { Entry }
import ./stage { Stage }
import ./team { Person }

pub spec fn through(entries: [Entry], evening: Int) -> [Entry] {
  entries.filter(entry => entry.day <= evening)
}

pub spec fn after(entries: [Entry], evening: Int) -> [Entry] {
  entries.filter(entry => entry.day > evening)
}

pub spec fn on_day(entries: [Entry], day: Int) -> [Entry] {
  entries.filter(entry => entry.day == day)
}

// The log with one more entry, at the end of its day.
pub spec fn with_entry(entries: [Entry], entry: Entry) -> [Entry] {
  through(entries, entry.day) + [entry] + after(entries, entry.day)
}

// The log with another event for the entry at `position`, which keeps its day and its person.
pub spec fn with_event(entries: [Entry], position: Size, event: Event) -> [Entry] {
  require position < entries.size

  entries[..position] + [Entry { ..entries[position], event }] + entries[position + 1..]
}

pub spec fn finished_in(event: Event, stage: Stage) -> Int {
  if event is :finished(_, its, count) and its == stage { count } else { 0 }
}

// Panels that were sent back to have this stage done again.
pub spec fn lost_in(event: Event, stage: Stage) -> Int {
  if event is :sent_back(_, rework, _) and rework.redo.step <= stage.step <= rework.reached.step {
    rework.count
  } else {
    0
  }
}

// Panels that were sent back while they were waiting for this stage.
pub spec fn withdrawn_in(event: Event, stage: Stage) -> Int {
  if event is :sent_back(_, rework, _) and rework.reached.step == stage.step - 1 {
    rework.count
  } else {
    0
  }
}

// Panels that joined this stage's queue.
spec fn supplied_in(event: Event, stage: Stage) -> Int {
  match event {
    :line_art(_, episode) => reached_by(episode, stage.step - 1) - reached_by(episode, stage.step)
    :panels_added(_, count) if stage == :flats => count
    :finished(_, its, count) if its.step == stage.step - 1 => count
    :sent_back(_, rework, _) if rework.redo == stage => rework.count
    else => 0
  }
}

pub spec fn queue_change(event: Event, stage: Stage) -> Int {
  supplied_in(event, stage) - finished_in(event, stage) - withdrawn_in(event, stage)
}

pub spec fn withdrawn_from(entries: [Entry], stage: Stage, index: Int) -> Int {
  entries.sum(entry => {
    if (entry.event.index() else -1) == index { withdrawn_in(entry.event, stage) } else { 0 }
  })
}

// What's left of one episode's queue, once the `noted` entries have sent panels back out of it. A
// return can't take more than the episode had there, since any others must have come later.
pub spec fn kept_of(earlier: [Entry], noted: [Entry], stage: Stage, index: Int) -> Int {
  max(stopped_at(earlier, index, stage.step - 1) - withdrawn_from(noted, stage, index), 0)
}

// The queue that a day began with, less any panels that were sent back out of it that day.
pub spec fn morning_queue_on(entries: [Entry], stage: Stage, day: Int) -> Int {
  earlier = through(entries, day - 1)
  range_list(0, episode_count(earlier))
    .sum(index => kept_of(earlier, on_day(entries, day), stage, index))
}

pub spec fn finished_by(entry: Entry, person: Person) -> Int {
  if entry.by == person.role() { finished_in(entry.event, person.stage()) } else { 0 }
}

// What the other person on their stage finished.
pub spec fn finished_beside(entry: Entry, person: Person) -> Int {
  if entry.by == person.role() { 0 } else { finished_in(entry.event, person.stage()) }
}

pub spec fn finished_on(entries: [Entry], person: Person, day: Int) -> Int {
  on_day(entries, day).sum(entry => finished_by(entry, person))
}

pub spec fn finished_beside_on(entries: [Entry], person: Person, day: Int) -> Int {
  on_day(entries, day).sum(entry => finished_beside(entry, person))
}

// One person's queue is their stage's, less what the other finished that day.
pub spec fn queue_on(entries: [Entry], person: Person, day: Int) -> Int {
  max(morning_queue_on(entries, person.stage(), day) - finished_beside_on(entries, person, day), 0)
}

pub spec fn lost_on(entries: [Entry], stage: Stage, day: Int) -> Int {
  on_day(entries, day).sum(entry => lost_in(entry.event, stage))
}

pub spec fn is_held_up_on(entries: [Entry], person: Person, day: Int) -> Bool {
  on_day(entries, day).any(entry => is_hold_up_of(entry, person))
}

pub spec fn is_hold_up_of(entry: Entry, person: Person) -> Bool {
  entry.by == person.role() and entry.event == :held_up(person.stage())
}

pub spec fn is_logged_on(entries: [Entry], person: Person, day: Int) -> Bool {
  on_day(entries, day).any(entry => is_logged_by(entry, person))
}

pub spec fn is_logged_by(entry: Entry, person: Person) -> Bool {
  entry.by == person.role() and match entry.event {
    :finished(_, its, _) | :none_finished(its) | :held_up(its) => its == person.stage()
    :line_art(_, _) | :panels_added(_, _) | :sent_back(_, _, _) => false
  }
}

// The steps are those of `Stage.step`, with 0 for the line art.
spec fn reached_by(episode: Episode, step: Int) -> Int {
  match step {
    0 => episode.panels
    1 => episode.flats
    2 => episode.shading
    3 => episode.effects
    else => 0
  }
}

// How many more panels of the episode at `index` have this step after the event.
pub spec fn gain(event: Event, index: Int, step: Int) -> Int {
  match event {
    :line_art(its, episode) if its == index => reached_by(episode, step)
    :panels_added(its, count) if its == index and step == 0 => count
    :finished(its, stage, count) if its == index and stage.step == step => count
    :sent_back(its, rework, _)
      if its == index and rework.redo.step <= step <= rework.reached.step => -rework.count
    else => 0
  }
}

pub spec fn total(entries: [Entry], index: Int, step: Int) -> Int {
  entries.sum(entry => gain(entry.event, index, step))
}

pub spec fn episode_count(entries: [Entry]) -> Int {
  entries.count(entry => entry.event is :line_art(_, _))
}

// The panels of an episode that have this step, and not the next.
pub spec fn stopped_at(entries: [Entry], index: Int, step: Int) -> Int {
  total(entries, index, step) - total(entries, index, step + 1)
}

// Whether `count` is the fewest panels that the episode has ready for the stage, at any point
// between those two positions in the log.
pub spec fn is_least_ready(
  count: Int,
  entries: [Entry],
  from: Int,
  to: Int,
  index: Int,
  stage: Stage,
) -> Bool {
  require 0 <= from <= to <= entries.size

  (every at in from..=to { count <= stopped_at(entries[..at], index, stage.step - 1) })
    and any at in from..=to { count == stopped_at(entries[..at], index, stage.step - 1) }
}

// Whether an episode had that many panels ready on an evening, which no later entry has used.
pub spec fn has_unused(
  entries: [Entry],
  evening: Int,
  index: Int,
  stage: Stage,
  count: Int,
) -> Bool {
  every at in through(entries, evening).size..=entries.size {
    count <= stopped_at(entries[..at], index, stage.step - 1)
  }
}

pub spec fn can_follow(entries: [Entry], event: Event) -> Bool {
  match event {
    :line_art(index, _) => index == episode_count(entries)
    :panels_added(index, count) =>
      index < episode_count(entries) and total(entries, index, 0) + count <= 999
    :finished(index, stage, count) =>
      index < episode_count(entries) and count <= stopped_at(entries, index, stage.step - 1)
    :sent_back(index, rework, _) => index < episode_count(entries)
      and rework.count <= stopped_at(entries, index, rework.reached.step)
    :none_finished(_) | :held_up(_) => true
  }
}

pub spec fn is_playable(entries: [Entry]) -> Bool {
  every i, entry in entries { can_follow(entries[..i], entry.event) }
}

pub spec fn is_in_order(entries: [Entry]) -> Bool {
  every later in 0..entries.size {
    every earlier in 0..later { entries[earlier].day <= entries[later].day }
  }
}

// Whether the board has an episode for each line art, with the counts that the entries add up to.
pub spec fn is_board_of(episodes: [Episode], entries: [Entry]) -> Bool {
  episodes.size == episode_count(entries)
    and (every index, episode in episodes {
      every step in 0..=4 { reached_by(episode, step) == total(entries, index, step) }
    })
    and every entry in entries { (entry.event.index() else -1) < episodes.size }
}

// A log that's in order has the entries up to an evening first, and then the rest.
pub proof fn splits_at_evening(entries: [Entry], evening: Int, count: Size) {
  require count <= entries.size
  require every i, entry in entries { (i < count) == (entry.day <= evening) }
  claim through(entries, evening) == entries[..count]
    and after(entries, evening) == entries[count..]

  filter_all(entries[..count], entry => entry.day <= evening)
  filter_none(entries[count..], entry => entry.day <= evening)
  filter_join(entries[..count], entries[count..], entry => entry.day <= evening)
  filter_none(entries[..count], entry => entry.day > evening)
  filter_all(entries[count..], entry => entry.day > evening)
  filter_join(entries[..count], entries[count..], entry => entry.day > evening)
}

// A day's entries are all together.
pub proof fn day_is_run(entries: [Entry], day: Int, from: Size, to: Size) {
  require from <= to <= entries.size
  require every i, entry in entries {
    (i < from) == (entry.day < day) and (i < to) == (entry.day <= day)
  }

  claim through(entries, day - 1) == entries[..from] and on_day(entries, day) == entries[from..to]

  splits_at_evening(entries, day - 1, from)

  // The day has none of the entries before the run, all of those in it, and none after it.
  filter_none(entries[..from], entry => entry.day == day)
  filter_all(entries[from..to], entry => entry.day == day)
  filter_none(entries[to..], entry => entry.day == day)
  filter_join(entries[..from], entries[from..to], entry => entry.day == day)
  filter_join(entries[..to], entries[to..], entry => entry.day == day)
}

// What the episodes have left of their queues adds up to the day's.
pub proof fn adds_up_to_morning_queue(left: [Panels], entries: [Entry], stage: Stage, day: Int) {
  spec earlier = through(entries, day - 1)
  spec noted = on_day(entries, day)

  require left.size == episode_count(earlier)
  require every index, count in left { count == kept_of(earlier, noted, stage, index) }

  claim left.sum(count => count) == morning_queue_on(entries, stage, day)
}

// An entry changes no episode but its own.
pub proof fn other_episodes_stay(entries: [Entry], entry: Entry) {
  claim every index: Int {
    every step: Int {
      (entry.event.index() else -1) == index
        or stopped_at(entries + [entry], index, step) == stopped_at(entries, index, step)
    }
  }
}

// No stage is ahead of the one before it, and only an episode that has come has any panels.
proof fn stages_are_in_order(entries: [Entry], index: Int) {
  require is_playable(entries)

  claim every step in 0..=3 { stopped_at(entries, index, step) >= 0 }
  claim index < episode_count(entries) or every step in 0..=4 { total(entries, index, step) == 0 }

  if entries.size > 0 { stages_are_in_order(entries[..entries.size - 1], index) }
}

proof fn insertion_adds_its_gain(entries: [Entry], position: Size, entry: Entry) {
  require position <= entries.size

  spec longer = entries[..position] + [entry] + entries[position..]
  claim every index: Int {
    every step: Int {
      total(longer, index, step) == total(entries, index, step) + gain(entry.event, index, step)
    }
  }

  if entries.size > position {
    insertion_adds_its_gain(entries[..entries.size - 1], position, entry)
  }
}

// A count can be put in exactly when its episode has that many ready from there on.
pub proof fn count_fits(entries: [Entry], position: Size, entry: Entry) {
  require is_playable(entries) and position <= entries.size

  spec longer = entries[..position] + [entry] + entries[position..]
  claim if entry.event is :finished(index, stage, count) {
    is_playable(longer)
      == (index < episode_count(entries[..position]) and every at in position..=entries.size {
        count <= stopped_at(entries[..at], index, stage.step - 1)
      })
  }

  if entries.size > position and entry.event is :finished(index, stage, count) {
    (earlier, last) = (entries[..entries.size - 1], entries[entries.size - 1])
    count_fits(earlier, position, entry)
    stages_are_in_order(earlier, index)

    // The last entry can still follow exactly when it leaves that many ready.
    before_last = earlier[..position] + [entry] + earlier[position..]
    prove longer == before_last + [last]
    prove entries == earlier + [last]
    prove is_playable(longer) == (is_playable(before_last) and can_follow(before_last, last.event))
    prove episode_count(before_last) == episode_count(earlier)
    insertion_adds_its_gain(earlier, position, entry)
    prove can_follow(earlier, last.event)
    prove if count <= stopped_at(earlier, index, stage.step - 1) {
      can_follow(before_last, last.event) == (count <= stopped_at(entries, index, stage.step - 1))
    }

    prove every at in position..entries.size { entries[..at] == earlier[..at] }
  }
}

// A count can grow where it is only if its episode has the extra panels ready from there on.
pub proof fn raise_needs_panels(entries: [Entry], position: Size, raised: Entry) {
  require position < entries.size

  spec changed = entries[..position] + [raised] + entries[position + 1..]
  claim if is_playable(changed)
      and entries[position].event is :finished(index, stage, was)
      and raised.event is :finished(its, done, count)
      and (its, done) == (index, stage) {
    every at in position + 1..=entries.size {
      count - was <= stopped_at(entries[..at], index, stage.step - 1)
    }
  }

  if is_playable(changed) and raised.event is :finished(index, _, _) {
    stages_are_in_order(changed, index)
  }

  if entries.size > position + 1 {
    raise_needs_panels(entries[..entries.size - 1], position, raised)
  }
}

// Having been held up moves no panels, so no other entry relies on it.
pub proof fn held_up_can_go(entries: [Entry], held_up: Entry) {
  require held_up.event is :held_up(_) and is_playable(entries)

  spec rest = entries.filter(other => other != held_up)
  claim is_playable(rest)
  claim episode_count(rest) == episode_count(entries)
  claim every index: Int {
    every step in 0..=4 { total(rest, index, step) == total(entries, index, step) }
  }

  if entries.size > 0 { held_up_can_go(entries[..entries.size - 1], held_up) }
}

pub proof fn held_up_can_come(entries: [Entry], held_up: Entry, position: Size) {
  require held_up.event is :held_up(_) and is_playable(entries) and position <= entries.size

  spec longer = entries[..position] + [held_up] + entries[position..]
  claim is_playable(longer)
  claim episode_count(longer) == episode_count(entries)
  claim every index: Int {
    every step in 0..=4 { total(longer, index, step) == total(entries, index, step) }
  }

  if entries.size > position {
    held_up_can_come(entries[..entries.size - 1], held_up, position)
  }
}

// Putting an entry in leaves all the others as they were.
pub proof fn insertion_is_filtered_out(entries: [Entry], entry: Entry, position: Size) {
  require position <= entries.size

  spec longer = entries[..position] + [entry] + entries[position..]
  claim longer.filter(other => other != entry) == entries.filter(other => other != entry)
}

// A day on which someone logged nothing has no count and no hold-up of theirs.
pub proof fn silent_day_is_empty(entries: [Entry], person: Person, day: Int) {
  claim is_logged_on(entries, person, day)
    or (finished_on(entries, person, day) == 0 and not is_held_up_on(entries, person, day))
}

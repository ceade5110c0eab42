// What a log's entries add up to. Claims use these to judge the code that plays the log through,
// so they mustn't call that code, or one slip would change both. The lemmas about these are
// in lemmas/.
import ./board { Event }
import ./episode { Episode }
import ./journal { Entry }
import ./stage { Stage }
import ./team { Person }

pub spec fn through(entries: [Entry], evening: Int) -> [Entry] {
  entries.filter(entry => entry.day <= evening)
}

pub spec fn after(entries: [Entry], evening: Int) -> [Entry] {
  entries.filter(entry => entry.day > evening)
}

pub spec fn on_day(entries: [Entry], day: Int) -> [Entry] {
  entries.filter(entry => entry.day == day)
}

// The log with one more entry, at the end of its day.
pub spec fn with_entry(entries: [Entry], entry: Entry) -> [Entry] {
  through(entries, entry.day) + [entry] + after(entries, entry.day)
}

// The log with another event for the entry at `position`, which keeps its day and its person.
pub spec fn with_event(entries: [Entry], position: Size, event: Event) -> [Entry] {
  require position < entries.size

  entries[..position] + [Entry { ..entries[position], event }] + entries[position + 1..]
}

pub spec fn finished_in(event: Event, stage: Stage) -> Int {
  if event is :finished(_, its, count) and its == stage { count } else { 0 }
}

// Panels that were sent back to have this stage done again.
pub spec fn lost_in(event: Event, stage: Stage) -> Int {
  if event is :sent_back(_, rework, _) and rework.redo.step <= stage.step <= rework.reached.step {
    rework.count
  } else {
    0
  }
}

// Panels that were sent back while they were waiting for this stage.
pub spec fn withdrawn_in(event: Event, stage: Stage) -> Int {
  if event is :sent_back(_, rework, _) and rework.reached.step == stage.step - 1 {
    rework.count
  } else {
    0
  }
}

// Panels that joined this stage's queue.
spec fn supplied_in(event: Event, stage: Stage) -> Int {
  match event {
    :line_art(_, episode) => reached_by(episode, stage.step - 1) - reached_by(episode, stage.step)
    :panels_added(_, count) if stage == :flats => count
    :finished(_, its, count) if its.step == stage.step - 1 => count
    :sent_back(_, rework, _) if rework.redo == stage => rework.count
    else => 0
  }
}

pub spec fn queue_change(event: Event, stage: Stage) -> Int {
  supplied_in(event, stage) - finished_in(event, stage) - withdrawn_in(event, stage)
}

pub spec fn withdrawn_from(entries: [Entry], stage: Stage, index: Int) -> Int {
  entries.sum(entry => {
    if (entry.event.index() else -1) == index { withdrawn_in(entry.event, stage) } else { 0 }
  })
}

// What's left of one episode's queue, once the `noted` entries have sent panels back out of it. A
// return can't take more than the episode had there, since any others must have come later.
pub spec fn kept_of(earlier: [Entry], noted: [Entry], stage: Stage, index: Int) -> Int {
  max(stopped_at(earlier, index, stage.step - 1) - withdrawn_from(noted, stage, index), 0)
}

// The queue that a day began with, less any panels that were sent back out of it that day.
pub spec fn morning_queue_on(entries: [Entry], stage: Stage, day: Int) -> Int {
  earlier = through(entries, day - 1)
  range_list(0, episode_count(earlier))
    .sum(index => kept_of(earlier, on_day(entries, day), stage, index))
}

pub spec fn finished_by(entry: Entry, person: Person) -> Int {
  if entry.by == person.role() { finished_in(entry.event, person.stage()) } else { 0 }
}

// What the other person on their stage finished.
pub spec fn finished_beside(entry: Entry, person: Person) -> Int {
  if entry.by == person.role() { 0 } else { finished_in(entry.event, person.stage()) }
}

pub spec fn finished_on(entries: [Entry], person: Person, day: Int) -> Int {
  on_day(entries, day).sum(entry => finished_by(entry, person))
}

pub spec fn finished_beside_on(entries: [Entry], person: Person, day: Int) -> Int {
  on_day(entries, day).sum(entry => finished_beside(entry, person))
}

// One person's queue is their stage's, less what the other finished that day.
pub spec fn queue_on(entries: [Entry], person: Person, day: Int) -> Int {
  max(morning_queue_on(entries, person.stage(), day) - finished_beside_on(entries, person, day), 0)
}

pub spec fn lost_on(entries: [Entry], stage: Stage, day: Int) -> Int {
  on_day(entries, day).sum(entry => lost_in(entry.event, stage))
}

pub spec fn is_held_up_on(entries: [Entry], person: Person, day: Int) -> Bool {
  on_day(entries, day).any(entry => is_hold_up_of(entry, person))
}

pub spec fn is_hold_up_of(entry: Entry, person: Person) -> Bool {
  entry.by == person.role() and entry.event == :held_up(person.stage())
}

pub spec fn is_logged_on(entries: [Entry], person: Person, day: Int) -> Bool {
  on_day(entries, day).any(entry => is_logged_by(entry, person))
}

pub spec fn is_logged_by(entry: Entry, person: Person) -> Bool {
  entry.by == person.role() and match entry.event {
    :finished(_, its, _) | :none_finished(its) | :held_up(its) => its == person.stage()
    :line_art(_, _) | :panels_added(_, _) | :sent_back(_, _, _) => false
  }
}

// The steps are those of `Stage.step`, with 0 for the line art.
spec fn reached_by(episode: Episode, step: Int) -> Int {
  match step {
    0 => episode.panels
    1 => episode.flats
    2 => episode.shading
    3 => episode.effects
    else => 0
  }
}

// How many more panels of the episode at `index` have this step after the event.
pub spec fn gain(event: Event, index: Int, step: Int) -> Int {
  match event {
    :line_art(its, episode) if its == index => reached_by(episode, step)
    :panels_added(its, count) if its == index and step == 0 => count
    :finished(its, stage, count) if its == index and stage.step == step => count
    :sent_back(its, rework, _)
      if its == index and rework.redo.step <= step <= rework.reached.step => -rework.count
    else => 0
  }
}

pub spec fn total(entries: [Entry], index: Int, step: Int) -> Int {
  entries.sum(entry => gain(entry.event, index, step))
}

pub spec fn episode_count(entries: [Entry]) -> Int {
  entries.count(entry => entry.event is :line_art(_, _))
}

// The panels of an episode that have this step, and not the next.
pub spec fn stopped_at(entries: [Entry], index: Int, step: Int) -> Int {
  total(entries, index, step) - total(entries, index, step + 1)
}

// Whether `count` is the fewest panels that the episode has ready for the stage, at any point
// between those two positions in the log.
pub spec fn is_least_ready(
  count: Int,
  entries: [Entry],
  from: Int,
  to: Int,
  index: Int,
  stage: Stage,
) -> Bool {
  require 0 <= from <= to <= entries.size

  (every at in from..=to { count <= stopped_at(entries[..at], index, stage.step - 1) })
    and any at in from..=to { count == stopped_at(entries[..at], index, stage.step - 1) }
}

// Whether an episode had that many panels ready on an evening, which no later entry has used.
pub spec fn has_unused(
  entries: [Entry],
  evening: Int,
  index: Int,
  stage: Stage,
  count: Int,
) -> Bool {
  every at in through(entries, evening).size..=entries.size {
    count <= stopped_at(entries[..at], index, stage.step - 1)
  }
}

pub spec fn can_follow(entries: [Entry], event: Event) -> Bool {
  match event {
    :line_art(index, _) => index == episode_count(entries)
    :panels_added(index, count) =>
      index < episode_count(entries) and total(entries, index, 0) + count <= 999
    :finished(index, stage, count) =>
      index < episode_count(entries) and count <= stopped_at(entries, index, stage.step - 1)
    :sent_back(index, rework, _) => index < episode_count(entries)
      and rework.count <= stopped_at(entries, index, rework.reached.step)
    :none_finished(_) | :held_up(_) => true
  }
}

pub spec fn is_playable(entries: [Entry]) -> Bool {
  every i, entry in entries { can_follow(entries[..i], entry.event) }
}

pub spec fn is_in_order(entries: [Entry]) -> Bool {
  every later in 0..entries.size {
    every earlier in 0..later { entries[earlier].day <= entries[later].day }
  }
}

// Whether the board has an episode for each line art, with the counts that the entries add up to.
pub spec fn is_board_of(episodes: [Episode], entries: [Entry]) -> Bool {
  episodes.size == episode_count(entries)
    and (every index, episode in episodes {
      every step in 0..=4 { reached_by(episode, step) == total(entries, index, step) }
    })
    and every entry in entries { (entry.event.index() else -1) < episodes.size }
}

// What a log's entries add up to. Only claims use these, to judge the code that plays the log
// through, so they don't call it.
import ./board { Event }
import ./episode { Episode }
import ./journal { Entry }
import ./stage { Stage }

pub spec fn through(entries: [Entry], evening: Int) -> [Entry] {
  entries.filter(entry => entry.day <= evening)
}

pub spec fn after(entries: [Entry], evening: Int) -> [Entry] {
  entries.filter(entry => entry.day > evening)
}

pub spec fn finished_in(event: Event, stage: Stage) -> Int {
  if event is :finished(_, its, count) and its == stage { count } else { 0 }
}

// The steps are those of `Stage.step`, with 0 for the line art.
spec fn reached_by(episode: Episode, step: Int) -> Int {
  match step {
    0 => episode.panels
    1 => episode.flats
    2 => episode.shading
    3 => episode.effects
    else => 0
  }
}

// How many more panels of the episode at `index` have this step after the event.
pub spec fn gain(event: Event, index: Int, step: Int) -> Int {
  match event {
    :line_art(its, episode) if its == index => reached_by(episode, step)
    :finished(its, stage, count) if its == index and stage.step == step => count
    :sent_back(its, rework, _)
      if its == index and rework.redo.step <= step <= rework.reached.step => -rework.count
    else => 0
  }
}

pub spec fn total(entries: [Entry], index: Int, step: Int) -> Int {
  entries.sum(entry => gain(entry.event, index, step))
}

pub spec fn episode_count(entries: [Entry]) -> Int {
  entries.count(entry => entry.event is :line_art(_, _))
}

// The panels of an episode that have this step, and not the next.
pub spec fn stopped_at(entries: [Entry], index: Int, step: Int) -> Int {
  total(entries, index, step) - total(entries, index, step + 1)
}

pub spec fn can_follow(entries: [Entry], event: Event) -> Bool {
  match event {
    :line_art(index, _) => index == episode_count(entries)
    :finished(index, stage, count) =>
      index < episode_count(entries) and count <= stopped_at(entries, index, stage.step - 1)
    :sent_back(index, rework, _) => index < episode_count(entries)
      and rework.count <= stopped_at(entries, index, rework.reached.step)
    :none_finished(_) | :held_up(_) => true
  }
}

pub spec fn is_playable(entries: [Entry]) -> Bool {
  every i, entry in entries { can_follow(entries[..i], entry.event) }
}

pub spec fn is_in_order(entries: [Entry]) -> Bool {
  every later in 0..entries.size {
    every earlier in 0..later { entries[earlier].day <= entries[later].day }
  }
}

// Whether the board has an episode for each line art, with the counts that the entries add up to.
pub spec fn is_board_of(episodes: [Episode], entries: [Entry]) -> Bool {
  episodes.size == episode_count(entries)
    and (every index, episode in episodes {
      every step in 0..=4 { reached_by(episode, step) == total(entries, index, step) }
    })
    and every entry in entries { (entry.event.index() else -1) < episodes.size }
}

// A log that's in order has the entries up to an evening first, and then the rest.
pub proof fn splits_at_evening(entries: [Entry], evening: Int, count: Size) {
  require count <= entries.size
  require every i, entry in entries { (i < count) == (entry.day <= evening) }
  claim through(entries, evening) == entries[..count]
    and after(entries, evening) == entries[count..]

  filter_all(entries[..count], entry => entry.day <= evening)
  filter_none(entries[count..], entry => entry.day <= evening)
  filter_join(entries[..count], entries[count..], entry => entry.day <= evening)
  filter_none(entries[..count], entry => entry.day > evening)
  filter_all(entries[count..], entry => entry.day > evening)
  filter_join(entries[..count], entries[count..], entry => entry.day > evening)
}

// Having been held up moves no panels, so no other entry relies on it.
pub proof fn held_up_can_go(entries: [Entry], held_up: Entry) {
  require held_up.event is :held_up(_) and is_playable(entries)

  spec rest = entries.filter(other => other != held_up)
  claim is_playable(rest)
  claim episode_count(rest) == episode_count(entries)
  claim every index: Int {
    every step in 0..=4 { total(rest, index, step) == total(entries, index, step) }
  }

  if entries.size > 0 { held_up_can_go(entries[..entries.size - 1], held_up) }
}

pub proof fn held_up_can_come(entries: [Entry], held_up: Entry, position: Size) {
  require held_up.event is :held_up(_) and is_playable(entries) and position <= entries.size

  spec longer = entries[..position] + [held_up] + entries[position..]
  claim is_playable(longer)
  claim episode_count(longer) == episode_count(entries)
  claim every index: Int {
    every step in 0..=4 { total(longer, index, step) == total(entries, index, step) }
  }

  if entries.size > position {
    held_up_can_come(entries[..entries.size - 1], held_up, position)
  }
}

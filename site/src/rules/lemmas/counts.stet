// Lemmas about when a count can be put into a log, or raised. The last two only serve the others.
import ../journal { Entry }
import ../totals { can_follow, episode_count, gain, is_playable, stopped_at, total }

// An entry changes no episode but its own.
pub proof fn other_episodes_stay(entries: [Entry], entry: Entry) {
  claim every index: Int {
    every step: Int {
      (entry.event.index() else -1) == index
        or stopped_at(entries + [entry], index, step) == stopped_at(entries, index, step)
    }
  }
}

// A count can be put in exactly when its episode has that many ready from there on.
pub proof fn count_fits(entries: [Entry], position: Size, entry: Entry) {
  require is_playable(entries) and position <= entries.size

  spec longer = entries[..position] + [entry] + entries[position..]
  claim if entry.event is :finished(index, stage, count) {
    is_playable(longer)
      == (index < episode_count(entries[..position]) and every at in position..=entries.size {
        count <= stopped_at(entries[..at], index, stage.step - 1)
      })
  }

  if entries.size > position and entry.event is :finished(index, stage, count) {
    (earlier, last) = (entries[..entries.size - 1], entries[entries.size - 1])
    count_fits(earlier, position, entry)
    stages_are_in_order(earlier, index)

    // The last entry can still follow exactly when it leaves that many ready.
    before_last = earlier[..position] + [entry] + earlier[position..]
    prove longer == before_last + [last]
    prove entries == earlier + [last]
    prove is_playable(longer) == (is_playable(before_last) and can_follow(before_last, last.event))
    prove episode_count(before_last) == episode_count(earlier)
    insertion_adds_its_gain(earlier, position, entry)
    prove can_follow(earlier, last.event)
    prove if count <= stopped_at(earlier, index, stage.step - 1) {
      can_follow(before_last, last.event) == (count <= stopped_at(entries, index, stage.step - 1))
    }

    prove every at in position..entries.size { entries[..at] == earlier[..at] }
  }
}

// A count can grow where it is only if its episode has the extra panels ready from there on.
pub proof fn raise_needs_panels(entries: [Entry], position: Size, raised: Entry) {
  require position < entries.size

  spec changed = entries[..position] + [raised] + entries[position + 1..]
  claim if is_playable(changed)
      and entries[position].event is :finished(index, stage, was)
      and raised.event is :finished(its, done, count)
      and (its, done) == (index, stage) {
    every at in position + 1..=entries.size {
      count - was <= stopped_at(entries[..at], index, stage.step - 1)
    }
  }

  if is_playable(changed) and raised.event is :finished(index, _, _) {
    stages_are_in_order(changed, index)
  }

  if entries.size > position + 1 {
    raise_needs_panels(entries[..entries.size - 1], position, raised)
  }
}

// No stage is ahead of the one before it, and only an episode that has come has any panels.
proof fn stages_are_in_order(entries: [Entry], index: Int) {
  require is_playable(entries)

  claim every step in 0..=3 { stopped_at(entries, index, step) >= 0 }
  claim index < episode_count(entries) or every step in 0..=4 { total(entries, index, step) == 0 }

  if entries.size > 0 { stages_are_in_order(entries[..entries.size - 1], index) }
}

// Wherever an entry is put in, it adds the same to each total.
proof fn insertion_adds_its_gain(entries: [Entry], position: Size, entry: Entry) {
  require position <= entries.size

  spec longer = entries[..position] + [entry] + entries[position..]
  claim every index: Int {
    every step: Int {
      total(longer, index, step) == total(entries, index, step) + gain(entry.event, index, step)
    }
  }

  if entries.size > position {
    insertion_adds_its_gain(entries[..entries.size - 1], position, entry)
  }
}

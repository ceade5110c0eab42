// Lemmas for `Journal.set_held_up`, which changes the log without playing it through again.
import ../journal { Entry }
import ../totals { episode_count, is_playable, total }

// Having been held up moves no panels, so no other entry relies on it.
pub proof fn held_up_can_go(entries: [Entry], held_up: Entry) {
  require held_up.event is :held_up(_) and is_playable(entries)

  spec rest = entries.filter(other => other != held_up)
  claim is_playable(rest)
  claim episode_count(rest) == episode_count(entries)
  claim every index: Int {
    every step in 0..=4 { total(rest, index, step) == total(entries, index, step) }
  }

  if entries.size > 0 { held_up_can_go(entries[..entries.size - 1], held_up) }
}

// Nor does it rely on any other, so it can be put in anywhere.
pub proof fn held_up_can_come(entries: [Entry], held_up: Entry, position: Size) {
  require held_up.event is :held_up(_) and is_playable(entries) and position <= entries.size

  spec longer = entries[..position] + [held_up] + entries[position..]
  claim is_playable(longer)
  claim episode_count(longer) == episode_count(entries)
  claim every index: Int {
    every step in 0..=4 { total(longer, index, step) == total(entries, index, step) }
  }

  if entries.size > position {
    held_up_can_come(entries[..entries.size - 1], held_up, position)
  }
}

// Putting an entry in leaves all the others as they were.
pub proof fn insertion_is_filtered_out(entries: [Entry], entry: Entry, position: Size) {
  require position <= entries.size

  spec longer = entries[..position] + [entry] + entries[position..]
  claim longer.filter(other => other != entry) == entries.filter(other => other != entry)
}

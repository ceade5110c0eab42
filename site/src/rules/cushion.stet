// The cushion is the run of complete episodes that could come out with no more work.

// `is_complete` has an item for each episode, and the one at `next` is the next to come out.
// Readers can't skip an episode, so one that's complete doesn't count if it's behind one that
// isn't.
pub fn cushion(is_complete: [Bool], next: Size) -> Size {
  // It never promises an episode that isn't there.
  claim if result > 0 {
    next + result <= is_complete.size and every i in 0..next + result { is_complete[i] }
  }

  // It leaves none out, since the team couldn't release one more.
  claim next + result >= is_complete.size or any i in 0..=next + result { not is_complete[i] }

  first_gap = is_complete.find(false) else is_complete.size
  max(first_gap - next, 0)
}

expect cushion([], 0) == 0
expect cushion([true, true, true, false], 1) == 2
expect cushion([true, false, true, true], 0) == 1
expect cushion([false, true, true], 1) == 0
expect cushion([true], 3) == 0

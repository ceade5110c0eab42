// The board is every episode whose line art has come, oldest first. An event is a change to it.
// The rules know an episode by its index on the board, and only the page shows its number.
import ./episode { Episode, Panels, PositivePanels, Rework, max_panels }
import ./stage { Stage }
import ./totals { queue_change }

pub type Event =
  // Any stages that the episode already has were finished before the log began.
  | line_art(index: Size, episode: Episode)
  | finished(index: Size, stage: Stage, count: Panels)
  | sent_back(index: Size, rework: Rework, note: Text)
  // Someone worked, and no panel was ready by the evening.
  | none_finished(stage: Stage)
  // Someone had to wait for something that the board can't show, such as the author's notes.
  | held_up(stage: Stage)
  // Uncolored panels that came after the episode's line art.
  | panels_added(index: Size, count: PositivePanels)

// Why an event can't happen. `available` is how many panels it could have had.
pub type Obstacle =
  | no_line_art(index: Size)
  | line_art_out_of_order(index: Size)
  | too_few_ready(index: Size, stage: Stage, available: Panels)
  | too_few_to_send_back(index: Size, reached: Stage, available: Panels)
  | too_many_panels(index: Size, available: Panels)

pub fn Event.index(self) -> Size? {
  match self {
    :line_art(index, _) | :panels_added(index, _) => index
    :finished(index, _, _) | :sent_back(index, _, _) => index
    :none_finished(_) | :held_up(_) => none
  }
}

// The stage whose count or hold-up this is.
pub fn Event.logged_stage(self) -> Stage? {
  match self {
    :finished(_, stage, _) | :none_finished(stage) | :held_up(stage) => stage
    :line_art(_, _) | :panels_added(_, _) | :sent_back(_, _, _) => none
  }
}

// The count of the extra panels, if `other` is this same count with more.
pub fn Event.raised_to(self, other: Event) -> Event? {
  claim if result is some(extra) {
    self is :finished(index, stage, was)
      and other is :finished(_, _, count)
      and count > was
      and other == :finished(index, stage, count)
      and extra == :finished(index, stage, count - was)
  }

  (:finished(index, stage, was), :finished(its, done, count)) = (self, other) else return none
  if (its, done) != (index, stage) or count <= was { return none }
  :finished(index, stage, count - was)
}

pub fn apply(edit board: List<Episode>, event: Event) {
  claim if fails { identical(board, old board) }
  claim board.size >= old board.size
  claim every i, before in old board { event.index() == i or board[i] == before }

  // The only way to lose a stage is to be sent back for it.
  claim every i, before in old board {
    every stage: Stage {
      board[i].finished(stage) >= before.finished(stage)
        or (event is :sent_back(_, rework, _) and rework.undoes(stage))
    }
  }

  // Panels that are sent back come off their own episode, for just the stages that are redone.
  claim if succeeds and event is :sent_back(index, rework, _) {
    every stage: Stage {
      lost = if rework.redo.step <= stage.step <= rework.reached.step { rework.count } else { 0 }
      board[index].finished(stage) == (old board)[index].finished(stage) - lost
    }
  }

  // A count that's accepted adds just that many panels, to just that stage of its episode.
  claim if succeeds and event is :finished(index, done, count) {
    every stage: Stage {
      added = if stage == done { count } else { 0 }
      board[index].finished(stage) == (old board)[index].finished(stage) + added
    }
  }

  // Only line art adds an episode.
  claim if succeeds and event is :line_art(_, episode) {
    board == old board + [episode]
  } else {
    board.size == old board.size
  }

  // Only added panels change an episode's size, and they come with no stage finished.
  claim every i, before in old board {
    if succeeds and event is :panels_added(index, count) and index == i {
      board[i].panels == before.panels + count
        and every stage: Stage { board[i].finished(stage) == before.finished(stage) }
    } else {
      board[i].panels == before.panels
    }
  }

  // Every panel that joins or leaves a queue is accounted for.
  claim if succeeds {
    every stage: Stage {
      queue(board, stage) == queue(old board, stage) + queue_change(event, stage)
    }
  }

  // An event is refused only if it's out of turn, or its episode hasn't the panels or the room.
  claim succeeds == match event {
    :line_art(index, _) => index == old board.size
    :panels_added(index, count) =>
      index < old board.size and (old board)[index].panels + count <= 999
    :finished(index, stage, count) =>
      index < old board.size and count <= (old board)[index].ready_for(stage)
    :sent_back(index, rework, _) =>
      index < old board.size and rework.count <= (old board)[index].stopped_after(rework.reached)
    :none_finished(_) | :held_up(_) => true
  }

  match event {
    :line_art(index, episode) => {
      if index != board.size { fail Obstacle.line_art_out_of_order(index) }
      board.push(episode)
    }
    :panels_added(index, count) => {
      if index >= board.size { fail Obstacle.no_line_art(index) }
      if not board[index].add_panels(count) {
        fail Obstacle.too_many_panels(index, max_panels - board[index].panels)
      }
    }
    :finished(index, stage, count) => {
      if index >= board.size { fail Obstacle.no_line_art(index) }
      if not board[index].finish(stage, count) {
        fail Obstacle.too_few_ready(index, stage, board[index].ready_for(stage))
      }
    }
    :sent_back(index, rework, _) => {
      if index >= board.size { fail Obstacle.no_line_art(index) }
      if not board[index].send_back(rework) {
        available = board[index].stopped_after(rework.reached)
        fail Obstacle.too_few_to_send_back(index, rework.reached, available)
      }
    }
    :none_finished(_) | :held_up(_) => {}
  }
}

// How many panels a stage could start on, in all the episodes together.
pub fn queue(board: [Episode], stage: Stage) -> Int {
  board.sum(episode => episode.ready_for(stage))
}

// The same queue, as a count for each episode.
pub fn ready_by_episode(board: [Episode], stage: Stage) -> List<Panels> {
  claim result.sum(panels => panels) == queue(board, stage)

  board.map(episode => episode.ready_for(stage))
}

pub data Share { index: Size, count: Panels }

spec fn has_all_ready(shares: [Share], ready: [Panels], index: Size) -> Bool {
  require index < ready.size

  ready[index] == 0 or shares.has(Share { index, count: ready[index] })
}

// Shares a day's count among the episodes, oldest first, as far as they have panels `ready`.
pub fn oldest_first(ready: [Panels], count: Size) -> List<Share> {
  claim result.sum(share => share.count) == min(count, ready.sum(panels => panels))
  claim every share in result {
    share.index < ready.size and 1 <= share.count <= ready[share.index]
  }

  // The shares are in order, so no episode has two.
  claim every later in 0..result.size {
    every earlier in 0..later { result[earlier].index < result[later].index }
  }

  // An episode gets a share only once every older one has got all that it has ready.
  claim every share in result {
    every older in 0..share.index { has_all_ready(result, ready, older) }
  }

  var shares = List<Share>(), left = count
  for index, panels in ready {
    invariant left == max(count - ready[..index].sum(it => it), 0)

    // While any of the count is left, no episode has been passed over.
    invariant left == 0 or every older in 0..index { has_all_ready(shares, ready, older) }

    taken = min(left, panels)
    if taken > 0 { shares.push(Share { index, count: taken }) }
    left -= taken
  }

  shares
}

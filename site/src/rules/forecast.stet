// Plays the coming days through, by the same rules as the log, to find when each episode is done.
import ./board
import ./episode { Episode, Panels }
import ./pace { one_panel }
import ./series { Series }
import ./stage { ByStage, Stage, by_stage }
import ./team { Person, Team }

pub type Finish = already | on(day: Int) | out_of_sight

pub fn Finish.is_by(self, deadline: Int) -> Bool {
  match self {
    :already => true
    :on(day) => day <= deadline
    :out_of_sight => false
  }
}

// `finishes` has an item for each episode that's on the board, or whose line art is expected.
pub data Forecast { finishes: List<Finish> }

pub fn Forecast.finish_of(self, index: Size) -> Finish { @finishes.get(index) else :out_of_sight }

// `rate` is in thousandths of a panel a work day, after allowing for the panels that come back.
// `first_day` is the first whose work isn't in the log yet.
pub data Worker { person: Person, rate: Size, first_day: Int }

fn Worker.works_on(self, team: Team, day: Int) -> Bool {
  day >= @first_day and team.works_on(@person, day)
}

// Everyone on one stage. `queue_left` is what each episode has left of this morning's queue, and
// has no item for one whose line art has come since.
pub data Crew { workers: List<Worker>, queue_left: List<Panels> }

// The sum of the rates of whoever works that day, or none if nobody does.
fn Crew.rate_on(self, team: Team, day: Int) -> Size? {
  at_work = @workers.filter(worker => worker.works_on(team, day))
  if at_work.is_empty() { none } else { at_work.sum(worker => worker.rate) }
}

// Panels that came today are on the board already, but have to wait until tomorrow.
fn Crew.ready_today(self, ready: [Panels]) -> List<Panels> {
  List.filled_by(ready.size, index => min(ready[index], @queue_left.get(index) else 0))
}

pub data Start { today: Int, episodes: List<Episode>, next_line_art: Int, crews: ByStage<Crew> }

// Every episode on the board has a finish, and those that are complete already are just the
// board's.
pub spec fn is_true_to(finishes: [Finish], episodes: [Episode]) -> Bool {
  finishes.size >= episodes.size and every i, finish in finishes {
    (finish == :already) == (i < episodes.size and episodes[i].is_complete())
  }
}

pub fn project(series: Series, start: Start, through: Int) -> Forecast {
  claim is_true_to(result.finishes, start.episodes)

  // Any other finish is on a day when someone works on effects, and hasn't logged it yet.
  claim every finish in result.finishes {
    if finish is :on(day) {
      start.today <= day <= through and any worker in start.crews.effects.workers {
        worker.first_day <= day and series.team.works_on(worker.person, day)
      }
    }
  }

  var episodes = copy start.episodes
  var finishes = episodes.map(it => if it.is_complete() { Finish.already } else { :out_of_sight })
  var part_done = by_stage(_ => 0), next_line_art = start.next_line_art
  for day in start.today..=through {
    // Nothing is sent back in a forecast, so a complete episode stays so.
    invariant every i, episode in start.episodes {
      not episode.is_complete() or episodes[i].is_complete()
    }

    // The last stage goes first, so that each has only the panels that were there in the morning.
    for stage in reverse Stage.all {
      crew = start.crews.of(stage)
      rate = crew.rate_on(series.team, day) else continue

      var ready = board.ready_by_episode(episodes, stage)
      if day == start.today { ready = crew.ready_today(ready) }

      // Part of a panel carries over to the next day, but time spent waiting can't be saved up.
      effort = part_done.of(stage) + rate
      runs_out = effort / one_panel >= ready.sum(panels => panels)
      part_done.of(stage) = if runs_out { 0 } else { effort % one_panel }
      for index in work(edit episodes, stage, ready, effort / one_panel) {
        finishes[index] = :on(day)
      }
    }

    if day == next_line_art {
      episodes.push(Episode.of(series.usual_panels, 0, 0, 0) else panic("an episode has panels"))
      finishes.push(:out_of_sight)
      next_line_art += series.line_art_days
    }
  }

  Forecast { finishes }
}

// Finishes up to `count` of the panels that are `ready`, and returns the indexes of the episodes
// which that completes.
fn work(edit episodes: List<Episode>, stage: Stage, ready: [Panels], count: Size) -> List<Size> {
  proved require ready.size == episodes.size
  proved require every i, panels in ready { panels <= episodes[i].ready_for(stage) }
  claim episodes.size == old episodes.size
  claim every i, before in old episodes { not before.is_complete() or episodes[i].is_complete() }
  claim every index in result {
    index < episodes.size
      and episodes[index].is_complete()
      and not (old episodes)[index].is_complete()
  }

  claim stage == :effects or result.is_empty()
  claim never panics

  var completed = List<Size>()
  shares = board.oldest_first(ready, count)
  for i, share in shares {
    // The episodes whose shares are still to come are as they were.
    invariant every j in i..shares.size {
      episodes[shares[j].index] == (old episodes)[shares[j].index]
    }

    edit episode = episodes[share.index]
    if not episode.finish(stage, share.count) { panic("a share is of panels that are ready") }
    if episode.is_complete() { completed.push(share.index) }
  }

  completed
}

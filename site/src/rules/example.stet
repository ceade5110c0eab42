// A made-up team with five weeks behind them, so that a first visit has something to show.
import random
import ./board { Event }
import ./days { Day }
import ./episode { Episode, Panels, Rework }
import ./journal { Entry, Journal }
import ./schedule { Schedule }
import ./series { Series }
import ./stage { ByStage, Stage }
import ./studio { Studio }
import ./team { Colorist, Team }

const days_logged = 35
const lengths: [Panels; 5] = [66, 62, 70, 64, 68]

// What each colorist really does in a day, give or take. The shader is a little too slow.
const usual_counts = ByStage<Int> { flats: 16, shading: 11, effects: 19 }

pub fn example_studio(today: Day) -> Studio {
  start = today - days_logged
  series = example_series(start)
  var journal = opening_journal(start - 1), rng = random.new(7)
  for offset in 0..days_logged {
    day = start + offset
    for stage in reverse Stage.all {
      if not series.team.works_on(:colorist(stage), day) { continue }
      count = usual_counts.of(stage) - 2 + rng.below(5)
      ready = board.ready_by_episode(journal.board_on(day), stage)
      for share in board.oldest_first(ready, count) {
        log(edit journal, day, :finished(share.index, stage, share.count))
      }
    }

    send_back_some(edit journal, day, offset)
    if offset % 7 == 4 {
      next = journal.board_on(day).size
      log(edit journal, day, :line_art(next, episode(lengths[offset / 7], 0, 0, 0)))
    }
  }

  Studio { series, journal, is_example: true }
}

fn example_series(start: Day) -> Series {
  work_days = Set.of<team.Weekday>([1, 2, 3, 4, 5])
  colorists = ByStage {
    flats: Colorist { name: "Haeun", guess: 15, work_days },
    shading: Colorist { name: "Minjun", guess: 14, work_days },
    effects: Colorist { name: "Seoyeon", guess: 18, work_days },
  }

  Series {
    title: "The Rooftop Post Office",
    first_number: 37,
    usual_panels: 66,
    line_art_days: 7,
    schedule: Schedule { first_release: start + 3, lead_days: 1, notice_weeks: 2 },
    team: Team { colorists },
  }
}

fn opening_journal(day: Day) -> Journal {
  var journal = Journal()
  for index in 0..4 {
    log(edit journal, day, :line_art(index, episode(64, 64, 64, 64)))
  }

  log(edit journal, day, :line_art(4, episode(66, 66, 46, 36)))
  log(edit journal, day, :line_art(5, episode(64, 8, 0, 0)))
  journal
}

table change_asked(offset: Int) -> (Stage, Str)? {
  9    => (:shading, "The moonlight comes from the wrong side")
  17   => (:flats, "The scarf should be red in the flashback")
  24   => (:effects, "Less glow on the lantern")
  31   => (:shading, "Faces are too dark in the rain scene")
  else => none
}

// Now and then, the author sends back five finished panels from the episode that's being worked on.
fn send_back_some(edit journal: Journal, day: Day, offset: Int) {
  (redo, note) = change_asked(offset) else return
  index = journal.board_on(day).find_last_where(it => it.effects >= 5) else return
  log(edit journal, day, :sent_back(index, Rework { count: 5, redo, reached: :effects }, note))
}

fn episode(panels: Panels, flats: Panels, shading: Panels, effects: Panels) -> Episode {
  Episode.of(panels, flats, shading, effects) else panic("the example's counts are in order")
}

fn log(edit journal: Journal, day: Day, event: Event) {
  journal.add(Entry { day, event }) catch _ { panic("the example keeps the rules") }
}

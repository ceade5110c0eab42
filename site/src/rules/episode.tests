fn counts(episode: Episode) -> (Int, Int, Int) { (episode.flats, episode.shading, episode.effects) }

fn half_done() -> Episode {
  Episode.of(60, 40, 25, 10) else panic("these counts are in order")
}

test "a stage can catch up with the one before it, but can't pass it" {
  var episode = half_done()
  expect not episode.finish(:shading, 16)
  expect episode.finish(:shading, 15)
  expect counts(episode) == (40, 40, 10)
}

test "finished panels that go back for shading keep their flats" {
  var episode = half_done()
  expect episode.send_back(Rework { count: 4, redo: :shading, reached: :effects })
  expect counts(episode) == (40, 21, 6)
}

test "panels that had no effects yet take no effects from the others" {
  var episode = half_done()
  expect episode.send_back(Rework { count: 4, redo: :flats, reached: :shading })
  expect counts(episode) == (36, 21, 10)
}

test "counts that are out of order aren't loaded" {
  expect Episode.from_stand_in(Counts { panels: 60, flats: 5, shading: 6 }) is none
  expect Episode.from_stand_in(Counts { panels: 0 }) is none
}

type Step = finish(Stage, u8) | send_back(Rework) | add_panels(PositivePanels)

// The model has a number for each panel, which says how many stages it has been through.
fn move_panels(edit panels: List<Int>, count: Int, from: Int, to: Int) -> Bool {
  if panels.count(step => step == from) < count { return false }
  for _ in 0..count {
    panels[panels.find(from) else panic("they were counted")] = to
  }

  true
}

test "the counts agree with following each panel by itself" (steps: List<Step>) {
  var episode = half_done()
  var panels = List.filled(10, 3) + List.filled(15, 2) + List.filled(15, 1) + List.filled(20, 0)
  for step in steps {
    match step {
      :finish(stage, count) => {
        expect episode.finish(stage, count)
          == move_panels(edit panels, count, Int(stage), Int(stage) + 1)
      }
      :send_back(rework) => {
        was_moved =
          move_panels(edit panels, rework.count, Int(rework.reached) + 1, Int(rework.redo))
        expect episode.send_back(rework) == was_moved
      }
      :add_panels(count) => {
        has_room = panels.size + count <= 999
        if has_room { panels.grow_by(count, 0) }
        expect episode.add_panels(count) == has_room
      }
    }

    expect episode.panels == panels.size
    expect counts(episode)
      == (panels.count(n => n >= 1), panels.count(n => n >= 2), panels.count(n => n == 3))
  }
}

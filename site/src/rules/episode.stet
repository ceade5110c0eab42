// How far one episode's panels have got. Two of the page's three rules are kept here.
import ./stage { Stage }

pub const max_panels = 999

pub type Panels = Int where 0 <= it <= max_panels

// A count that can't be 0, as of the panels that are added or sent back, or in a correction.
pub type PositivePanels = Int where 1 <= it <= max_panels, "Give a whole number from 1 to 999."

// Each stage's field counts the panels that have that stage finished.
pub type Episode {
  pub readonly panels: Panels,
  pub readonly flats: Panels,
  pub readonly shading: Panels,
  pub readonly effects: Panels,
}
  // A stage never has more panels finished than the stage before it.
  claim @effects <= @shading <= @flats <= @panels
  claim @panels >= 1

// Returns none if there are no panels, or if a stage is ahead of the one before it.
pub fn Episode.of(panels: Panels, flats: Panels, shading: Panels, effects: Panels) -> Episode? {
  claim (result is not none) == (panels >= 1 and effects <= shading <= flats <= panels)
  claim if result is some(made) {
    (made.panels, made.flats, made.shading, made.effects) == (panels, flats, shading, effects)
  }

  if panels < 1 or not (effects <= shading <= flats <= panels) { return none }
  Episode { panels, flats, shading, effects }
}

pub fn Episode.finished(self, stage: Stage) -> Panels {
  match stage {
    :flats => @flats
    :shading => @shading
    :effects => @effects
  }
}

pub fn Episode.is_complete(self) -> Bool {
  claim result == every stage: Stage { @finished(stage) == @panels }

  @effects == @panels
}

// The panels that this stage could start on now.
pub fn Episode.ready_for(self, stage: Stage) -> Panels {
  match stage {
    :flats => @panels - @flats
    :shading => @flats - @shading
    :effects => @shading - @effects
  }
}

// The panels that have this stage finished, and no later one.
pub fn Episode.stopped_after(self, stage: Stage) -> Panels {
  match stage {
    :flats => @flats - @shading
    :shading => @shading - @effects
    :effects => @effects
  }
}

// Returns false, and changes nothing, if fewer panels than that are ready for the stage.
pub fn Episode.finish(edit self, stage: Stage, count: Panels) -> Bool {
  claim result == (count <= old @ready_for(stage))
  claim @panels == old @panels
  claim every other: Stage {
    @finished(other) == old @finished(other) + if result and other == stage { count } else { 0 }
  }

  if count > @ready_for(stage) { return false }
  match stage {
    :flats => @flats += count
    :shading => @shading += count
    :effects => @effects += count
  }

  true
}

// Returns false, and changes nothing, if the episode would have too many panels.
pub fn Episode.add_panels(edit self, count: PositivePanels) -> Bool {
  claim result == (old @panels + count <= 999)
  claim @panels == old @panels + if result { count } else { 0 }

  // The new panels are uncolored, so even a complete episode is unfinished again.
  claim every stage: Stage { @finished(stage) == old @finished(stage) }
  claim if result { not @is_complete() }

  if @panels + count > max_panels { return false }
  @panels += count
  true
}

// Panels that had got as far as `reached`, and have to be done again starting with `redo`.
pub data Rework { count: Panels, redo: Stage, reached: Stage } where redo.step <= reached.step

pub fn Rework.undoes(self, stage: Stage) -> Bool { @redo.step <= stage.step <= @reached.step }

// Returns false, and changes nothing, if fewer panels than that had got exactly so far.
pub fn Episode.send_back(edit self, rework: Rework) -> Bool {
  claim result == (rework.count <= old @stopped_after(rework.reached))
  claim @panels == old @panels

  // Returned panels lose only the stages that must be redone.
  claim every stage: Stage {
    is_lost = result and rework.redo.step <= stage.step <= rework.reached.step
    @finished(stage) == old @finished(stage) - if is_lost { rework.count } else { 0 }
  }

  // Only the stage that redoes them finds more work in its queue, and that one gets them all.
  claim every stage: Stage {
    if result and stage == rework.redo {
      @ready_for(stage) == old @ready_for(stage) + rework.count
    } else {
      @ready_for(stage) <= old @ready_for(stage)
    }
  }

  if rework.count > @stopped_after(rework.reached) { return false }
  if rework.undoes(:effects) { @effects -= rework.count }
  if rework.undoes(:shading) { @shading -= rework.count }
  if rework.undoes(:flats) { @flats -= rework.count }
  true
}

// An episode is saved as its four counts, which are checked again as they're loaded.
pub data Counts { panels: Panels, flats: Panels = 0, shading: Panels = 0, effects: Panels = 0 }

pub Episode is StandIn {
  fn stand_in(self) -> Counts {
    Counts { panels: @panels, flats: @flats, shading: @shading, effects: @effects }
  }

  fn from_stand_in(take counts: Counts) -> Episode? {
    claim if result is some(episode) { episode.stand_in() == counts }

    Episode.of(counts.panels, counts.flats, counts.shading, counts.effects)
  }
}

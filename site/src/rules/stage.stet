// The three stages of coloring, in the order that every panel goes through them.

// `step` is how many stages a panel has been through once it has this one, and `source` is where
// the stage's work comes from.
pub table Stage | step: Int | label: Str | source: Str {
  flats         | 1         | "Flats"    | "line art"
  shading       | 2         | "Shading"  | "flats"
  effects       | 3         | "Effects"  | "shading"
}

// One value for each stage.
pub data ByStage<T> { flats: T, shading: T, effects: T }

pub fn ByStage.of(self, stage: Stage) -> edit T {
  match stage {
    :flats => @flats
    :shading => @shading
    :effects => @effects
  }
}

pub fn by_stage<T: Owned>(make: fn(Stage) -> T) -> ByStage<T> {
  ByStage { flats: make(:flats), shading: make(:shading), effects: make(:effects) }
}

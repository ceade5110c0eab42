// Who does each stage, and on which days.
import ./days { Day, weekday_of }
import ./stage { ByStage, Stage }

pub type Weekday = Int where 1 <= it <= 7
pub type DailyPanels = Int where 1 <= it <= 200, "Give a whole number from 1 to 200."

// `guess` is the pace that the page starts from, before it has any days to learn from.
pub data Colorist { name: Text, guess: DailyPanels, work_days: Set<Weekday> }
  where work_days.size >= 1

// Time off with no stage is the whole team's.
pub data TimeOff { stage: Stage?, from: Day, through: Day } where from <= through

pub data Team { colorists: ByStage<Colorist>, time_off: List<TimeOff> = [] }

pub fn Team.works_on(self, stage: Stage, day: Int) -> Bool {
  claim result
    == (@colorists.of(stage).work_days.has(weekday_of(day)) and every off in @time_off {
      day < off.from or day > off.through or (off.stage is some(other) and other != stage)
    })

  is_away = @time_off.any(off => (off.stage else stage) == stage and off.from <= day <= off.through)
  @colorists.of(stage).work_days.has(weekday_of(day)) and not is_away
}

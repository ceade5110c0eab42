// Puts the journal's entries and refusals into words.
import ./rules/board { Event, Obstacle }
import ./rules/episode { max_panels }
import ./rules/journal { Entry, Refusal }
import ./rules/series { Series }
import ./rules/stage { Stage }
import ./rules/studio { Conflict }
import ./words { short_date, span, stage_name }

pub fn describe(series: Series, event: Event) -> Text {
  match event {
    :line_art(index, episode) =>
      "line art for episode {series.number_of(index)}, {words.panels(episode.panels)}"
    :panels_added(index, count) =>
      "{words.panels(count)} added to episode {series.number_of(index)}"
    :finished(index, stage, count) =>
      "{stage_name(stage)} on {words.panels(count)} of episode {series.number_of(index)}"
    :sent_back(index, rework, _) => "{words.panels(rework.count)} of episode {series.number_of(index)} sent back for {stage_name(rework.redo)}"
    :none_finished(stage) => "no {stage_name(stage)} finished"
    :held_up(stage) => "{stage_name(stage)} held up"
  }
}

pub fn helper_name(series: Series, entry: Entry) -> Text? {
  series.team.bookings.first_where(booking => entry.belongs_to(booking))?.name
}

pub fn describe_entry(series: Series, entry: Entry) -> Text {
  name = helper_name(series, entry) else return describe(series, entry.event)
  "{describe(series, entry.event)} ({name})"
}

pub fn explain(series: Series, refusal: Refusal) -> Text {
  match refusal {
    :impossible(obstacle) => explain_obstacle(series, obstacle)
    :beyond_queue(stage, available) =>
      "{only(available)} ready for {stage_name(stage)}. {log_first(stage)}"
    :used_later(stage, available) => "{only(available)} left for {stage_name(stage)} that day, since later entries use the rest. Change those first, in the logbook."
    :relied_on(entry) => relies(series, entry)
    :needed_later(obstacle, entry) => "{explain_obstacle(series, obstacle)} {relies(series, entry)}"
    :out_of_date => "That entry has just been changed in another tab."
    :not_booked => explain_conflict(:out_of_date)
  }
}

pub fn explain_conflict(conflict: Conflict) -> Text {
  match conflict {
    :overlaps(other) => "{other.name} is booked for {stage_name(other.stage)} ({span(other.from, other.through)}), and a stage has one helper at a time."
    :leaves_out(booking, entry) => "{booking.name} has an entry for {short_date(entry.day)}, which would be outside the booking. Delete it first, in the logbook."
    :out_of_date => "That booking has just been changed in another tab."
  }
}

fn explain_obstacle(series: Series, obstacle: Obstacle) -> Text {
  match obstacle {
    :no_line_art(index) => "Episode {series.number_of(index)} had no line art by that day."
    :line_art_out_of_order(index) =>
      "Episode {series.number_of(index)} can’t come in before the one ahead of it."
    :too_few_ready(index, stage, available) =>
      "{only(available)} ready for {stage_name(stage)} in episode {series.number_of(index)}."
    :too_few_to_send_back(index, reached, available) => "{only(available)} done as far as {stage_name(reached)}, and no further, in episode {series.number_of(index)}."
    :too_many_panels(index, available) => "An episode can have {max_panels} panels, so episode {series.number_of(index)} has room for {available} more."
  }
}

fn relies(series: Series, entry: Entry) -> Text {
  "An entry for {short_date(entry.day)} relies on that: {describe_entry(series, entry)}. Change it first, in the logbook."
}

fn only(count: Int) -> Text {
  match count {
    0 => "No panels are"
    1 => "Only 1 panel is"
    else => "Only {count} panels are"
  }
}

fn log_first(stage: Stage) -> Text { "If there were more, log the {stage.source} first." }

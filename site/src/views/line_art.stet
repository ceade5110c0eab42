// The forms that add an episode when its line art comes in, and that correct it afterward.
import ../explain { explain }
import ../rules/days { Day, last_day }
import ../rules/episode { Counts, Episode, Panels }
import ../rules/journal { Entry }
import ../rules/series { EpisodeLength }
import ../store
import ../words { long_date }
import ./form_dialog { FormDialog }

pub view AddEpisode(day: Day, on.close) {
  var problem: Text? = none
  live index = store.journal.board_on(last_day).size

  fn save(episode: Episode) {
    store.add_entry(Entry { day, event: :line_art(@index, episode) }) catch refusal {
      @problem = explain(store.series, refusal)
      return
    }

    on.close()
  }

  <EpisodeForm
    title="Line art for episode {store.series.number_of(@index)}"
    counts={Counts { panels: store.series.usual_panels }}
    problem={edit @problem}
    on.save={save(value)}
    on.close={on.close()}
  />
}

// `seen` is the entry for the episode's line art, which is at `position` in the journal.
pub view EditEpisode(position: Size, seen: Entry, on.close) {
  var problem: Text? = none

  fn save(index: Size, episode: Episode) {
    store.correct_entry(position, seen, :line_art(index, episode)) catch refusal {
      @problem = explain(store.series, refusal)
      return
    }

    on.close()
  }

  if seen.event is :line_art(index, episode) {
    <EpisodeForm
      title="Edit episode {store.series.number_of(index)}"
      hint="This corrects what first came, on {long_date(seen.day)}, so the days since are judged afresh. For panels that came later, use “Add panels” on the desk."
      counts={episode.stand_in()}
      problem={edit @problem}
      on.save={save(index, value)}
      on.close={on.close()}
    />
  }
}

view EpisodeForm(
  title: Str,
  counts: Counts,
  edit problem: Text?,
  hint: Text? = none,
  on.save: Episode,
  on.close,
) {
  var panels = EpisodeLength.of(counts.panels)
  var flats: Panels? = counts.flats
  var shading: Panels? = counts.shading
  var effects: Panels? = counts.effects

  fn submit() {
    length = @panels else return
    episode = Episode.of(length, @flats else 0, @shading else 0, @effects else 0) else {
      @problem = "A stage can’t have more panels than the one before it, or than the episode has."
      return
    }

    on.save(episode)
  }

  <FormDialog
    title={title}
    accept="Save"
    problem={@problem}
    on.submit={submit()}
    on.close={on.close()}
  >
    if hint is some(text) { <p>{text}</p> }
    <label>"Panels" <input inputmode="numeric" required autofocus value={edit @panels}/></label>
    <fieldset>
      <legend>"Already colored when it was added"</legend>
      <div class="fields">
        <label>"With flats" <input inputmode="numeric" value={edit @flats}/></label>
        <label>"With shading" <input inputmode="numeric" value={edit @shading}/></label>
        <label>"With effects" <input inputmode="numeric" value={edit @effects}/></label>
      </div>
      <small class="muted">
        "This is for work from before the log. It doesn’t count toward a pace."
      </small>
    </fieldset>
  </FormDialog>
}

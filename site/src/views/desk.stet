// The episodes that haven't come out yet, with a tile for each of their panels.
import icons { Icon }
import ../calendar
import ../rules/days { Day }
import ../rules/episode { Episode }
import ../rules/journal { Entry }
import ../rules/stage { Stage }
import ../store
import ../trials
import ../words { long_date }
import ./add_panels { AddPanels }
import ./line_art { AddEpisode, EditEpisode }
import ./send_back { SendBack }

type Form =
  | add
  | correct(position: Size, seen: Entry)
  | send_back(index: Size)
  | add_panels(index: Size)

pub view Desk(day: Day) {
  var open: Form? = none
  live episodes = store.journal.board_on(day)
  live next_index = store.series.schedule.next_index(store.series.schedule.upcoming_week(day))
  live shown = List
    .filled_by(@episodes.size, index => index)
    .filter(index => index >= @next_index or not @episodes[index].is_complete())

  fn correct(index: Size) {
    position = store.journal.line_art_position(index) else return
    @open = :correct(position, store.journal.entries[position])
  }

  <section class="frame">
    <h2 class="caption">"On the desk"</h2>
    <ul class="key">
      <li><span class="tile"></span>"Line art"</li>
      for stage in Stage.all {
        <li><span class="tile" data-stage={stage}></span>{stage.label}</li>
      }
    </ul>
    <div class="episodes">
      for index in @shown {
        <EpisodeCard
          index={index}
          episode={@episodes[index]}
          is_today={day == calendar.today}
          on.edit={correct(index)}
          on.send_back={@open = :send_back(index)}
          on.add_panels={@open = :add_panels(index)}
        />
      }
      <button class="plain add" on.click={@open = :add}>
        <Icon name={icons.plus}/>"Add line art"
      </button>
    </div>
    match @open {
      some(:add) => <AddEpisode day={day} on.close={@open = none}/>
      some(:correct(position, seen)) => <EditEpisode
        position={position}
        seen={seen}
        on.close={@open = none}
      />
      some(:send_back(index)) => if @episodes.get(index) is some(episode) {
        <SendBack day={day} index={index} episode={episode} on.close={@open = none}/>
      }
      some(:add_panels(index)) => <AddPanels day={day} index={index} on.close={@open = none}/>
      none => {}
    }
  </section>
}

view EpisodeCard(
  index: Size,
  episode: Episode,
  is_today: Bool,
  on.edit,
  on.send_back,
  on.add_panels,
) {
  live number = store.series.number_of(index)
  live week = store.series.schedule.week_of(index)
  live deadline = store.series.schedule.deadline(@week)
  live finish = trials.ahead.forecast.finish_of(index)

  <article id="episode-{@number}" class.complete={episode.is_complete()}>
    <header>
      <h3>"Episode {@number}"</h3>
      <small>"Comes out {long_date(store.series.schedule.release_day(@week))}"</small>
    </header>
    <div class="tiles" aria-hidden="true">
      for panel in 0..episode.panels {
        <span
          class="tile"
          data-stage={Stage.all.last_where(stage => panel < episode.finished(stage))}
        ></span>
      }
    </div>
    <p class="counts">
      "Of {episode.panels}: {episode.flats} flats, {episode.shading} shading, {episode.effects} effects"
    </p>
    if is_today {
      <p class="progress" class.danger={not @finish.is_by(@deadline)}>
        {words.progress(@finish, @deadline)}
      </p>
    }
    <footer>
      <button
        class="small"
        aria-label="Send back panels of episode {@number}"
        disabled={episode.flats == 0}
        on.click={on.send_back()}
      >
        <Icon name={icons.corner_up_left}/>"Send back"
      </button>
      <button class="small" aria-label="Add panels to episode {@number}" on.click={on.add_panels()}>
        <Icon name={icons.plus}/>"Add panels"
      </button>
      <button class="small ghost" aria-label="Edit episode {@number}" on.click={on.edit()}>
        <Icon name={icons.pencil}/>"Edit"
      </button>
    </footer>
  </article>
}

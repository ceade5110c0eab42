// Every entry in the journal, newest first, to look through and to put right.
import fields
import icons { Icon }
import locale
import time
import extra/data_table { DataTable, column }
import widgets/toasts
import ../explain { describe_entry, explain, helper_name }
import ../rules/days { date_of }
import ../rules/journal { Entry }
import ../rules/series { Series }
import ../rules/stage { Stage }
import ../store
import ../words { short_date, stage_name }
import ./line_art { EditEpisode }
import ./recount { Recount }
import ./refusal { show_refusal }
import ./single_click { SingleClickButton }

pub data Row {
  position: Size,
  date: time.Date,
  work: Text,
  stage: Stage?,
  episode: Int? = none,
  panels: Int? = none,
  details: Text = "",
}

pub Row is fields.Fields

fn row_of(series: Series, position: Size, entry: Entry) -> Row {
  episode = entry.event.index().map(index => series.number_of(index))
  helper = helper_name(series, entry).map(name => "{name}, helper") else ""
  row = Row {
    position,
    date: date_of(entry.day),
    work: "",
    stage: entry.event.logged_stage(),
    episode,
    details: helper,
  }

  match entry.event {
    :line_art(_, art) => {
      details = if art.flats == 0 {
        ""
      } else {
        "Came with {art.flats} flats, {art.shading} shading, {art.effects} effects"
      }

      Row { ..row, work: "Line art", panels: art.panels, details }
    }
    :panels_added(_, count) => Row { ..row, work: "Panels added", panels: count }
    :finished(_, stage, count) => Row { ..row, work: stage.label, panels: count }
    :sent_back(_, rework, note) => {
      lost = Stage.all.filter(stage => rework.undoes(stage)).map(stage_name).join(", ")
      Row { ..row, work: "Sent back", panels: rework.count, details: "Redo {lost}. {note}".trim() }
    }
    :none_finished(stage) => Row {
      ..row,
      work: stage.label,
      panels: 0,
      details: noting(helper, "None finished"),
    }
    :held_up(stage) => Row { ..row, work: stage.label, details: noting(helper, "Held up") }
  }
}

fn noting(helper: Str, note: Str) -> Text {
  if helper.is_empty() { note } else { "{helper}. {note}" }
}

pub view Logbook() {
  var editing: (Size, Entry)? = none
  live entries = store.journal.entries
  live rows = List.filled_by(@entries.size, i => row_of(store.series, i, @entries[i])).reversed()
  live columns = [
    column("date", "Date"),
    column("work", "Work", filter: true),
    column("episode", "Episode"),
    column("panels", "Panels"),
    column("details", "Details", sortable: false, cell_class: "wrap"),
    data_table.actions_column("Actions", width: 96),
  ]
  live table = data_table.table(@rows, row => "{row.position}", @columns)

  <section class="frame">
    <h2 class="caption">"Every entry"</h2>
    <DataTable table={@table} label="Logbook" empty="Nothing has been logged yet.">
      view cell(row, field) {
        if field == "date" {
          {locale.date(row.date)}
        } else if field == "work" {
          <span class="work" data-stage={row.stage}>{row.work}</span>
        } else if field != "actions" {
          "{@table.cell_text(row, field)}"
        } else if @entries.get(row.position) is some(entry) {
          <Actions
            position={row.position}
            entry={entry}
            on.edit={@editing = (row.position, entry)}
          />
        }
      }
    </DataTable>
    if @editing is some((position, seen)) {
      if seen.event is :line_art(_, _) {
        <EditEpisode position={position} seen={seen} on.close={@editing = none}/>
      } else {
        <Recount position={position} seen={seen} on.close={@editing = none}/>
      }
    }
  </section>
}

view Actions(position: Size, entry: Entry, on.edit) {
  live name = "{describe_entry(store.series, entry)}, {short_date(entry.day)}"

  fn remove() {
    removed = copy @name
    store.remove_entry(position, entry) catch refusal {
      return show_refusal(explain(store.series, refusal))
    }

    toasts.show("Deleted {removed}.")
  }

  <div class="actions">
    if entry.event.index() is not none {
      <button
        class="ghost icon small"
        aria-label="Correct {@name}"
        data-tip="Correct"
        on.click={on.edit()}
      >
        <Icon name={icons.pencil}/>
      </button>
    }
    <SingleClickButton
      class="ghost icon small"
      aria-label="Delete {@name}"
      data-tip="Delete"
      on.press={remove()}
    >
      <Icon name={icons.trash_2}/>
    </SingleClickButton>
  </div>
}

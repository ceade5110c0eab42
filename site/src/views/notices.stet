// What the person should know before they rely on the figures.
import ../calendar
import ../findings
import ../rules/outlook { overdue_line_art }
import ../rules/stage { Stage }
import ../store
import ../words { long_date, short_date, work_label, work_name }
import ./backup { download, save_backup }
import ./sections { go_to_tally }
import ./settings { NewLog }

pub view Notices() {
  var is_starting = false
  live overdue = overdue_line_art(store.series, store.journal, calendar.today)

  if store.is_unreadable {
    <div class="notice urgent" role="alert">
      <p>
        <b>"The log in this browser couldn’t be read."</b>
        " Download it before you go on, in case it can be mended."
      </p>
      <button class="small" on.click={download(store.saved_text())}>"Download it"</button>
    </div>
  }
  if store.has_save_failed {
    <div class="notice urgent" role="alert">
      <p>
        <b>"This browser wouldn’t save the last change."</b>
        " It will be lost when the page closes."
      </p>
      <button class="small" on.click={save_backup()}>"Download the log"</button>
    </div>
  }
  if store.is_example {
    <div class="notice">
      <p>
        <b>"This is an example team."</b>
        " Log a count, send panels back or plan a break, and watch the cushion."
      </p>
      <button class="primary small" on.click={@is_starting = true}>"Start your own log"</button>
    </div>
  }
  <MissingEvenings/>
  if @overdue is some(art) {
    <div id="overdue" class="notice">
      <p>
        <b>
          "Line art for episode {store.series.number_of(art.index)} was expected on "
          "{long_date(art.due)}, {words.days(calendar.today - art.due)} ago."
        </b>
        " The forecast assumes that it comes tonight."
      </p>
    </div>
  }
  if @is_starting { <NewLog on.close={@is_starting = false}/> }
}

view MissingEvenings() {
  live missing = Stage.all
    .flat_map(stage => findings.readings.of(stage).people())
    .map(record => (record.person, record.missing_evenings(calendar.today)))

  if @missing.any(((_, evenings)) => not evenings.is_empty()) {
    <div id="behind" class="notice">
      <p>
        <b>"A work day has no count."</b>
        " Until it’s logged, its panels stay in the queue. That sets the forecast back, and can lower a pace."
      </p>
      <ul>
        for i, (person, evenings) in @missing key i {
          oldest = evenings.first() else continue
          more = evenings.size - 1
          <li>
            <span>
              "{work_label(person)}: {long_date(oldest)}"
              if more > 0 { " and {more} more" }
            </span>
            <button
              class="primary small"
              aria-label="Open {short_date(oldest)} for {work_name(person)}"
              on.click={go_to_tally(oldest)}
            >
              "Open {short_date(oldest)}"
            </button>
          </li>
        }
      </ul>
    </div>
  }
}

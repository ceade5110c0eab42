// What the person should know before they rely on the figures.
import locale
import ../calendar
import ../rules/stage { Stage }
import ../store
import ../words { stage_name }
import ./backup { download, save_backup }
import ./settings { NewLog }

pub view Notices() {
  var is_starting = false
  live behind =
    Stage.all.filter(stage => store.readings.of(stage).has_fallen_silent(calendar.today))

  if store.is_unreadable {
    <div class="notice urgent" role="alert">
      <p>
        <b>"The log in this browser couldn’t be read."</b>
        " Download it before you go on, in case it can be mended."
      </p>
      <button class="small" on.click={download(store.saved_text())}>"Download it"</button>
    </div>
  }
  if store.has_save_failed {
    <div class="notice urgent" role="alert">
      <p>
        <b>"This browser wouldn’t save the last change."</b>
        " It will be lost when the page closes."
      </p>
      <button class="small" on.click={save_backup()}>"Download the log"</button>
    </div>
  }
  if store.is_example {
    <div class="notice">
      <p>
        <b>"This is an example team."</b>
        " Log a count, send panels back or plan a break, and watch the cushion."
      </p>
      <button class="primary small" on.click={@is_starting = true}>"Start your own log"</button>
    </div>
  }
  if not @behind.is_empty() {
    <div id="behind" class="notice">
      <p>
        <b>"The last work day has no count for {locale.list(@behind.map(stage_name))}."</b>
        " Until it’s logged, the forecast takes it that nothing was done."
      </p>
    </div>
  }
  if @is_starting { <NewLog on.close={@is_starting = false}/> }
}

// The log lives in one browser, so a file is how it's kept safe or moved to another.
import browser
import json
import uploads
import widgets/dialog
import widgets/toasts
import ../calendar
import ../rules/days { date_of }
import ../rules/studio { Studio }
import ../store

pub fn save_backup() { download(json.encode(store.studio)) }

pub fn download(text: Str) {
  Files.download(File([text], "buffer-log-{date_of(calendar.today)}.json"))
}

// Asks before a team's own log is replaced, and returns whether it was.
pub fn offer_to_replace(studio: Studio) -> Bool {
  is_agreed = store.is_example
    or await dialog.confirm(
      "Replace the log of {store.series.title}?",
      detail: "{studio.series.title} takes its place. To keep this one, save a backup first.",
      accept: "Replace the log",
      is_destructive: true,
    )

  if is_agreed { store.replace(studio) }
  is_agreed
}

pub view Restore(on.close) {
  var problem: Text? = none

  action restore(files: List<File>) {
    skip if running

    file = files.first() else return
    studio = json.try_decode<Studio>(await Files.read_text(file) else "") else {
      @problem = "That isn’t a backup from this page, or its counts don’t add up."
      return
    }

    @problem = none
    if await offer_to_replace(studio) {
      toasts.show("Restored {studio.series.title}.", kind: :success)
      await on.close()
    }
  }

  <dialog.Dialog aria-label="Restore a backup" on.close={on.close()}>
    <div class="stack">
      <h2>"Restore a backup"</h2>
      <uploads.DropZone class="empty" on.files={restore(value)}>
        <p>"Drop a backup here."</p>
        <uploads.FileButton accept=".json" multiple={false} on.files={restore(value)}>
          "Choose a file"
        </uploads.FileButton>
      </uploads.DropZone>
      if @problem is some(message) { <p class="alert danger" role="alert">{message}</p> }
      <div class="row"><button class="end" on.click={on.close()}>"Cancel"</button></div>
    </div>
  </dialog.Dialog>
}

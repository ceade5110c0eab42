# Webcomic Buffer Log

A coloring team's daily tally of panels. It shows how many complete episodes stand between them and
a missed release, names the first release at risk, and gives the latest week in which a planned break
would still help. It runs in the browser with no server, and keeps the log there.

It's written in Stet, whose pages are experimental. It has been tried only in Chromium.

    stet run --watch    # serves it at http://127.0.0.1:8080, and needs Node 22.15 or later
    stet test           # runs the tests, a few of them in Chromium
    stet prove          # proves the claims
    stet release        # writes the site to site/dist

## Using it

A first visit shows an example team to play with. **Start your own log** replaces it.

- **Tonight.** Each colorist or helper types how many panels they finished. The arrows go back to an evening
  that was missed. On the desk, add an episode when its line art comes in, add panels to one that has
  grown, or send panels back.
- **The chart** has the cushion at each week's deadline. Pick a week to plan or cancel a break.
- **Plan ahead.** Try other paces, add time off, or book a helper.
  - Only moving a slider starts a "What if". One that's away from the real pace stays where it was put.
    Once the two meet, whichever of them moved, it follows the real pace until it's moved again.
  - If either date of a booking or of time off isn't in today's year, both are given with their years.
- **Logbook.** Correct or delete any entry. Undo (Ctrl+Z) takes back the last 50 changes, until the
  page is reloaded or another tab saves. Ctrl+Z and Ctrl+Shift+Z give a message when they change the
  log, and do nothing while a slider has the focus.
- **The ⋯ menu** saves and restores a backup, which is also how to move the log to another device.

## Helpers

A helper is a freelancer who joins one stage for a while.

- **A booking** has a name, a stage, a first and a last day, its own weekdays and a guess of 1 to 200
  panels a day. The dates may be past. A stage has one helper at a time.
  - The name, guess and last day can be changed, and the booking removed, unless that would leave one
    of its entries outside it. A 0 and "Held up" are entries too.
  - The whole team's time off applies to a helper, and the colorist's own leave doesn't.
- **Logging.** On each evening of the booking, the stage's card has a place for the helper too. Both
  people draw on the one queue. The helper's Logbook rows carry their name.
- **Pace.** Each booking has its own, which starts at its guess and is learned as a colorist's is.
  Each person's day is judged by their own count, pace, work days and "Held up". Their queue is the
  morning's, less what the other finished that day, and never below 0. "Sent back" is one share for
  the stage, measured against both people's panels.
- **Missing evenings** go by that queue too, and each booking has its own line in the notice. So if a
  booking's last work day has no count, it's pointed out until it's settled or the booking is shortened.
- **The forecast** has each stage work at the sum of the paces of whoever works that day, less its share
  sent back. Today, someone who hasn't logged works on what the other has left of the morning's queue.
  There, as with a return, a count comes out of what its own episode had that morning.
  - The chart marks a week if a helper has a work day in the seven days that end on its release day.
  - The sliders and the bottleneck are about the regular colorists.
- **How long they're needed.** A new booking's form gives the fewest whole weeks, from 1 to 26, that
  leave no release at risk, or says that no number will do, or that none is at risk anyway. One week
  ends six days after the first day. It goes by the real paces, even while a slider is moved, and stops
  short of the stage's next booking.

## If we're slow

- **The cautious pace** is under each person's usual one, as "8.3 if slow". It's the average count of
  their three slowest full days in the last 14 days, today included, to the nearest tenth. With fewer
  than three it's their usual pace, and it's never above that. Each booking has its own.
  - A day with no entry is left out, and so is work on a day off. A logged 0 counts.
  - **Days of waiting are left out too,** including any with "Held up". The ticket doesn't say so, but
    the brief's rule is that they never lower an estimated pace, and counting one could only lower
    this one. So someone who mostly waits has the same figure twice.
- **The cautious date** is the last line of "First release at risk", as "If we're slow: Fri, May 7".
  It's the first release that the same forecast misses with everyone at their cautious pace, in the
  same 26 weeks, or "none in sight". It's shown even when it's the same as the answer above it, and is
  hidden while a slider is away from the real pace.
  - It's never later than the first release at risk. Parts of panels carry over from day to day, so a
    slightly slower pace can, by luck, have a whole panel more on the day that an episode is due. The
    line then gives the first release at risk.
- Neither is saved. The three answers, the chart, the desk and the suggested weeks for a helper go by
  the usual paces.

## Where the brief was silent

- **One regular colorist to a stage.** Two who share a stage for good log their sum.
- **Stages are redone in order.** Panels that go back for flats lose any shading and effects that
  they had, since a later stage can't be ahead of an earlier one.
- **Added panels** are uncolored, and dated to the evening that's shown. Like line art, they're first
  counted in the next morning's queue for flats. A complete episode that gains some is unfinished
  again. No episode can have more than 999 panels, and the next line art is expected on the same day.
  **Edit** corrects what first came instead, so the days since then are judged afresh.
- **A count for an earlier evening** changes no later entry. It goes to the oldest panels that those
  haven't used, and is refused if there are too few. It never moves later counts to other episodes, so
  if those have used all its panels, they have to be deleted and logged again.
- **Raising a count** is taken whenever the card would take the extra panels for that person, episode and
  evening. If it needs panels that were typed after it, it moves after them in the Logbook, with any
  entries that rely on it.
  - If some of that episode was sent back that evening, moving it may not do, as when the extra panels
    are its own that were redone. They then get a row of their own, and a message says so.
  - A refusal gives the most that the count could be. If only a later day's entry is in the way, it
    names that too.
  - Any other correction, and a deletion, is judged at the entry's own place in its evening.
- **Waiting.** A colorist is taken to have waited if they cleared all that was ready that morning, or
  ticked "Held up". A logged work day is also a day of waiting if that morning's queue was smaller
  than their pace, however many panels they finished, even 0. So a slow day on a short queue is taken
  for waiting.
  - The queue is less any panels sent back out of it that day. It leaves out those that came during
    the day, since an evening's log can't tell when they did. A return is taken to come out of what
    its own episode had in the queue that morning, as far as that goes.
  - The pace is the one learned from the days before, to a tenth, as the card shows it. A queue equal
    to it is a full day's work. Correcting an earlier day, or the guess, judges the later days afresh.
- **Pace** starts at the team's guess, and each full day moves it a fifth of the way to that day's
  count. A day of waiting, or work on a day off, counts only if it's above the pace. A day with no
  entry is left out, but a logged 0 counts.
  - A guess that's too high stays for as long as the queue is below it, since those are all days of
    waiting. Lower it in the settings.
- **A missing evening** is a work day before today that the card shows as not logged. A notice covers
  each one in the last 14 days, and an older one if it's the latest work day and nothing has been logged
  since. For each person it gives the oldest, how many more there are, and a button that opens it. A
  count (even 0), "Held up" or time off settles an evening.
  - The pace goes by the log alone. Panels that were colored but never logged stay in the queue, so a
    later day of waiting can pass for a slow one. Someone who forgets Thursday's 10, and clears the
    last 3 on Friday, falls from 10.0 to 8.6 until the 10 are logged. Settling Thursday with "Held up"
    or time off ends the notice, but doesn't bring the pace back.
- **New work days** apply from today on, today included. Every earlier day keeps those that it had,
  and of several changes in one day, the last stands. A log from before these changes were kept has
  its present work days for all of its past.
- **The forecast** looks 26 weeks ahead for a release at risk, and as far as it has to for the
  episodes on the desk. It takes off each stage's share of returned panels, which is measured over
  the whole log, against at least 200 panels, and is at most 90%. Line art is expected as often as
  the settings say, and tonight if it's overdue. Part of a panel carries over to a stage's next
  work day, unless its queue ran out. Each works on the panels that are ready in the morning, so
  whatever is logged tonight is passed on tomorrow.
- **Overdue line art** gets a notice if it was expected before today and the queue for flats is empty.
  That gives the episode, the day and how long ago it was. A log with no line art has no such notice.
- **The cushion** stops at the first unfinished episode. A complete episode counts as out from its
  release day. One that's unfinished then is shown as missed, until it's done or given a break.
  Once it's done, the chart says that it came out that week, and later releases keep their dates unless
  the week is marked as a break.
- **A deadline that has passed** has the pile that the log had then, or that it began with if that's
  later. The week's "ready", "at risk" or "came out" goes by the log as it is now. So an episode that
  was finished late can be ready with 0 in hand, and one that has been sent back since can be at risk
  with 1. Both are drawn as late.
- **In a break,** nothing comes out and coloring goes on. So the latest week that helps is the week of
  the release at risk, and the date that matters is the last day to give notice, which is shown too.
  No advice gives up more than eight releases. The limit is on those, and not on the whole gap, so
  after eight planned weeks it can advise six more. If the advice joins weeks that are already breaks,
  the page says how long the whole gap is.
- **Two tabs** share the log. A correction, a change to a booking, or the settings form, is refused if
  another tab has changed the same entry, the same booking or any setting since it was opened.
- **What's replaced isn't offered again.** A log that can't be read is offered for download
  only until the next change, though it stays in the browser's storage. An example that hasn't been
  renamed is replaced without asking, whatever was logged in it, and only Undo brings it back.
- **A day runs until 4 a.m.,** by the device's clock.

## Known limits

- "Oldest first" takes panels that were sent back before the evening's count was typed as redone.
  Pick the episode if they weren't.
- A break more than four weeks ago can't be marked or canceled, since the chart goes back no further.
- A later episode reads "came out" while an earlier one is still missed.
- One large return in a young log slows the whole forecast.
- A new release weekday moves past releases too.
- A new log can open on the evening that was being shown, so check the heading before you log.
- A 0 can't be corrected, and a count can't be corrected to 0. Delete the entry and log it again.
- On an earlier evening, a card's refusal can give that evening's whole queue, though later entries
  use some of it.
- A tab whose save failed stops saving once another tab has saved, until it's reloaded.
- Two tabs can add the same line art twice, and of two saves at the same instant, one can be lost.

## The rules, and how they're checked

The rules below are proved for every log, including one with added panels, changed work days and
helpers. Two things that they all depend on are only tested:

- **The page around the rules.** That's every form passing on what was typed, for the right person and
  day, and every figure, date and drawing that's shown. So are saving, backups and Undo.
- **The forecast's dates.** What's proved of a release at risk, a break or a helper's weeks is that it
  follows from the day on which the forecast has each episode finished. Those days, and the paces,
  queues and line art that go into them, are tested against dates that were worked out by hand and a
  model that follows each panel. So is how far ahead the forecast runs.

| The brief's rule | What's proved |
|-|-|
| A stage never has more panels finished than the stage before it. | No episode can be in such a state, whether it comes from the log, a file or the forecast. Every log is in order of days, and each entry was possible when it came. An evening's counts are the sum of the log up to then. |
| Returned panels lose only the stages that must be redone. | They lose just the stages from the one to redo through the one that they'd reached. No other episode changes, and no other kind of entry takes a stage away. |
| Days spent waiting for work never lower a colorist's estimated pace. | A pace is lower than the evening before only after a logged work day with no hold-up, whose count was below that pace and whose queue wasn't. Each day is judged once, as "Waiting" above says. |

**Pace,** a colorist's or a helper's:

- Each person is judged by their own queue, so waiting never lowers a pace even when the other person
  took the work. That's the queue in the log, so a forgotten evening can still make a later day of
  waiting look slow, as "A missing evening" above says.
- A slow day with a full day's work ready moves the pace a fifth of the way down to its count, unless
  they were held up. The fall can be less than the tenth that the card shows.
- A pace rises only on a day when that person's own count was above it, and a helper's only within
  their booking.
- Only tested: that a pace starts from that person's own guess, and which weekday a date is.

**The cautious pace and date:**

- The cautious pace is the average of the three slowest full days in the last 14, to the nearest tenth.
  It's the usual pace if that's lower, or if there are fewer than three.
- Waiting never lowers it. It's lower than the evening before only after a logged work day with no
  hold-up, and a day's work ready that never ran out.
- The cautious date is the first release that the same forecast misses at the cautious paces, or the
  first release at risk if that's earlier. So it's never later, and is "none in sight" only when both are.

**Helpers:**

- A booking is taken exactly when its stage has no other on those days.
- A change or a removal is taken exactly when the booking is still as it was shown, overlaps no other,
  and leaves none of its entries outside. A refusal changes nothing.
- Saving the settings keeps every booking.
- A helper's work days are their booking's weekdays, less the whole team's time off and no other.
- The weeks to mark on the chart are those that "Helpers" above describes.
- The suggested weeks are the fewest, from 1 to 26, whose trial booking is taken and leaves no release
  at risk. "No number" means that none does. "No release is at risk anyway" is given exactly when a
  trial with no new booking finds none.
- Only tested: that these trials agree with the page, so that booking those weeks gives "None in
  sight", and that a log from before helpers has the same answers.
- Checked on every change, and whenever a log is loaded: no two bookings on a stage overlap, and every
  entry of a helper's is within one.

**Changes to the log:**

- Adding, correcting or deleting an entry does just that, and a refusal changes nothing. It's refused
  only if some entry would then be impossible, or if the entry has changed since it was shown.
- The one exception is a raised count that can't grow where it is. Either the entries change places, or
  the extra panels get one of their own. No other entry's number, episode, person or evening changes.
- Raising a count that's still as it was shown is taken exactly when its episode has the extra panels
  ready that evening, and no later entry has used them. Otherwise the refusal has the most that it could be.
- A count or "Held up" is never logged for another person or evening, and a correction leaves it theirs.
- The log takes a count whole or not at all. Unless an episode is picked, it goes to the oldest ones
  that have panels ready which no later entry has used. On the log's latest day, it's then taken
  exactly when that many are ready.
- Ticking or unticking "Held up" changes no other entry.
- Added panels make just their own episode larger, by that many, with no stage finished on them. They
  join only the queue for flats, and no episode ever has more than 999.
- Saved entries are accepted exactly when they're in order and possible. Once they're accepted, any
  evening's counts can be worked out from them.
- Only tested: that a count or "Held up" gets past the check on a helper's booking, and reaches the log
  as it was given, that an earlier evening's count is taken whenever that many panels are unused, and
  that a raised count gets a second row only on an evening when some of its episode was sent back.

**Earlier days:**

- How a day is judged, and that evening's pace, depend only on the guess, and on the entries and work
  days up to then.
- Adding an entry, such as added panels, changes none before its date.
- Saving the settings changes no entry, and no earlier day's work days. New ones apply from today on.
- Only tested: that the other settings are saved as typed, and that the breaks, coming time off and a
  guess that wasn't touched all stay.

**The answers:**

- The cushion counts no unfinished episode, or any behind one, and leaves none out. An episode in it
  is never the one that's named as at risk.
- The release that's named is missed in the forecast, and no earlier one is. If none is named, none is
  missed in the next 26 weeks. An episode that's complete now counts as on time, however late it was.
- A break is advised exactly when eight more weeks off or fewer would save that episode. It does save
  it, and the next risk is then the one that's promised. No shorter break from that week would do, and
  no break that starts later saves that release.
- The last day for notice is the latest that gives all the weeks in the settings, and is before the
  release day.
- Each week of the chart has the right episode and status, and the desk gives that episode the same week.
- Once a week's deadline is before today, its pile on the chart is the log's cushion at that deadline,
  or on the log's first evening if that's later. That holds both before and after its release day. Until
  the deadline has passed, it's the forecast's.
- The forecast calls an episode complete exactly when the log does, and dates no finish in the past.
- A day in the last 14 before today is among a person's missing evenings exactly when it's their work
  day, left them panels to do, and has no count or hold-up of theirs.
- Only tested: which older missing evening is included, the notice of overdue line art, the bottleneck,
  and the wording of a refusal.

The proofs don't rule out every crash. An index or a sum that isn't proved to be in range is checked as
the page runs, and a failure stops that change, or that part of the page.

Page tests read back the figures and drawings, and try wrong input, two tabs, full storage and a phone.
The shortcuts, the sliders and the years that are shown are only tested, the sliders against a model.

`slow/planted_mistakes.py` plants 120 mistakes, one at a time, and sees that a claim or a test catches
each. It takes some minutes, so run it by hand after changing those checks.
`slow/killed_browser.py` kills Chromium just after a count is logged, and sees that it's still there.

## The code

- `site/src/rules/` has the rules and their claims, with no vars or views. Start with `episode.stet`,
  `shifts.stet`, `pace.stet` and `risk.stet`. `outlook.stet` puts them together. `totals.stet` says
  what a log adds up to, for the claims to judge the code by, and `past.stet` proves that earlier days
  stay as they were. `studio.stet` changes the bookings, and `hiring.stet` finds how long one is needed.
  `caution.stet` has the cautious pace and date.
- `site/src/store.stet` has the saved state and Undo, and `site/src/views/` has the page.

It uses Stet's look, icons, dialogs, toasts, tabs, menus, tooltips, shortcuts, uploads, data table and
undo. It leaves out combobox, since its lists are short enough for a plain select, and range_slider,
since each slider has one thumb. There's no part for charts, so those are drawn by hand.

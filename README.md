# Webcomic Buffer Log

A coloring team's daily tally of panels. It shows how many complete episodes stand between them and
a missed release, names the first release at risk, and gives the latest week in which a planned break
would still help. It runs in the browser with no server, and keeps the log there.

It's written in Stet, whose pages are experimental. It has been tried only in Chromium.

    stet run --watch    # serves it at http://127.0.0.1:8080, and needs Node 22.15 or later
    stet test           # runs the tests, a few of them in Chromium
    stet prove          # proves the claims
    stet release        # writes the site to site/dist

## Using it

A first visit shows an example team to play with. **Start your own log** replaces it.

- **Tonight.** Each colorist types how many panels they finished. The arrows go back to an evening
  that was missed. On the desk, add an episode when its line art comes in, or send panels back.
- **The chart** has the cushion at each week's deadline. Pick a week to plan or cancel a break.
- **Plan ahead.** Try other paces, or add time off.
- **Logbook.** Correct or delete any entry. Undo (Ctrl+Z) takes back the last 50 changes, until the
  page is reloaded or another tab saves.
- **The ⋯ menu** saves and restores a backup, which is also how to move the log to another device.

## Where the brief was silent

- **One colorist to a stage.** Two who share a stage log their sum.
- **Stages are redone in order.** Panels that go back for flats lose any shading and effects that
  they had, since a later stage can't be ahead of an earlier one.
- **Waiting.** A colorist is taken to have waited if they cleared all that was ready that morning, or
  ticked "Held up". A logged work day is also a day of waiting if that morning's queue was smaller
  than their pace, however many panels they finished, even 0. So a slow day on a short queue is taken
  for waiting.
  - The queue is less any panels sent back out of it that day. It leaves out those that came during
    the day, since an evening's log can't tell when they did.
  - The pace is the one learned from the days before, to a tenth, as the card shows it. A queue equal
    to it is a full day's work. Correcting an earlier day, or the guess, judges the later days afresh.
- **Pace** starts at the team's guess, and each full day moves it a fifth of the way to that day's
  count. A day of waiting, or work on a day off, counts only if it's above the pace. A day with no
  entry is left out, but a logged 0 counts. Past days are judged by the work days in today's settings.
- **The forecast** looks 26 weeks ahead. It takes off each stage's share of returned panels, which is
  measured over the whole log, against at least 200 panels, and is at most 90%. Line art is expected
  as often as the settings say, and tonight if it's overdue.
- **The cushion** stops at the first unfinished episode. A complete episode counts as out from its
  release day. One that's unfinished then is shown as missed, until it's done or given a break.
- **In a break,** nothing comes out and coloring goes on. So the latest week that helps is the week of
  the release at risk, and the date that matters is the last day to give notice, which is shown too.
  No break of over eight weeks is advised.
- **A day runs until 4 a.m.,** by the device's clock.

## The rules, and how they're checked

| Rule | Proved | Only tested |
|-|-|-|
| A stage never has more panels finished than the stage before it. | No episode can be in such a state, whether it comes from the log, a file or the forecast. An episode takes a count exactly when that many of its panels are ready. | That an evening's board is the sum of the log up to then. The whole log is played through at each change to a count, and as it's loaded, and is refused if any day is impossible. |
| Returned panels lose only the stages that must be redone. | They lose just the stages from the one to redo through the one that they'd reached. No other episode changes, and no other kind of entry takes a stage away. | That the form passes on what was chosen. |
| Days spent waiting for work never lower a colorist's estimated pace. | A day that began with less than a day's work ready never lowers the pace, and nor does any other day of waiting. The pace is at least what it would be with every waiting day left out. For a given pace, a work day is a waiting day exactly when the count reaches the morning's queue, or the colorist was held up, or the day is logged and that queue is below the pace. | Adding up that count and that queue from the log. |
| A slow day with a full day's work ready lowers the pace. | A logged work day whose count is below the pace, and whose queue isn't, lowers it unless the colorist was held up. The fall can be less than the tenth that the card shows. | The same adding up, and which days are work days. |

These are proved too, for any forecast:

- The cushion counts no unfinished episode, or any behind one, and leaves none out.
- The release that's named is missed in the forecast, and no earlier one is.
- The advised break saves that episode, and leaves no earlier release missed. No shorter break from
  that week would do, and no break that starts in a later week saves that release.

The forecast itself is only tested, against dates that were worked out by hand and a model that
follows each panel. So are the deadlines and the comparison of a finish with its deadline, which the
proofs take as given, the code that joins these parts, and everything that the page shows. Page
tests read back the figures and drawings, and try wrong input, two tabs, full storage and a phone.

## The code

- `site/src/rules/` has the rules and their claims, with no vars or views. Start with `episode.stet`,
  `shifts.stet`, `pace.stet` and `risk.stet`. `outlook.stet` puts them together.
- `site/src/store.stet` has the saved state and Undo, and `site/src/views/` has the page.

It uses Stet's look, icons, dialogs, toasts, tabs, menus, tooltips, shortcuts, uploads, data table and
undo. It leaves out combobox, since its lists are short enough for a plain select, and range_slider,
since each slider has one thumb. There's no part for charts, so those are drawn by hand.

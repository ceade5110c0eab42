# Webcomic Buffer Log

This page is for the team that colors a weekly webcomic. Every panel needs flats, shading and
effects, in that order, and each evening the colorists log how many panels they finished. From that,
the page learns each person's pace and gives three answers:

- How many complete episodes are in hand? These are called the *cushion*.
- Which is the first release at risk?
- What is the latest week in which a planned break would still help?

It runs in the browser with no server, and keeps the log there. It's written in Stet, whose pages
are experimental, and it has been tried only in Chromium.

## Start it

You need Stet, and Node 22.15 or later. Run this in the project's folder, and open
http://127.0.0.1:8080.

    stet run --watch

To put the page on a host, run `stet release`, which writes the site to site/dist.

## Log an evening

A first visit shows an example team to play with. These steps replace it with a log of your own.

1. Click **Start your own log**. Give it the title "Moon Cafe", change Shading's **Panels a day** to
   10, and click **Start**. You now have three complete episodes, and the line art for episode 4.
2. Say that episode 4 already has some flats. Under "On the desk", click its **Edit**, type 30 for
   **With flats**, and click **Save**.
3. Type 14 on the Flats card, and click **Log**. Then log 15 for Shading, and 7 for Effects.

The shader beat the guess, so their pace rises to 11.0 panels a day. The pace for effects stays at
14.0, because nothing was ready for that colorist in the morning, and waiting never lowers a pace.

If you do this on Monday, March 1, 2027, the top of the page has these answers. On another day the
paces and the cushion are the same, and the dates move.

| Heading | Answer | The page adds |
|-|-|-|
| In hand | 3 episodes | Episodes 1–3 are complete, and cover you through Mon, Mar 22. |
| First release at risk | Mon, Jul 12 | Shading is the bottleneck, at 55 of the 65 panels that a week needs. |
| Latest break that helps | Week of Jul 12 | A break of 1 week moves the first risk to Aug 23. Announce it by Mon, Jun 28. |

The rest of the page is for the other things that happen in a week:

- In **Tonight**, the arrows go back to an evening that was missed. On the desk, you can add an
  episode when its line art comes in, add panels to one that has grown, or send panels back.
- **The chart** shows the cushion at each week's deadline. Pick a week to plan or cancel a break.
- In **Plan ahead**, you can try other paces, add time off, or book a freelancer, who's called a
  *helper*.
- In the **Logbook**, you can correct or delete an entry.
- **The ⋯ menu** saves and restores a backup, which is also how to move the log to another device.

## What is proved, and what is only tested

A rule that's *proved* has been shown by Stet's prover to hold for every log. One that's *tested*
has been tried on some. The three rules in [SPEC.md](SPEC.md) are proved:

- A stage never has more panels finished than the stage before it, whether the episode comes from
  the log, a file or the forecast.
- Returned panels lose only the stages that must be redone.
- Days spent waiting for work never lower anyone's estimated pace.

It's also proved that the cushion counts just the episodes that could come out with no more work.
The first release at risk and the advised break are proved to follow from the forecast.

Two things that all of this depends on are only tested:

- **The forecast's dates are only tested.** Those are the days on which it has each episode
  finished. They're compared with dates that were worked out by hand, and with a model that follows
  each panel. The paces, queues and line art that are passed to it, and how far ahead it runs, are
  only tested too.
- **The page around the rules is only tested.** That covers every form passing on what was typed,
  for the right person and day, and every figure, date, drawing and refusal that's shown. It also
  covers saving, backups, Undo, the shortcuts and the sliders. The tests try wrong input, two tabs,
  full storage and a phone, and compare the sliders with a model.

The proofs don't rule out every crash. An index or a sum that isn't proved to be in range is checked
as the page runs, and a failure stops that change, or that part of the page.

## The rules in detail

A ✓ means that the whole of that item is proved. The others are only tested, unless they say
otherwise.

### Episodes and panels

- ✓ The log is in order of days, and each entry was possible when it came. Saved entries are
  accepted exactly when that's so. Any evening's counts can be worked out, and are the sum of the
  log up to then.
- ✓ Returned panels lose just the stages from the one to redo through the one that they'd reached.
  So those that go back for flats lose any shading and effects too. No other episode changes, and no
  other kind of entry takes a stage away.
- ✓ Added panels are uncolored, and make just their own episode larger, so a complete one is
  unfinished again. They join only the queue for flats. No episode ever has more than 999 panels.
- Added panels are dated to the evening that's shown. Like line art, they're first counted in the
  next morning's queue, but they don't move the day on which the next line art is expected.
- **Edit** corrects what first came, so the days since then are judged afresh.

### Logging a count

- A stage has one regular colorist. Two who share a stage for good log their sum.
- A day runs until 4 a.m., by the device's clock.
- ✓ The log takes a count whole or not at all. Unless an episode is picked, the count goes to the
  oldest ones that have panels ready which no later entry has used. On the log's latest day, it's
  then taken exactly when that many are ready.
- A count for an earlier evening is taken whenever that many panels are unused, and changes no later
  entry. So if later counts have used all its panels, they have to be deleted and logged again.
- ✓ A count or "Held up" is never logged for another person or evening, and a correction leaves it
  theirs. Ticking or unticking "Held up" changes no other entry.
- It's only tested that a count or "Held up" gets past the check on a helper's booking, and reaches
  the log as it was given.

### Correcting the log

- ✓ Adding, correcting or deleting an entry does just that, and a refusal changes nothing. It's
  refused only if some entry would then be impossible, or if the entry has changed since it was
  shown.
- ✓ A raised count is the one exception. If it's still as it was shown, it's taken exactly when its
  episode has the extra panels ready that evening, and no later entry has used them. Otherwise the
  refusal gives the most that it could be.
- ✓ A raised count grows in place if it can. If it can't, either the entries change places, or the
  extra panels get a row of their own. No other entry's number, episode, person or evening changes.
- A raised count that needs panels which were typed after it moves after them in the Logbook, with
  any entries that rely on it. It gets a second row only if some of its episode was sent back that
  evening, as when the extra panels are its own that were redone, and a message then says so.
- If only a later day's entry is in the way of a raise, the refusal names that entry too.
- Lowering a count, any other correction, and a deletion are judged at the entry's own place in its
  evening.

### Waiting and pace

These rules are the same for a colorist and a helper.

- ✓ A person's *queue* is what was ready for their stage that morning. It's less any panels that
  were sent back out of it that day, and what the stage's other person finished, and is never below
  0. A return comes out of what its own episode had in the queue, as far as that goes. Panels that
  came during the day are left out, since an evening's log can't tell when they did.
- ✓ A work day is a *day of waiting* if they cleared their queue, or ticked "Held up". A logged one
  also is if their queue was smaller than their pace, however many panels they finished, even 0. Any
  other logged work day is a *full day*, so a queue that equals the pace is a full day's work.
- ✓ Each day is judged once, by that person's own count, queue, work days and "Held up", and by the
  pace that the days before it taught, to a tenth. Only the guess, and the entries and work days up
  to then, have a part in it. So adding an entry changes no day before its date.
- ✓ Each full day moves the pace a fifth of the way to that day's count, even if that's 0, though
  the change can be less than the tenth that the card shows. A day of waiting, or work on a day off,
  counts only if it's above the pace. A day with no entry is left out, and a count above 999 is
  taken as 999.
- ✓ So a pace falls only after a full day whose count was below it, and never because the other
  person took the work. It rises only on a day when that person's own count was above it, and a
  helper's only within their booking.
- A pace starts at that person's own guess, and each booking has its own. Correcting the guess, or
  an earlier day, judges the later days afresh.
- A slow day on a short queue is taken for waiting. So a guess that's too high stays for as long as
  the queue is below it. Lower it in the settings.

### Missing evenings

- ✓ A day in the last 14 before today is among a person's *missing evenings* exactly when it's their
  work day, left them panels to do, and has no count or "Held up" of theirs. So a count (even 0),
  "Held up" or time off settles it.
- An older one is included if it's their latest work day, and nothing has been logged since. So a
  booking's last work day is pointed out until it's settled, or the booking is shortened.
- A notice has a line for each colorist and each booking, with the oldest missing evening, how many
  more there are, and a button that opens it.
- The pace goes by the log alone. Panels that were colored but never logged stay in the queue, so a
  later day of waiting can pass for a slow one. Someone who forgets Thursday's 10, and clears the
  last 3 on Friday, falls from 10.0 to 8.6 until the 10 are logged. Settling Thursday with "Held up"
  or time off ends the notice, but doesn't bring the pace back.

### The forecast

- The forecast looks 26 weeks ahead for a release at risk, and as far as it has to for the episodes
  on the desk.
- Each stage works at the sum of the paces of whoever works that day, less its share of returned
  panels. That's one share for the stage, measured over the whole log against both people's panels,
  or against 200 if they have fewer. It's at most 90%.
- Each stage works on the panels that are ready in the morning, so whatever is logged tonight is
  passed on tomorrow. Part of a panel carries over to the stage's next work day, unless its queue
  ran out.
- Today, someone who hasn't logged works on what the other has left of the morning's queue. As with
  a return, a count comes out of what its own episode had that morning.
- Line art is expected as often as the settings say, and tonight if it's overdue. If it was expected
  before today and the queue for flats is empty, a notice gives the episode, the day and how long
  ago that was. A log with no line art has no such notice.
- ✓ The forecast calls an episode complete exactly when the log does, and dates no finish in the
  past.

### The three answers and the chart

- ✓ The cushion stops at the first unfinished episode, and leaves out none before it that's still to
  come out. A complete episode counts as out from its release day. One in the cushion is never the
  one that's named as at risk.
- ✓ The release that's named is missed in the forecast, and no earlier one is. If none is named,
  none is missed in the next 26 weeks. An episode that's complete now counts as on time, however
  late it was.
- An episode that's unfinished on its release day is shown as missed, until it's done or given a
  break. Once it's done, the chart says that it came out that week, and later releases keep their
  dates unless the week is marked as a break.
- In a break, nothing comes out and coloring goes on. So the latest week that helps is the week of
  the release at risk, and the date that matters is the last day to give notice, which is shown too.
- ✓ That day is the latest that gives all the weeks of notice in the settings, and is before the
  release day.
- ✓ A break is advised exactly when giving up eight more releases or fewer would save that episode.
  It does save it, and the next risk is then the one that's promised. No shorter break from that
  week would do, and no break that starts later saves that release.
- The limit of eight isn't on the whole gap, so after eight planned weeks the page can advise six
  more. If the advice joins weeks that are already breaks, the page says how long the whole gap is.
- ✓ Each week of the chart has the right episode and status, and the desk gives that episode the
  same week.
- ✓ A week's pile is the forecast's until its deadline is before today. From then on it's the log's
  cushion at that deadline, or on the log's first evening if that's later, even before the release
  day.
- A week's "ready", "at risk" or "came out" goes by the log as it is now. So an episode that was
  finished late can be ready with 0 in hand, and one that has been sent back since can be at risk
  with 1. Both are drawn as late.

### If we're slow

- ✓ A person's *cautious pace* is the average count of their three slowest full days in the last 14
  days, today included, to the nearest tenth. It's their usual pace if that's lower, or if there are
  fewer than three such days. A logged 0 counts, but a day with no entry and work on a day off are
  left out.
- ✓ Days of waiting are left out too, so they never lower the cautious pace. It's lower than the
  evening before only after a full day.
- The card has it under the usual pace, as "8.3 if slow", so someone who mostly waits has the same
  figure twice. Each booking has its own.
- ✓ The *cautious date* is the first release that the same forecast misses with everyone at their
  cautious pace, in the same 26 weeks, or the first release at risk if that's earlier. So it's never
  the later of the two, and is "none in sight" only when both are.
- The first release at risk can be the earlier one because parts of panels carry over. By luck, a
  slightly slower pace can have a whole panel more on the day that an episode is due.
- The cautious date is the last line of "First release at risk", as "If we're slow: Fri, May 7".
  It's shown even when it's the same as the answer above it, and is hidden while a slider is away
  from the real pace.
- Neither figure is saved. The three answers, the chart, the desk and the suggested weeks for a
  helper go by the usual paces.

### Helpers

- A helper joins one stage for a while. Their *booking* has a name, a stage, a first and a last day,
  its own weekdays and a guess of 1 to 200 panels a day. The dates may be past.
- ✓ A stage has one helper at a time, so a booking is taken exactly when the stage has no other on
  those days.
- ✓ A booking's name, guess and last day can be changed, and it can be removed. That's taken exactly
  when it's still as it was shown, overlaps no other, and leaves none of its entries outside. A 0
  and "Held up" are entries too. A refusal changes nothing.
- It's checked on every change, and whenever a log is loaded, that no two bookings on a stage
  overlap, and that every entry of a helper's is within one.
- ✓ A helper's work days are their booking's weekdays, less the whole team's time off. The
  colorist's own leave doesn't apply to them.
- On each evening of the booking, the stage's card has a place for the helper too. Both people draw
  on the one queue, and the helper's Logbook rows carry their name.
- ✓ The weeks to mark on the chart are those in which a helper has a work day in the seven days that
  end on the release day.
- ✓ A new booking's form suggests the fewest whole weeks, from 1 to 26, whose trial booking is taken
  and leaves no release at risk. One week ends six days after the first day, and the weeks stop
  short of the stage's next booking. "No number" means that none will do. "No release is at risk
  anyway" is given exactly when a trial with no new booking finds none.
- Those trials go by the real paces, even while a slider is moved. It's only tested that they agree
  with the page, so that booking those weeks gives "None in sight".
- A log from before there were helpers has the same answers as it had.

### Sliders, settings and dates

- The sliders and the bottleneck are about the regular colorists.
- Only moving a slider starts a "What if". One that's away from the real pace stays where it was
  put. Once the two meet, whichever of them moved, it follows the real pace until it's moved again.
- ✓ Saving the settings changes no entry and no booking. New work days apply from today on, today
  included, and every earlier day keeps those that it had.
- Of several changes of work days in one day, the last stands. A log from before these changes were
  kept has its present work days for all of its past.
- The other settings are saved as they were typed. The breaks, coming time off and a guess that
  wasn't touched all stay.
- If either date of a booking or of time off isn't in today's year, both are given with their years.
- It's only tested which weekday a date is.

### Saving and Undo

- Undo takes back the last 50 changes, until the page is reloaded or another tab saves. Ctrl+Z and
  Ctrl+Shift+Z give a message when they change the log, and do nothing while a slider has the focus.
- Two tabs share the log. A correction, a change to a booking, or the settings form is refused if
  another tab has changed the same entry, the same booking or any setting since it was opened.
- A log that can't be read is offered for download only until the next change, though it stays in
  the browser's storage.
- An example that hasn't been renamed is replaced without asking, whatever was logged in it, and
  only Undo brings it back.

## Known limits

- "Oldest first" takes panels that were sent back before the evening's count was typed as redone.
  Pick the episode if they weren't.
- A break more than four weeks ago can't be marked or canceled, since the chart goes back no
  further.
- A later episode reads "came out" while an earlier one is still missed.
- One large return in a young log slows the whole forecast.
- A new release weekday moves past releases too.
- A new log can open on the evening that was being shown, so check the heading before you log.
- A 0 can't be corrected, and a count can't be corrected to 0. Delete the entry and log it again.
- On an earlier evening, a card's refusal can give that evening's whole queue, though later entries
  use some of it.
- A tab whose save failed stops saving once another tab has saved, until it's reloaded.
- Two tabs can add the same line art twice, and of two saves at the same instant, one can be lost.

## The code

    stet test --scripts    # runs the tests, a few of them in Chromium
    stet prove             # proves the claims

- `site/src/rules/` has the rules and their claims, with no vars or views. Start with
  `episode.stet`, `journal.stet`, `shifts.stet`, `pace.stet` and `risk.stet`, and then
  `outlook.stet`, which puts them together. `raising.stet` raises a count, `studio.stet` changes the
  bookings, `hiring.stet` finds how long one is needed, and `caution.stet` has the cautious pace and
  date.
- Some of that folder is only for the proofs. `totals.stet` says what a log adds up to, for the
  claims to judge the code by, and `lemmas/` has facts about those totals. `past.stet` proves that
  earlier days stay as they were.
- In `site/src/`, `store.stet` saves the log and has Undo. `findings.stet` has what follows from the
  log, and `trials.stet` has the paces that the sliders are trying. `views/` has the page.
- The tests share the logs in `rules/fixtures.tests`, and the steps on the page in `pages.tests`.
  `readme.tests` runs the example above.

Speed is only tested. `test/work_per_step.py` limits the work that a slider's step, a count and Undo
take in a log of ten years. It also sees that a slider's step doesn't grow with the days in the log,
though it does with the entries and episodes. The scripts share the code in `test/support/`.

Three checks are slow, and are run by hand. `slow/planted_mistakes.py` plants 127 mistakes, one at
a time, and sees that a claim or a test catches each, so run it after changing those.
`slow/killed_browser.py` kills Chromium just after a count is logged, and sees that the count is
still there. `slow/compare_speed.py COMMIT` times a slider's step, a count and Undo in logs of five
and ten years, in turn with that commit's page.

The page uses Stet's look, icons, dialogs, toasts, tabs, menus, tooltips, shortcuts, uploads, data
table and undo. It leaves out combobox, since its lists are short enough for a plain select, and
range_slider, since each slider has one thumb. There's no part for charts, so those are drawn by
hand.

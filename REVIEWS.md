# Reviews

## 2027-01-09, of 71b8d2c

Two small bugs, both in what's shown. Neither changes the log, and I saw none of the brief's three
rules broken, except as under "A forgotten evening" below.

Unless it says otherwise, today is Mon, Mar 1, 2027. "Case 1" is the first case of "Show a cautious
date too": the shader shows 10.2, and the first release at risk is Jun 25.

### What I tried

All of it was on the built page, in Chromium.

- 300 random logs with helpers, returns, breaks, time off and changed work days, each followed by four
  random steps on the page. In all 1,500 states, the three answers, the next risk after a break, the
  cautious date and the cards' figures matched a separate model that I wrote after reading the code.
- The six ways to send panels back, picking an episode, booking the suggested weeks, correcting and
  deleting in a sorted Logbook, and an empty log.
- Double clicks, a held Enter, Ctrl+Z in fields and dialogs, wrong numbers and half-typed dates.
- Two tabs, a frozen tab, full storage, a killed browser, and backups that were cut short, doubled or
  impossible.
- Korean text on a phone's screen, and 4 a.m. in Seoul.
- A log of ten years, where logging took 0.15 s and a helper's weeks 1.3 s, and 99 episodes of 999 panels.

### Bugs

**1. The chart says that an episode was in hand at a deadline that it missed.** This needs episodes to
be due two or more days before release.

- **Input.** Start a new log that comes out on Mar 5, with 2 episodes in hand, due 7 days before
  release. Send 5 panels of episode 2 back for effects. On Mon, Mar 8, log 5 for effects, and pick
  Mar 12 in the chart.
- **Right answer.** "0 episodes in hand at the deadline, Mar 5". README.md says that the chart has the
  cushion at each week's deadline, and by the log episode 2 was unfinished until Mar 8.
- **What it did.** "Fri, Mar 12: episode 2 is ready. 1 episode in hand at the deadline, Mar 5." It said
  0 for that same deadline just before the count, and says 0 again from Mar 12, with nothing more logged.

**2. A slider that was put back by hand later brings back its old pace.**

- **Input.** In case 1, open Plan ahead, and move the shading slider one step right and one step left.
  The page shows the real answers, and "Use the real paces" is disabled. Now add time off for shading
  on Feb 23, which raises the real pace to 10.6.
- **Right answer.** Jul 9, and "If we're slow: Fri, Jun 25". No pace was being tried, and the ticket says
  that the cautious date follows every change to the log at once.
- **What it did.** The answers turned into a "What if" at 10.2, with Jun 25 at risk, a break to plan for
  that week, and no cautious date. Undo, or a count in another tab, does the same: after a count of 4
  there, this tab gave Jun 18 where the real risk was May 14. The caption does say "What if", and
  "Use the real paces" or leaving Plan ahead ends it.

### For the owner to decide

README.md doesn't give these:

- **A break more than four weeks ago can't be marked or canceled,** since the chart goes back no further.
  With 8 episodes in hand, I came back after six weeks with no release. Marking the four that are shown
  left "6 episodes" in hand, and episodes 1 and 2 taken as out. "Take the break anyway" on a neglected
  log can also add such weeks, which only Undo takes back.
- **Ctrl+Z on a slider takes back the last change to the log,** with no message, and leaves the slider
  where it is. Tonight's count of 4 went that way, and the next count ended the chance to redo it.
- **Line art can be added twice from two tabs.** With the form open in both for episode 7, saving one
  retitles the other as episode 8, and it's then taken.
- **Of two counts that two tabs saved at the same instant, one was lost** with no warning. At 5 ms apart
  both were kept, so it's unlikely by hand.

README.md gives these, and each is as it says. You've already accepted all but the first.

- **Waiting is left out of the cautious pace,** which the ticket's formula doesn't say. Five days of 3 on
  a queue of 12 still show "16.0 if slow", for a guess of 16.
- **A guess that's too high stays,** so those five days leave the usual pace at 16.0 too.
- **A forgotten evening** makes a later day of waiting lower a pace, from 10.0 to 8.6. The notice shows.
- **Line art that's five weeks overdue** still gives "None in sight", for the cautious date too. One
  panel in the queue for flats hides that notice.
- **A missed release** reads "came out" once its episode is finished, and the next keeps its date.
- **A count for an earlier evening** is refused if later counts have used its panels.
- **An example that wasn't renamed** is replaced without asking, with whatever was logged in it. A log
  that can't be read is no longer offered for download after one count in the example.

## 2027-01-09, a second review, of c19d5b2

One small bug, which refuses a correction and loses nothing. I saw none of the brief's three rules
broken. The code is as it was for the review above, and I didn't try its two bugs again. Today and
"case 1" are as they are there.

### What I tried

All of it was on the built page, in Chromium.

- Whether the forecast comes true. For 45 days each, 24 random teams with a helper and time off logged
  exactly their paces on the page, in whole panels and with no returns. All 107 episodes that they
  finished were done on the day that the desk had given all along. Their paces stayed the same, and so
  did the first release at risk, for as long as no deadline had been missed.
- 6,000 random clicks and entries in two tabs, with the date jumping forward and back. Nothing crashed,
  and in 480 comparisons each tab showed what a newly opened one did.
- One evening's entries typed in different orders, and corrections that run past an episode's end.
- The weeks after a missed release, a wrong year in each kind of date, and a new release day.
- The Logbook's search and pages, Ctrl+Z with a Korean key, and a double click on a dialog's button.
- Six browser languages, dark mode, and screens down to 320 pixels wide.
- Blocked storage, a failed save followed by another tab's, a browser killed just after Undo or a new
  log, and a backup with a byte order mark or with entries dated tomorrow.

### Bugs

**1. A count can't be corrected upward if it was typed before that evening's count for the stage
before it, and the refusal gives a queue that isn't the card's.**

- **Input.** Start a new log with the default settings, and edit episode 4 to have 5 panels with flats.
  Log 5 for shading, and then 15 for flats. In the Logbook, correct the shading to 8.
- **Right answer.** It's taken. Episode 4 has 20 flats that evening, and the card says "Ep. 4 (15
  ready)". README.md says that any entry can be corrected, and that an evening's log can't tell when
  panels came. With the same two counts typed in the other order, the same correction is taken.
- **What it did.** It refused, with "Only 5 panels are ready for shading in episode 4." Logging 3 more
  on the card is taken, but nothing says to do that.

### For the owner to decide

README.md gives the rule behind each of these, but not what comes of it:

- **A return that's typed before the evening's count is taken as redone at once.** In case 1, send 5
  panels of episode 1 back for effects, and then log the 16 that effects did on episode 4. "Oldest
  first" puts 5 of them on episode 1, and the page says "3 episodes" in hand. In the other order it
  says "0 episodes". The only sign is the hint under the field, "5 on episode 1, then 11 on episode 4".
- **An episode "came out" ahead of one that was missed.** With episodes 1 to 4 complete, I sent back 5
  panels of episode 1 and left them. On Mar 12 the chart said "episode 1 was missed" and "episode 2
  came out". Episode 2 left the desk, and the count of those that are stranded fell from 3 to 2. The
  Guide says that readers can't skip an episode.
- **One large return in a young log slows the whole forecast.** In a new log with the default
  settings, sending all 65 panels of episode 3 back for effects gives "33%" sent back, Apr 19 at risk,
  and advice to take a break. The same work, entered with Edit, gives "None in sight".

README.md doesn't give these:

- **A wrong year doesn't show in a booking or in time off,** since both are listed without one. In case
  1, a shading helper with a guess of 6 from Mar 1 to Mar 5 gives Jul 9. With 2028 typed for the last
  day, it's listed as "Mon, Mar 1 to Sun, Mar 5", and gives "None in sight".
- **A new log can open on the evening before it was started.** In the example, go back three evenings,
  and then start your own log. It shows Sun, Feb 28, and the first count goes there. Left open, it's
  still on Feb 28 the next day, with Mar 1 as missing. The heading and the message do give the date.
- **A tab stops saving if one of its saves fails and another tab then saves,** even once there's room.
  Its later counts weren't saved, that day or the next, and it didn't show the other tab's count. The
  notice stays up, but speaks only of "the last change".
- **A new release weekday moves past releases too.** On Wed, Mar 10, changing the first release from
  Fri, Mar 5 to Tue, Mar 2 took episode 2 as out, and left 1 in hand where there were 2. The form says
  only that later releases move.
- **Some corrections need the entry deleted or another logged.** A 0 has no Correct button, and a
  count can't be corrected to 0, or to more than its own episode had ready. A count that ran into the
  next episode is two rows, and each is corrected by itself.

# Each mistake has its file under site/src and the check that has to catch it, then the code as it
# is, and then the code with the mistake.

# The nine that the first tests missed. They weren't written down, so these are worked out from the
# tests that were added for them.

rules/outlook.stet by rules/outlook.tests
- entry.day + series.line_art_days)
+ entry.day + 1)

rules/outlook.stet by rules/outlook.tests
- rate: reading.rate_of(record),
+ rate: record.pace * 100,

rules/outlook.stet by rules/outlook.tests
- board_on(max(deadline, log_start))
+ board_on(min(deadline, max(deadline, log_start)))

rules/reading.stet by rules/reading.tests
- (it.day < today and it.kind != :off)
+ it.day < today

rules/setup.stet by rules/setup.tests
- { studio.is_example = false }
+ { studio.is_example = true }

views/desk.stet by views/desk.tests
- week = store.series.schedule.week_of(index)
+ week = Int(index)

views/recount.stet by views/logbook.tests
- Rework { ..rework, count }
+ rework

views/verdict.stet by views/verdict.tests
- store.add_break(risk.week, rescue.resume)
+ store.add_break(risk.week, risk.week + 1)

views/verdict.stet by views/what_if.tests
- bottleneck(store.series, trials.readings)
+ bottleneck(store.series, findings.readings)

# Mistakes that a claim has to rule out.

rules/board.stet by proof
- taken = min(left, panels)
+ taken = if panels > 900 { 0 } else { min(left, panels) }

rules/journal.stet by proof
- @entries.insert(@count_through(day), entry)
+ @entries.push(entry)

rules/journal.stet by proof
- @entries.retain(other => other != entry)
+ @entries.retain(other => other.day != day or other.event is not :held_up(_))

rules/journal.stet by proof
- @adopt(@entries[..position] + @entries[position + 1..])
+ @entries.remove(position)

rules/journal.stet by proof
- [corrected] + @entries[position + 1..]
+ [corrected] + @entries[position..]

rules/journal.stet by proof
- if count > unused_count { fail
+ if count > unused_count + 1 { fail

rules/shifts.stet by proof
- @finished += count
+ @finished = count

rules/shifts.stet by proof
- if rework.reached.step + 1 == stage.step and
+ if rework.redo.step + 1 == stage.step and

rules/shifts.stet by proof
- if rework.undoes(stage) { @lost
+ if rework.redo == stage { @lost

rules/shifts.stet by proof
- for day in start..=person.last_by(today) {
+ for day in start..person.last_by(today) {

rules/reading.stet by proof
- pace.estimate(team.guess_of(person), shifts)
+ pace.estimate(team.colorists.flats.guess, shifts)

rules/team.stet by proof
- off.from <= day <= off.through
+ off.from <= day < off.through

rules/schedule.stet by proof
- if skipped <= week {
+ if skipped < week {

rules/risk.stet by proof
- pub const max_break_weeks = 8
+ pub const max_break_weeks = 9

rules/risk.stet by proof
- not finish.is_by(schedule.deadline(week))
+ not finish.is_by(schedule.release_day(week))

rules/outlook.stet by proof
- first_at_risk(paused, coming, horizon)
+ first_at_risk(paused, coming, resume)

rules/outlook.stet by proof
- risk: find_risk(schedule, coming, horizon),
+ risk: find_risk(schedule, coming, horizon - 1),

rules/outlook.stet by proof
- episodes: journal.board_on(today), next
+ episodes: journal.board_on(today - 1), next

rules/outlook.stet by proof
- finish => finish.is_by(deadline)
+ finish => finish.is_by(deadline + 1)

# Mistakes where the proofs stop.

rules/forecast.stet by rules/forecast.tests
- if runs_out { 0 } else
+ if runs_out and effort == 0 { 0 } else

rules/forecast.stet by rules/forecast.tests
- effort / one_panel >= ready.sum
+ effort / one_panel > ready.sum

rules/forecast.stet by rules/forecast.tests
- next_line_art += series.line_art_days
+ next_line_art += 7

rules/forecast.stet by rules/forecast.tests
- day >= @first_day and
+ (day >= @first_day or @person.stage() != :effects) and

rules/outlook.stet by rules/outlook.tests
- schedule.next_index(horizon) + max_break_weeks,
+ schedule.next_index(horizon),

rules/outlook.stet by rules/outlook.tests
- entry.day <= today and entry.event is
+ entry.event is

rules/outlook.stet by rules/outlook.tests
- record.shift_on(today)?.tally.is_logged else false
+ record.shift_on(today).map(it => it.tally.finished > 0) else false

rules/reading.stet by rules/reading.tests
- @rate_of(@colorist) * @days_a_week /
+ @rate_of(@colorist) * 5 /

rules/reading.stet by rules/reading.tests
- ceil_div(@days_a_week *
+ ceil_div(5 *

rules/reading.stet by rules/reading.tests
- if weekly_panels < narrowest
+ if weekly_panels <= narrowest

rules/reading.stet by rules/reading.tests
- it => it.tally.is_logged or (
+ it => (

rules/setup.stet by rules/setup.tests
- Entry { day: today - 1,
+ Entry { day: today,

rules/setup.stet by rules/setup.tests
- lead_days: series.schedule.lead_days,
+ lead_days: 1,

rules/setup.stet by rules/setup.tests
- line_art_days: series.line_art_days,
+ line_art_days: 7,

rules/setup.stet by rules/setup.tests
- notice_weeks: series.schedule.notice_weeks,
+ notice_weeks: 2,

store.stet by views/chart.tests
- it.series.schedule.breaks.swap_remove(week)
+ it.series.schedule.breaks.retain(other => other < week)

store.stet by views/time_off.tests
- retain(other => other != off)
+ retain(other => other.stage != off.stage)

store.stet by store.tests
- max_steps: 50
+ max_steps: 5

store.stet by store.tests
- if before != @slot.value { @history.record(before) }
+ @history.record(before)

views/tally.stet by views/tally.tests
- store.set_held_up(day, person, is_held_up)
+ store.set_held_up(max(day, store.journal.entries.last()?.day else day), person, is_held_up)

views/tally.stet by views/tally.tests
- store.journal.is_held_up(day, person.stage(),
+ store.journal.is_held_up(day, :flats,

views/send_back.stet by views/send_back.tests
- store.add_entry(Entry { day, event })
+ store.add_entry(Entry { day: max(day, store.journal.entries.last()?.day else day), event })

views/send_back.stet by views/send_back.tests
- unicode.trim(@note)
+ unicode.trim("")

views/send_back.stet by views/send_back.tests
- else return, redo: @redo, reached: @reached }
+ else return, redo: @redo, reached: furthest_stage(episode) }

views/line_art.stet by views/desk.tests
- store.journal.board_on(last_day).size
+ store.journal.board_on(min(day, last_day)).size

views/line_art.stet by views/desk.tests
- var effects: Panels? = counts.effects
+ var effects: Panels? = counts.shading

views/desk.stet by views/desk.tests
- live episodes = store.journal.board_on(day)
+ live episodes = store.journal.board_on(calendar.today)

views/desk.stet by views/desk.tests
- upcoming_week(day)
+ upcoming_week(calendar.today)

views/verdict.stet by views/verdict.tests
- live first = store.series.number_of(trials.ahead.next_index)
+ live first = store.series.number_of(0)

views/verdict.stet by views/verdict.tests
- number_of(risk.index)
+ number_of(risk.week)

views/verdict.stet by views/verdict.tests
- is_in_time = calendar.today <= @announce_by
+ is_in_time = calendar.today <= @start

views/verdict.stet by views/verdict.tests
- none => "leaves no risk in sight"
+ none => ""

views/chart.stet by views/chart.tests
- trials.ahead.forecast.finish_of(week.index)
+ trials.ahead.forecast.finish_of(week.week)

views/chart.stet by views/chart.tests
- episode = "episode {store.series.number_of(week.index)}"
+ episode = "episode {store.series.number_of(week.week)}"

views/chart.stet by views/chart.tests
- :missed => "{episode} was missed"
+ :missed => "{episode} came out"

views/what_if.stet by views/what_if.tests
- trials.try_pace(stage, value)
+ trials.try_pace(:shading, value)

views/time_off.stet by views/time_off.tests
- TimeOff { stage: @stage, from, through }
+ TimeOff { stage: @stage else :shading, from, through }

words.stet by views/desk.tests
- :already => "Complete"
+ :already => "Expected"

# The morning's queue, earlier evenings, planned breaks and other tabs.

rules/shifts.stet by proof
- left[index] = max(left[index] - rework.count, 0)
+ left[0] = max(left[0] - rework.count, 0)

rules/forecast.stet by rules/outlook.tests
- if day == start.today { ready =
+ if day < start.today { ready =

rules/shifts.stet by rules/outlook.tests
- journal.entries.filter(entry => entry.day == day)
+ journal.entries.filter(entry => entry.day > day)

rules/journal.stet by proof
- min(unused[i], episodes[i].ready_for(stage))
+ episodes[i].ready_for(stage)

rules/risk.stet by proof
- if schedule.next_index(resume) - schedule.next_index(at_risk) > max_break_weeks {
+ if resume - at_risk > max_break_weeks {

rules/outlook.stet by rules/outlook.tests
- start.episodes.size - 1)
+ 0)

rules/schedule.stet by proof
- max(7 * @notice_weeks, 1)
+ 7 * @notice_weeks

rules/setup.stet by tabs.tests
- if Setup.of(studio.series) != seen {
+ if studio.series.title != seen.title {

store.stet by tabs.tests
- @slot.change(it => it = copy restored)
+ @slot.set(restored)

# Added panels, dated work days, and the notices of what the log lacks.

views/add_panels.stet by views/add_panels.tests
- Entry { day, event }
+ Entry { day: min(day, store.journal.entries.last()?.day else day), event }

views/desk.stet by views/add_panels.tests
- <AddPanels day={day}
+ <AddPanels day={calendar.today}

rules/outlook.stet by rules/outlook.tests
- entry.event is :line_art(_, _))
+ entry.event is :line_art(_, _) | :panels_added(_, _))

rules/team.stet by proof
- it => day < it.changed_on
+ it => day <= it.changed_on

rules/team.stet by proof
- min(it.changed_on, today)
+ it.changed_on

rules/setup.stet by proof
- colorist.change_work_days(work_days, today)
+ colorist.work_days = copy work_days

rules/reading.stet by proof
- const days_pointed_out = 14
+ const days_pointed_out = 13

rules/reading.stet by rules/reading.tests
- const days_pointed_out = 14
+ const days_pointed_out = 15

rules/reading.stet by rules/reading.tests
- or day == latest?.day
+ or latest?.kind == :unlogged

views/notices.stet by views/notices.tests
- evenings.first()
+ evenings.last()

rules/outlook.stet by views/notices.tests
- if due >= today { return none }
+ if due > today { return none }

rules/outlook.stet by views/notices.tests
- board.queue(episodes, :flats) > 0
+ board.queue(episodes, :flats) > 1

# Helpers.

rules/shifts.stet by proof
- left.sum(count => count) - tally.by_other, 0)
+ left.sum(count => count), 0)

rules/shifts.stet by proof
- :held_up(done) if done == stage and is_own
+ :held_up(done) if done == stage

rules/team.stet by proof
- { min(day, booking.through) }
+ { min(day, booking.through + 1) }

rules/team.stet by proof
- (person is :colorist(stage) and stage == away)
+ person.stage() == away

rules/studio.stet by proof
- it != seen and it.overlaps(changed)
+ it != seen and it.overlaps(seen)

rules/studio.stet by proof
- and entry.day > through {
+ and entry.day > through + 1 {

rules/studio.stet by proof
- count, only, by: person.role())
+ count, only)

rules/journal.stet by proof
- corrected = Entry { ..seen, event }
+ corrected = Entry { day: seen.day, event }

rules/hiring.stet by proof
- pub const max_weeks = 26
+ pub const max_weeks = 25

rules/team.stet by rules/reading.tests
- :helper(booking) => booking.guess
+ :helper(booking) => @colorists.of(booking.stage).guess

rules/shifts.stet by rules/outlook.tests
- if done == stage and index < left.size {
+ if done == stage and index > left.size {

rules/forecast.stet by rules/forecast.tests
- at_work.sum(worker => worker.rate)
+ at_work[0].rate

views/tally.stet by helping.tests
-  key={booking.from}
+  key={booking.stage}

views/tally.stet by helping.tests
- person.stage(), person.role())
+ person.stage(), :colorist)

views/booking_forms.stet by views/booking_forms.tests
- @draft.last = date_of(value)
+ @draft.last = date_of(value + 1)

views/chart.stet by views/chart.tests
- booking => booking.stage == stage
+ booking => booking.stage.step <= stage.step

# The cautious pace and date.

rules/caution.stet by proof
- shift.kind == :full and shift.day > today - days_looked_at
+ (shift.kind == :full or shift.kind == :waiting) and shift.day > today - days_looked_at

rules/caution.stet by if_slow.tests
- const days_looked_at = 14
+ const days_looked_at = 15

rules/caution.stet by rules/reading.tests
- (10 * total + slowest_days / 2)
+ (10 * total)

rules/caution.stet by proof
- helper.pace = cautious_pace(helper, today)
+ helper.pace = max(helper.pace, cautious_pace(helper, today))

rules/caution.stet by rules/caution.tests
- min(slow.week, usual else slow.week)
+ max(slow.week, usual else slow.week)

findings.stet by if_slow.tests
- @readings, @ahead.risk?.week, calendar.today)
+ @readings, none, calendar.today)

views/verdict.stet by if_slow.tests
- if not trials.is_trying { <CautiousDate/> }
+ <CautiousDate/>

views/verdict.css by if_slow.tests
- min-height: 14.2rem
+ min-height: 12.3rem

# The shortcuts, years, sliders, raised counts and deadlines that have passed.

views/what_if.stet by store.tests
- if key.ctrl or key.meta {
+ if (key.ctrl or key.meta) and not key.shift {

store.stet by store.tests
- if not step(edit restored) { return false }
+ if not step(edit restored) { return true }

words.stet by years.tests
- is_this_year = ends.all(
+ is_this_year = ends.any(

trials.stet by views/what_if.tests
- restart on @put_at, @tried
+ restart on @put_at

rules/raising.stet by proof
- was + journal.unused_on(seen.day, stage)[index])
+ was + journal.board_on(seen.day)[index].ready_for(stage))

rules/raising.stet by proof
- journal = longer
+ _ = longer

rules/raising.stet by rules/raising.tests
- in_turn(journal.board_on(day - 1),
+ in_turn(journal.board_on(day),

rules/raising.stet by proof
- corrected = Entry { ..seen, event: raised }
+ corrected = Entry { day: seen.day, event: raised }

rules/raising.stet by proof
- return :moved
+ return :second_row

rules/outlook.stet by proof
- count = if deadline < today {
+ count = if deadline <= today {

views/chart.stet by views/chart.tests
- week.status is :at_risk | :missed
+ week.status is :at_risk

# What the views share.

views/single_click.stet by journeys.tests
- event.click_count <= 1
+ event.click_count <= 2

views/refusal.stet by views/logbook.tests
- , duration: 10s)
+ , duration: 5s)

views/date_span.stet by views/time_off.tests
- if through < from {
+ if through <= from {

views/chart.stet by views/chart.tests
- not is_late_one and trials
+ trials

views/logbook.stet by views/logbook.tests
- stage: entry.event.logged_stage(),
+ stage: none,

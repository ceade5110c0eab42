// The page's three answers, as a strip of three comic panels.
import widgets/toasts
import ../calendar
import ../findings
import ../rules/outlook { Rescue, Risk, weeks_ahead }
import ../rules/reading { bottleneck }
import ../rules/risk { max_break_weeks }
import ../store
import ../trials
import ../words { long_date, short_date }
import ./art { CatOnCushions }
import ./caption { ForecastCaption }
import ./single_click { SingleClickButton }

pub view Verdict() {
  <div class="verdict">
    <InHand/>
    <FirstRisk/>
    <LatestBreak/>
  </div>
}

view InHand() {
  live count = trials.ahead.cushion
  live first = store.series.number_of(trials.ahead.next_index)
  live last_week = store.series.schedule.week_of(trials.ahead.next_index + max(@count - 1, 0))
  live last_release = long_date(store.series.schedule.release_day(@last_week))
  live stranded = trials.ahead.stranded

  <section id="in-hand" class="frame in-hand" class.at-risk={@count == 0}>
    <h2 class="caption">"In hand"</h2>
    <p class="answer">{words.episodes(@count)}</p>
    <p>
      match @count {
        0 => "The next release has no complete episode to cover it."
        1 => "Episode {@first} is complete, and covers {@last_release}."
        else => "Episodes {@first}–{@first + @count - 1} are complete, and cover you through {@last_release}."
      }
    </p>
    if @stranded > 0 {
      <p>"Not counted: {words.episodes(@stranded)} complete behind an unfinished one."</p>
    }
    <CatOnCushions count={@count}/>
  </section>
}

view FirstRisk() {
  live schedule = store.series.schedule

  <section id="first-risk" class="frame" class.at-risk={trials.ahead.risk is not none}>
    <ForecastCaption text="First release at risk"/>
    if trials.ahead.risk is some(risk) {
      <p class="answer">{long_date(@schedule.release_day(risk.week))}</p>
      <p>
        "Episode {store.series.number_of(risk.index)}, due {short_date(@schedule.deadline(risk.week))}. "
        if @schedule.release_day(risk.week) <= calendar.today {
          "By the log, it missed its release. "
        }
        "{words.progress(risk.finish, @schedule.deadline(risk.week))}."
      </p>
    } else {
      <p class="answer">"None in sight"</p>
      <p>"At this pace, every release for the next {weeks_ahead} weeks is on time."</p>
    }
    <Cause/>
    if not trials.is_trying { <CautiousDate/> }
  </section>
}

view Cause() {
  live narrowest = bottleneck(store.series, trials.readings)
  live needed = store.series.usual_panels

  if @narrowest.weekly_panels < @needed {
    <p>
      "{@narrowest.stage?.label else "Line art"} is the bottleneck, at {@narrowest.weekly_panels} "
      "of the {words.panels(@needed)} that a week needs."
    </p>
  }
}

view CautiousDate() {
  live date = findings.cautious_risk.map(week => long_date(store.series.schedule.release_day(week)))

  <p id="if-slow">"If we're slow: " <b>{@date else "none in sight"}</b></p>
}

view LatestBreak() {
  <section id="latest-break" class="frame latest-break">
    <ForecastCaption text="Latest break that helps"/>
    if trials.ahead.risk is some(risk) {
      if risk.rescue is some(rescue) {
        <Advice risk={risk} rescue={rescue}/>
      } else {
        <p class="answer">"No break will do"</p>
        <p>
          "Even {max_break_weeks} more weeks off wouldn’t be enough. Check that the log is up to date."
        </p>
      }
    } else {
      <p class="answer">"None needed"</p>
      <p>"Take one anyway if the team needs it."</p>
    }
  </section>
}

view Advice(risk: Risk, rescue: Rescue) {
  live schedule = store.series.schedule
  live start = @schedule.release_day(risk.week)
  live announce_by = @schedule.announce_by(risk.week)
  live is_in_time = calendar.today <= @announce_by
  live weeks_added = @schedule.next_index(rescue.resume) - risk.index
  live length = words.weeks(@weeks_added)
  live first_week_off = if risk.index == 0 { 0 } else { @schedule.week_of(risk.index - 1) + 1 }
  live weeks_off = rescue.resume - @first_week_off
  live effect = match rescue.next_risk {
    some(week) => "moves the first risk to {short_date(@schedule.release_day(week))}"
    none => "leaves no risk in sight"
  }

  fn take_break() {
    toasts.show("Planned a break of {@length} from {short_date(@start)}.", kind: :success)
    store.add_break(risk.week, rescue.resume)
  }

  if @is_in_time {
    <p class="answer">"Week of {short_date(@start)}"</p>
    <p>"A break of {@length} {@effect}. Announce it by " <b>{long_date(@announce_by)}</b> "."</p>
  } else {
    <p class="answer">"Too late to plan"</p>
    <p>
      "Notice was due on {short_date(@announce_by)}. "
      "An emergency break of {@length} from {short_date(@start)} {@effect}."
    </p>
  }
  if @weeks_off > @weeks_added {
    <p>"With the weeks already off, that makes {words.weeks(@weeks_off)} without a release."</p>
  }
  <SingleClickButton class="small" on.press={take_break()}>
    if @is_in_time { "Plan this break" } else { "Take the break anyway" }
  </SingleClickButton>
}

// How the page gets its figures, for anyone who wonders whether to trust them.
import ../rules/hiring { max_weeks }
import ../rules/outlook { weeks_ahead }

pub view Guide() {
  <div class="side-by-side">
    <Topic title="The cushion">
      "An episode is complete when every panel has flats, shading and effects, in that order. "
      "The cushion is the run of complete episodes that haven’t come out. Readers can’t skip one, "
      "so a single returned panel takes out its episode, and every episode behind it."
    </Topic>
    <Topic title="Pace and waiting">
      "A pace starts at your guess, and each full day moves it a fifth of the way to that day’s count. "
      "Someone who clears all that was ready in the morning is taken to have waited. "
      "So is someone who logs a work day that began with fewer panels in their queue than their pace, "
      "however many they finish. That means a slow day on a short queue is taken for waiting. "
      "A day of waiting can raise a pace, but never lowers it. A day with no entry is left out."
    </Topic>
    <Topic title="The forecast">
      "The next {weeks_ahead} weeks are played through a day at a time, oldest episode first. "
      "Each colorist works at their pace, less the share that gets sent back, on the panels that are "
      "ready that morning. Line art comes as often as the settings say."
    </Topic>
    <Topic title="Breaks">
      "In a break nothing comes out, but coloring goes on, so each later episode gains a week. "
      "The last week that helps is that of the release at risk, and it has to be announced ahead. "
      "If the team will rest too, add that as time off."
    </Topic>
    <Topic title="The cautious pace">
      "The figure marked “if slow” is the average of that person’s three slowest full days in the last 14 "
      "days, today included. Days of waiting are left out, since they never lower a pace. So are days "
      "with no entry, and work on a day off. With fewer than three days to go by, it’s their usual pace, "
      "and it’s never above that."
    </Topic>
    <Topic title="The cautious date">
      "“If we're slow” is the first release that the same forecast would miss with everyone at their "
      "cautious pace, helpers too. It’s never later than the first release at risk, and is hidden while "
      "a slider is moved. Everything else goes by the usual paces, so if this date is near, think about "
      "announcing a break while there’s time."
    </Topic>
    <Topic title="Helpers">
      "Book a freelancer in Plan ahead. A stage has one helper at a time, who logs their own count on "
      "its card and has their own pace, so don’t log the two people’s sum. Each one’s queue for the day "
      "is the morning’s, less what the other finished. So nobody’s pace falls because the other took "
      "the work. The whole team’s time off applies to a helper, and the colorist’s own leave doesn’t."
    </Topic>
    <Topic title="How long to book a helper">
      "The forecast adds a helper’s pace on the days that they work, and the chart marks those weeks. "
      "A new booking’s form tries 1 to {max_weeks} whole weeks at the real paces, and gives the fewest "
      "that leave no release at risk. That covers only the next {weeks_ahead} weeks, so a stage that’s "
      "too slow will fall behind again. The sliders and the bottleneck are about the regular colorists."
    </Topic>
  </div>
}

view Topic(title: Str, children: view()) {
  <section class="frame">
    <h2 class="caption">{title}</h2>
    <p>children()</p>
  </section>
}

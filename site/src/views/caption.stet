import ../trials

// The heading of a frame that follows the forecast. It says when that's only a what-if.
pub view ForecastCaption(text: Str) {
  <h2 class="caption" class.is-trial={trials.is_trying}>
    if trials.is_trying { "What if · " }
    {text}
  </h2>
}

// Small pieces that several screens draw.

// A topic's number in the cycle, drawn as a road sign. An extra topic has a plus.
pub view TopicSign(number: Int?) {
  <span class="topic-sign" class.extra={number is none}>
    if number is some(place) { "{place}" } else { "+" }
  </span>
}

// The foot of a form in a dialog.
pub view FormButtons(submit: Str = "Save", on.cancel) {
  <footer>
    <button type="button" on.click={on.cancel()}>"Cancel"</button>
    <button class="primary">{submit}</button>
  </footer>
}

// Small pieces that several screens draw.
import ../../src/sessions { Choice, ShownSession }
import ./words

// A topic's number in the cycle, drawn as a road sign. An extra topic has a plus.
pub view TopicSign(number: Int?) {
  <span class="topic-sign" class.extra={number is none}>
    if number is some(place) { "{place}" } else { "+" }
  </span>
}

// The start of a row that's about a session. Its children go underneath.
pub view SessionTitle(session: ShownSession, children: view() = view() {}) {
  <div class="topic">
    <TopicSign number={session.topic_number}/>
    <div class="titled">
      <strong><a href="/sessions/{session.id}">{session.title}</a></strong>
      <small>"{words.date_and_time(session.span)} · {session.instructor}"</small>
      children()
    </div>
  </div>
}

// A select and its label, laid out as a `Field` is. Its value is "" until something is chosen.
pub view Choose(label: Str, choices: [Choice], ...select) {
  <div>
    <label>
      {label}
      <select ...>
        <option value="">"Choose…"</option>
        for choice in choices { <option value={choice.id}>{choice.name}</option> }
      </select>
    </label>
  </div>
}

// The foot of a form in a dialog.
pub view FormButtons(submit: Str = "Save", on.cancel) {
  <footer>
    <button type="button" on.click={on.cancel()}>"Cancel"</button>
    <button class="primary">{submit}</button>
  </footer>
}

// The school's name and time zone.
import editing { Draft }
import locale
import widgets/combobox
import widgets/toasts
import ../../src/school
import ./layout { Field }
import ./setup { Setup }

view SchoolScreen() at "/setup/school" in Setup {
  live saved = await Server.school.settings()
  var draft = Draft.of(@saved)
  live zones = Server.school.zones(@draft.zone.text())

  <title>"School"</title>
  <hgroup>
    <h1>"School"</h1>
    <p>"The time zone decides when a session has begun, and when it can be claimed."</p>
  </hgroup>
  <form
    class="card slim"
    edits={edit @draft}
    key={1}
    on.submit={
      await Server.school.update(form)
      toasts.show("Saved.", kind: :success)
    }
  >
    <Field label="Name" value={edit @draft.name} required/>
    <label>
      "Time zone"
      <combobox.Combobox
        text={@draft.zone.text()}
        options={@zones else []}
        on.input={@draft.zone.set(value)}
        on.pick={@draft.zone.set(value)}
      >
        view row(zone) { {zone} }
      </combobox.Combobox>
    </label>
    if locale.zone_name() is some(here) and here != @draft.zone.text() {
      <p>
        <button type="button" class="link" on.click={@draft.zone.set(here)}>
          "Use this device's zone, {here}"
        </button>
      </p>
    }
    <footer><button class="primary">"Save"</button></footer>
  </form>
}

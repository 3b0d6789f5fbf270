// The office's list of license classes.
import calls
import editing { Draft }
import icons { Icon }
import widgets/dialog
import ../../src/classes { ListedClass }
import ./layout { Field }
import ./parts { FormButtons }
import ./setup { Setup }

view ClassesScreen() at "/setup/classes" in Setup {
  live all = await Server.classes.list()
  var is_adding = false

  <title>"Classes"</title>
  <header class="row spread">
    <hgroup>
      <h1>"Classes"</h1>
      <p>"A student needs the topics for everyone, and those of each of their license classes."</p>
    </hgroup>
    <button class="primary" on.click={@is_adding = true}>
      <Icon name={icons.plus}/>
      "Add a class"
    </button>
  </header>
  if @all.is_empty() {
    <p class="empty">"There are no classes, so every student needs the same topics."</p>
  } else {
    <ul class="list classes">
      for listed in @all { <ClassRow listed={listed}/> }
    </ul>
  }
  if @is_adding { <NewClassDialog on.close={@is_adding = false}/> }
}

view ClassRow(listed: ListedClass) {
  live decision = calls.deciding_on(listed)
  var is_renaming = false

  <li>
    <div class="titled"><strong>{listed.name}</strong></div>
    <button class="ghost icon" aria-label="Rename {listed.name}" on.click={@is_renaming = true}>
      <Icon name={icons.pencil}/>
    </button>
    <button
      class="ghost icon"
      aria-label="Remove {listed.name}"
      on.click={
        if await dialog.confirm("Remove {listed.name}?", accept: "Remove", is_destructive: true) {
          await Server.classes.remove(@decision.seen)
        }
      }
    >
      <Icon name={icons.trash_2}/>
    </button>
    if @is_renaming {
      <RenameDialog listed={listed} on.close={@is_renaming = false}/>
    }
  </li>
}

view NewClassDialog(on.close) {
  <dialog.Dialog aria-label="New class" on.close={on.close()}>
    <h2>"New class"</h2>
    <form
      on.submit={
        _ = await Server.classes.add(form)
        on.close()
      }
    >
      <Field label="Name" name="name" required autofocus autocomplete="off"/>
      <p class="muted">"While the school has classes, a student who has none can't be complete."</p>
      <FormButtons on.cancel={on.close()}/>
    </form>
  </dialog.Dialog>
}

view RenameDialog(listed: ListedClass, on.close) {
  var draft = Draft.of(listed.name)

  <dialog.Dialog aria-label="Rename class" on.close={on.close()}>
    <h2>"Rename class"</h2>
    <form
      edits={edit @draft}
      key={listed.id}
      on.submit={
        await Server.classes.rename(listed.id, form)
        on.close()
      }
    >
      <Field label="Name" value={edit @draft} required autofocus autocomplete="off"/>
      <FormButtons on.cancel={on.close()}/>
    </form>
  </dialog.Dialog>
}

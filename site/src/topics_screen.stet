// The office's list of topics.
import calls
import editing { Draft }
import icons { Icon }
import extra/sortable { Sortable }
import widgets/dialog
import ../../src/classes
import ../../src/topics { ListedTopic, TopicDetails }
import ./class_parts { ClassBadges, ClassPicker }
import ./layout { Field }
import ./parts { FormButtons, TopicSign }
import ./setup { Setup }

view TopicsScreen() at "/setup/topics" in Setup {
  live all = await Server.topics.list()
  live extras = @all.filter(topic => not topic.details.is_required)
  live moves = Server.topics.move.pending.map(call => (call.args.id, call.args.ahead_of))
  live required = with_moves(@all.filter(topic => topic.details.is_required), @moves)
  var is_adding = false

  <title>"Topics"</title>
  <header class="row spread">
    <hgroup>
      <h1>"Topics"</h1>
      <p>"The cycle teaches the required topics in this order, and then starts again."</p>
    </hgroup>
    <button class="primary" on.click={@is_adding = true}>
      <Icon name={icons.plus}/>
      "Add a topic"
    </button>
  </header>
  if @all.is_empty() {
    <div class="empty">
      <p>"There are no topics yet. Add your own, or start from the usual twelve and edit them."</p>
      <button on.click={await Server.topics.add_usual()}>"Add the usual topics"</button>
    </div>
  }
  <Sortable
    items={@required}
    id={topic => topic.id}
    name={topic => topic.details.title}
    label="Required topics"
    class="topics"
    by_handle_only={true}
    on.move={Server.topics.move(value.id, value.before)}
  >
    view row(topic) { <TopicRow topic={topic}/> }
  </Sortable>
  if not @extras.is_empty() {
    <section>
      <hgroup>
        <h2>"Extra topics"</h2>
        <p>"Nobody needs these to finish. Schedule them by hand in the timetable."</p>
      </hgroup>
      <ul class="list">
        for topic in @extras { <li><TopicRow topic={topic}/></li> }
      </ul>
    </section>
  }
  if @is_adding { <NewTopicDialog on.close={@is_adding = false}/> }
}

// The order that's shown includes the moves that are still on their way to the server.
fn with_moves(take shown: List<ListedTopic>, moves: [(Text, Text?)]) -> List<ListedTopic> {
  for (id, ahead_of) in moves {
    moved = shown.remove(shown.find_where(topic => topic.id == id) else continue)
    shown.insert(shown.find_where(topic => topic.id == ahead_of) else shown.size, moved)
  }

  shown
}

view TopicRow(topic: ListedTopic) {
  live title = topic.details.title
  live decision = calls.deciding_on(topic.details)
  var is_editing = false

  <div class="topic">
    <TopicSign number={topic.number}/>
    <div class="titled">
      <strong>{@title}</strong>
      <small>"Counts from {topic.details.minimum} minutes"</small>
      <ClassBadges names={topic.class_names}/>
    </div>
    <button class="ghost icon" aria-label="Edit {@title}" on.click={@is_editing = true}>
      <Icon name={icons.pencil}/>
    </button>
    <button
      class="ghost icon"
      aria-label="Remove {@title}"
      on.click={
        if await dialog.confirm("Remove {@title}?", accept: "Remove", is_destructive: true) {
          await Server.topics.remove(topic.id, @decision.seen)
        }
      }
    >
      <Icon name={icons.trash_2}/>
    </button>
    if @is_editing {
      <EditTopicDialog topic={topic} on.close={@is_editing = false}/>
    }
  </div>
}

view NewTopicDialog(on.close) {
  var draft = Draft<TopicDetails>.blank().preset((edit new) => {
    new.minimum.set(80)
    new.is_required.set(true)
  })

  <dialog.Dialog aria-label="New topic" on.close={on.close()}>
    <h2>"New topic"</h2>
    <form
      edits={edit @draft}
      key={1}
      on.submit={
        _ = await Server.topics.add(form)
        on.close()
      }
    >
      <TopicFields topic={edit @draft}/>
      <FormButtons on.cancel={on.close()}/>
    </form>
  </dialog.Dialog>
}

view EditTopicDialog(topic: ListedTopic, on.close) {
  var draft = Draft.of(topic.details)

  <dialog.Dialog aria-label="Edit topic" on.close={on.close()}>
    <h2>"Edit topic"</h2>
    <form
      edits={edit @draft}
      key={topic.id}
      on.submit={
        await Server.topics.update(topic.id, form)
        on.close()
      }
    >
      <TopicFields topic={edit @draft}/>
      <p class="muted">"A new minimum applies only to sessions that haven't begun."</p>
      <FormButtons on.cancel={on.close()}/>
    </form>
  </dialog.Dialog>
}

view TopicFields(edit topic: Draft<TopicDetails>) {
  live classes = Server.classes.list()

  <Field label="Title" value={edit @topic.title} required autofocus/>
  <Field label="Minimum minutes" type="number" value={edit @topic.minimum} required/>
  <label><input type="checkbox" checked={edit @topic.is_required}/> "Required to finish"</label>
  if @classes is some(all) and not all.is_empty() and @topic.is_required.value() == true {
    <ClassPicker
      label="Only for these classes"
      hint="Leave this empty if everyone needs the topic."
      all={all}
      ids={edit @topic.class_ids}
    />
  }
}

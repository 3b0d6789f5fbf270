// The office's list of topics.
import editing { Draft }
import icons { Icon }
import widgets/dialog
import ../../src/topics { ListedTopic, TopicDetails }
import ./layout { Field, Shell }
import ./parts { TopicSign }

view TopicsScreen() at "/topics" in Shell {
  live all = await Server.topics.list()
  var is_adding = false

  <title>"Topics"</title>
  <header>
    <hgroup>
      <h1>"Topics"</h1>
      <p>"The cycle teaches the required topics in this order, and then starts again."</p>
    </hgroup>
    <button class="primary" on.click={@is_adding = true}>
      <Icon name={icons.plus}/>
      "Add a topic"
    </button>
  </header>
  <ul class="list">
    for topic in @all { <li><TopicRow topic={topic}/></li> }
  </ul>
  if @is_adding { <NewTopicDialog on.close={@is_adding = false}/> }
}

view TopicRow(topic: ListedTopic) {
  <div class="topic">
    <TopicSign number={topic.number}/>
    <div class="titled">
      <strong>{topic.details.title}</strong>
      <small>"Counts from {topic.details.minimum} minutes"</small>
    </div>
  </div>
}

view NewTopicDialog(on.close) {
  var draft = Draft<TopicDetails>.blank().preset((edit new) => {
    new.minimum.set(80)
    new.is_required.set(true)
  })

  <dialog.Dialog aria-label="New topic" on.close={on.close()}>
    <h2>"New topic"</h2>
    <form
      edits={edit @draft}
      key={1}
      on.submit={
        _ = await Server.topics.add(form)
        on.close()
      }
    >
      <TopicFields topic={edit @draft}/>
      <footer>
        <button type="button" on.click={on.close()}>"Cancel"</button>
        <button class="primary">"Save"</button>
      </footer>
    </form>
  </dialog.Dialog>
}

view TopicFields(edit topic: Draft<TopicDetails>) {
  <Field label="Title" value={edit @topic.title} required autofocus/>
  <Field label="Minimum minutes" type="number" value={edit @topic.minimum} required/>
  <label><input type="checkbox" checked={edit @topic.is_required}/> "Required to finish"</label>
}

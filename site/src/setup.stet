// The tabs that go around the office's set-up screens.
import router
import widgets/tabs
import ./layout { Shell }

table Section | label: Str {
  topics      | "Topics"
  classes     | "Classes"
  cycle       | "Cycle"
  school      | "School"
}

pub view Setup(children: view()) in Shell {
  live section = Section.from_name(router.segments().get(1) else "") else :topics

  <tabs.Tabs
    id="setup"
    aria-label="Set-up"
    items={Section.all}
    selected={@section}
    on.select={router.push("/setup/{value.name}")}
  >
    view label(tab) { {tab.label} }
  </tabs.Tabs>
  <tabs.Panel id="setup" class="stack">children()</tabs.Panel>
}

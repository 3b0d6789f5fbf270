// How license classes are shown and picked.
import browser
import editing { Draft }
import text_search
import widgets/combobox { MultiSelect, Option }
import ../../src/classes { ListedClass }

pub view ClassBadges(names: [Text], is_compact: Bool = false) {
  if not names.is_empty() {
    <span class="row class-badges" class.compact={is_compact}>
      for name in names { <span class="badge">{name}</span> }
    </span>
  }
}

// A field for any number of the school's classes.
pub view ClassPicker(label: Str, hint: Str, all: [ListedClass], edit ids: Draft<List<Text>>) {
  var search = ""
  var field: HTMLInputElement? = none
  live options = all.map(it => Option { value: it.id, label: it.name })

  // One that has been removed meanwhile keeps its chip, so that it can be taken out.
  live chosen = (@ids.value() else []).map(id => Option {
    value: id,
    label: all.first_where(it => it.id == id)?.name else "Removed",
  })

  // The draft has only what's picked, so any other text has to stop the form.
  task refuse_unpicked {
    restart on @search, @field

    problem = if @search.is_blank() {
      ""
    } else {
      "Pick a class from the list, or empty this field."
    }

    if @field is some(input) { input.set_custom_validity(problem) }
  }

  <div class="class-picker" form-part={edit @ids}>
    <label for="class-picker">{label}</label>
    <MultiSelect
      id="class-picker"
      chosen={@chosen}
      options={@options.filter(it => text_search.contains(it.label, @search))}
      on.mount={@field = element}
      on.search={@search = value}
      on.change={@ids.set(value.map(it => it.value))}
    />
    <small class="muted">{hint}</small>
  </div>
}

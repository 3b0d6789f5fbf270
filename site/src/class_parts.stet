// How license classes are shown and picked.
import editing { Draft }
import text_search
import widgets/combobox { MultiSelect, Option }
import ../../src/classes { ListedClass }

pub view ClassBadges(names: [Text], is_compact: Bool = false) {
  if not names.is_empty() {
    <span class="row class-badges" class.compact={is_compact}>
      for name in names { <span class="badge">{name}</span> }
    </span>
  }
}

// A field for any number of the school's classes.
pub view ClassPicker(label: Str, hint: Str, all: [ListedClass], edit ids: Draft<List<Text>>) {
  var search = ""
  live options = all.map(it => Option { value: it.id, label: it.name })

  // One that has been removed meanwhile keeps its chip, so that it can be taken out.
  live chosen = (@ids.value() else []).map(id => Option {
    value: id,
    label: all.first_where(it => it.id == id)?.name else "Removed",
  })

  <div class="class-picker" form-part={edit @ids}>
    <label for="class-picker">{label}</label>
    <MultiSelect
      id="class-picker"
      chosen={@chosen}
      options={@options.filter(it => text_search.contains(it.label, @search))}
      on.search={@search = value}
      on.change={@ids.set(value.map(it => it.value))}
    />
    <small class="muted">{hint}</small>
  </div>
}

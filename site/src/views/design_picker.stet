// A field for a design's name, which offers those in the rack that have what's typed in them.
import text_search
import widgets/combobox
import ../rules/names { is_same_name }
import ../shop

// `offers_typed_name` is whether a name is still offered once it's typed in full.
pub view DesignPicker(typed: Str, offers_typed_name: Bool, on.name: Text, ...combobox.Combobox) {
  live designs = shop.sets.keys()
    .filter(it => text_search.contains(it, typed))
    .filter(it => offers_typed_name or not is_same_name(it, typed))
    .sorted()

  <combobox.Combobox
    text={typed}
    options={@designs}
    on.input={on.name(value)}
    on.pick={on.name(value)}
    ...
  >
    view row(name) { {name} }
  </combobox.Combobox>
}

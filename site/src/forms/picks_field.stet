// A field for some territories, languages or formats, which are shown as chips.
import text_search
import unicode
import widgets/combobox { MultiSelect, Option }
import ../rules/catalog { Axis, Group }
import ../rules/picks { Picks }
import ../rules/wording
import ./scope_draft { ScopeDraft }

pub table id_of(axis: Axis) -> Literal {
  :territory => "territories"
  :language  => "languages"
  :format    => "formats"
}

// `on.type` is given the text that stands beside the chips, which is empty if it's only spaces.
pub view PicksField(id: HtmlName, axis: Axis, scope: ScopeDraft, on.change: Picks, on.type: Text) {
  var search = ""
  live picks = scope.picks(axis)

  // The field starts with no text, even if the draft has some from the last time that it was drawn.
  task report_no_text {
    if scope.unpicked_in(axis) != "" { on.type("") }
  }

  // Enter is for picking. With nothing to pick, it would send the form without what was typed.
  <div
    class="field"
    on.keydown={if event.key == "Enter" and event.in_text_field { event.prevent_default() }}
  >
    <label for={id}>{axis.label}</label>
    if not @picks.is_empty() and @picks != axis.whole() {
      <button
        type="button"
        class="link"
        aria-label="All other {axis.label.lower_ascii()}"
        on.click={on.change(axis.whole().without(@picks))}
      >
        "All but these"
      </button>
    }
    <MultiSelect
      id={id}
      placeholder={if @picks.is_empty() { "Type or choose" } else { "" }}
      chosen={wording.grouped(axis, @picks).map(group => option(axis, group))}
      options={offered(axis, @picks, @search)}
      on.search={
        @search = unicode.trim(value)
        on.type(@search)
      }
      on.change={on.change(axis.known(value.map(it => it.value).join(" ")))}
    />
  </div>
}

// What's picked already isn't offered. A code is the best match, then the start of a name, and then
// the start of a later word.
fn offered(axis: Axis, picks: Picks, search: Str) -> List<Option> {
  typed = text_search.fold(search)
  by_short_name = axis.short_names().first_where(it => text_search.fold(it.name) == typed)?.picks

  // Otherwise a second "UK" would pick Ukraine.
  if by_short_name is some(country) and picks.includes(country) { return [] }
  by_code = axis.entries().find_where(it => text_search.fold(it.code) == typed)
  named = by_short_name else by_code.map(index => Picks.only(index))
  singles = axis.whole()
    .indexes()
    .map(index => Group { name: axis.entries()[index].name, picks: Picks.only(index) })
  groups = [Group { name: axis.whole_name, picks: axis.whole() }] + axis.groups() + singles
  groups
    .filter(it => not picks.includes(it.picks))
    .filter(it => it.picks == named or " {text_search.fold(it.name)}".contains(" {typed}"))
    .sorted_by(it => (it.picks != named, not text_search.fold(it.name).starts_with(typed)))
    .map(group => option(axis, group))
}

fn option(axis: Axis, group: Group) -> Option {
  Option { value: axis.codes(group.picks).join(" "), label: group.name }
}

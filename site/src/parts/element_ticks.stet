// A tick for each of the open work's elements.
import ../rules/contract { ElementId }
import ../state/library

// A work of one element has no choice to make, unless another tab has removed all that was ticked.
pub view ElementTicks(ticked: [ElementId], on.change: List<ElementId>) {
  ids = library.work.elements.map(element => element.id)

  if ids.size > 1 or ticked.is_empty() {
    <fieldset class="element-ticks">
      <legend>"Elements"</legend>
      for element in library.work.elements {
        <label>
          <input
            type="checkbox"
            checked={ticked.has(element.id)}
            on.change={on.change(ids.filter(id => if id == element.id {
              checked
            } else {
              ticked.has(id)
            }))}
          />
          {element.name}
        </label>
      }
    </fieldset>
  }
}

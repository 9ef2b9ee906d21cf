// A checkbox that puts an id in a list, or takes it out.
pub view TickBox(item: Int, edit ticked: List<Int>, ...input) {
  <input
    type="checkbox"
    checked={@ticked.has(item)}
    on.change={if checked { @ticked.push(item) } else { @ticked.retain(it => it != item) }}
    ...
  />
}

// The panel beside the diagram.
import ./problems { Problems }

pub view Inspector() {
  <aside aria-label="Inspector">
    <div class="body"><Problems/></div>
  </aside>
}

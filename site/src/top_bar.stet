// The bar along the top, which chooses the work.
import icons { Icon }
import ./state/library

pub view TopBar() {
  <header>
    <h1><Icon name={icons.waypoints}/><span class="wide-only">"Rights Chains"</span></h1>
    <select aria-label="Work" value={library.work.id} on.change={library.open(value)}>
      for work in library.works { <option value={work.id}>{work.title}</option> }
    </select>
    <span class="badge wide-only">{library.work.kind.label}</span>
  </header>
}

// The bar along the top, which chooses the work.
import icons { Icon }
import ./state/library

pub view TopBar() {
  <header>
    <h1><Icon name={icons.waypoints}/><span class="wide-only">"Rights Chains"</span></h1>
    <select aria-label="Work" value={library.work.id} on.change={library.open(value)}>
      for work in library.works { <option value={work.id}>{work.title}</option> }
    </select>
    <span class="badge wide-only">{library.work.kind.label}</span>
    <button
      class="ghost icon end"
      aria-label="Undo"
      data-tip="Undo"
      disabled={not library.can_undo}
      on.click={library.undo_change()}
    >
      <Icon name={icons.undo_2}/>
    </button>
    <button
      class="ghost icon"
      aria-label="Redo"
      data-tip="Redo"
      disabled={not library.can_redo}
      on.click={library.redo_change()}
    >
      <Icon name={icons.redo_2}/>
    </button>
  </header>
}

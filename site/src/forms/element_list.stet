// Lists the open work's elements, and removes one.
import icons { Icon }
import widgets/dialog
import ../rules/element { Element }
import ../state/dialogs
import ../state/library

pub view ElementList() {
  <div class="stack element-list">
    <h2>"Elements"</h2>
    <p class="muted">"Each has its own owner, and a contract covers one or more of them."</p>
    <ul class="list">
      for element in library.work.elements { <Row element={element}/> }
    </ul>
    <footer class="row">
      <button autofocus on.click={dialogs.open(:element(none))}>
        <Icon name={icons.plus}/>"Add element"
      </button>
      <button class="primary end" on.click={dialogs.close()}>"Close"</button>
    </footer>
  </div>
}

view Row(element: Element) {
  <li>
    <div>{element.name}<small>"Owned by {library.work.name_of(element.owner)}"</small></div>
    <button
      class="ghost icon"
      aria-label="Edit {element.name}"
      data-tip="Edit"
      on.click={dialogs.open(:element(element.id))}
    >
      <Icon name={icons.pencil}/>
    </button>
    <button
      class="ghost icon"
      aria-label="Remove {element.name}"
      data-tip="Remove"
      disabled={not library.work.has_several_elements()}
      on.click={ask_to_remove(element)}
    >
      <Icon name={icons.trash_2}/>
    </button>
  </li>
}

action ask_to_remove(element: Element) {
  skip if running

  count = library.work.contracts.count(it => it.is_only_for(element.id))
  detail = match count {
    0 => "No contract will go with it."
    1 => "1 contract covers nothing else, and will go with it."
    else => "{count} contracts cover nothing else, and will go with it."
  }

  is_agreed = await dialog.confirm(
    "Remove “{element.name}”?",
    detail: detail,
    accept: "Remove element",
    is_destructive: true,
  )
  if is_agreed and library.change_work(work => work.remove_element(element.id)) {
    library.offer_undo("Removed {element.name}.")
    dialogs.close()
  }
}

// Once another tab has changed the work, a yes could take contracts that weren't counted.
task withdraw_the_question {
  restart on library.work

  ask_to_remove.stop()
}

// Spells out a set of rights, a block at a time.
import ../rules/block { Block }
import ../rules/caution
import ../rules/element { Element }
import ../rules/findings { Shares }
import ../rules/rights { Rights }
import ../rules/wording
import ../state/library

const shown_at_first = 4

pub view RightsList(rights: Rights) {
  var shows_all = false
  live blocks = rights.in_reading_order()
  live hidden = if @shows_all or @blocks.size <= shown_at_first + 1 {
    0
  } else {
    @blocks.size - shown_at_first
  }

  <ul class="rights">
    for i, block in @blocks[..@blocks.size - @hidden] key i { <li><Scope block={block}/></li> }
  </ul>
  if @hidden > 0 {
    <button type="button" class="link more" on.click={@shows_all = true}>
      "Show {@hidden} more"
    </button>
  }
}

pub view SharesList(shares: Shares) {
  for share in shares.all key share.elements.map(it => it.id) {
    <ElementNames elements={share.elements}/>
    <RightsList rights={share.rights}/>
  }
}

// A work of one element doesn't name it.
pub view ElementNames(elements: [Element]) {
  if library.work.has_several_elements() { <h4 class="elements">{wording.elements(elements)}</h4> }
}

pub view Caution(about: [Rights]) {
  if caution.about_any(about) is some(sentence) { <p class="caution">{sentence}</p> }
}

view Scope(block: Block) {
  <strong>{wording.name(:territory, block.territories)}</strong>
  <span>{wording.uses(block)}</span>
  <span>
    {wording.days(block)}
    if wording.day_count(block) is some(count) { <small>" ({count})"</small> }
  </span>
}

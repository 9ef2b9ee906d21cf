// Spells out a set of rights, a block at a time.
import ../rules/block { Block }
import ../rules/caution
import ../rules/rights { Rights }
import ../rules/wording

const shown_at_first = 4

pub view RightsList(rights: Rights) {
  var shows_all = false
  live blocks = rights.in_reading_order()
  live hidden = if @shows_all or @blocks.size <= shown_at_first + 1 {
    0
  } else {
    @blocks.size - shown_at_first
  }

  <ul class="rights">
    for i, block in @blocks[..@blocks.size - @hidden] key i { <li><Scope block={block}/></li> }
  </ul>
  if @hidden > 0 {
    <button type="button" class="link more" on.click={@shows_all = true}>
      "Show {@hidden} more"
    </button>
  }
}

pub view Caution(rights: Rights) {
  if caution.about(rights) is some(sentence) { <p class="caution">{sentence}</p> }
}

view Scope(block: Block) {
  <strong>{wording.name(:territory, block.territories)}</strong>
  <span>{wording.uses(block)}</span>
  <span>
    {wording.days(block)}
    if wording.day_count(block) is some(count) { <small>" ({count})"</small> }
  </span>
}

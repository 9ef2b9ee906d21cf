// How the page reads a contract, and its keys.
import widgets/shortcuts
import ../commands
import ../state/dialogs

pub view Help() {
  <div class="stack help">
    <h2 tabindex="-1" autofocus>"How rights travel"</h2>
    <ul>
      <li>
        <strong>"Everything starts with the owner. "</strong>
        "A right goes further only through contracts that allow passing it on, and is exclusive only if each of them is."
      </li>
      <li>
        <strong>"Text and photographs can have different owners. "</strong>
        "Add them under Elements, in the ⋯ menu. Each element follows these rules by itself, and a piece may run only where all of them may."
      </li>
      <li>
        <strong>"A grant overreaches "</strong>
        "where its seller never acquired the right, may not pass it on, or has no exclusive to give."
      </li>
      <li>
        <strong>"Two grants clash "</strong>
        "where they give one right to different buyers and either is exclusive, unless one is made under the other."
      </li>
      <li>
        <strong>"An exclusive shuts out its seller too, "</strong>
        "unless the buyer grants the right back. The seller may then use it, but selling it to another buyer is still a clash."
      </li>
      <li>
        <strong>"An exclusive that its seller never had "</strong>
        "binds only that seller, and those who have the right from it."
      </li>
      <li>
        <strong>"The order is unclear "</strong>
        "if a seller buys an exclusive back exclusively, and has a second contract giving that buyer the same right. Neither may run it until the superseded contracts are ended."
      </li>
      <li>
        <strong>"Ending a contract "</strong>
        "takes away, from that day on, only the rights that have no other route. A contract that this leaves with nothing to deliver falls with it, and can be ended in the same step."
      </li>
    </ul>
    <p class="muted">
      "A term includes its first day and its last. Your works stay in this browser. The page checks what you enter, and isn't legal advice."
    </p>
    <p class="muted">"The arrow keys pan the diagram, or move a card, whichever has the focus."</p>
    <shortcuts.Sheet commands={commands.all}/>
    <button class="primary" on.click={dialogs.close()}>"Close"</button>
  </div>
}

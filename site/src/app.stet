// Rights Chains follows a work through the contracts that pass it between publishers.
import widgets/shortcuts
import widgets/tooltips
import ./commands
import ./diagram/diagram { Diagram }
import ./top_bar { TopBar }

view Page() {
  var listener = shortcuts.Listener()

  <div
    class="app"
    on.keydown={if @listener.press(event, commands.all) is some(id) { commands.run(id) }}
  >
    <TopBar/>
    <main><Diagram/></main>
    <tooltips.Tooltips/>
  </div>
}

// Rights Chains follows a work through the contracts that pass it between publishers.
import extra/panes { Pane, Panes }
import widgets/dialog
import widgets/shortcuts
import widgets/toasts
import widgets/tooltips
import ./commands
import ./forms/open_form { OpenForm }
import ./panels/inspector { Inspector }
import ./rules/work { Work }
import ./state/library
import ./top_bar { TopBar }
import ./workspace { Workspace }

// No control deletes a work or removes an element until the person has agreed to it.
claim before library.delete_work() { dialog.confirm returned true }
claim before Work.remove_element(_, _) { dialog.confirm returned true }

const narrow = "(width < 760px)"

const side_by_side = [
  Pane { label: "Work", least: 380 },
  Pane { label: "Inspector", size: 372, least: 320 },
]

const stacked = [Pane { label: "Work", least: 120 }, Pane { label: "Inspector", least: 48 }]

var is_narrow = Window.matches_media(narrow)

task follow_the_window {
  loop {
    await Window.wait_for(["resize"])
    @is_narrow = Window.matches_media(narrow)
  }
}

view Page() {
  var listener = shortcuts.Listener()

  <div
    class="app"
    on.keydown={if @listener.press(event, commands.all) is some(id) { commands.run(id) }}
  >
    <TopBar/>
    <main>
      <Panes
        panes={if @is_narrow { stacked } else { side_by_side }}
        is_stacked={@is_narrow}
        key={@is_narrow}
      >
        view pane(index) {
          if index == 0 { <Workspace/> } else { <Inspector/> }
        }
      </Panes>
    </main>
    <OpenForm/>
    <dialog.ConfirmDialog/>
    <toasts.ToastList/>
    <tooltips.Tooltips/>
  </div>
}

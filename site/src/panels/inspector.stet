// The panel beside the diagram.
import widgets/tabs
import ../state/focus { Panel }
import ../state/review
import ./holdings { Holdings }
import ./problems { Problems }
import ./question { Question }

pub view Inspector() {
  <aside aria-label="Inspector">
    <tabs.Tabs
      id="inspector"
      class="tab-bar"
      aria-label="Inspector"
      items={Panel.all}
      selected={focus.panel}
      on.select={focus.show_panel(value)}
    >
      view label(panel) {
        {panel.label}
        count = review.clashes.size + review.overreaches.size
        if panel is :problems and count > 0 { " " <span class="badge danger">"{count}"</span> }
      }
    </tabs.Tabs>
    <tabs.Panel id="inspector" class="body" key={focus.panel}>
      match focus.panel {
        :problems => <Problems/>
        :holdings => <Holdings/>
        :question => <Question/>
      }
    </tabs.Panel>
  </aside>
}

// The panels beside the plan.
import widgets/tabs
import ../state/session { Panel }
import ./help { Welcome }
import ./measurements { Conflicts, Measurements }
import ./objects { Objects }
import ./views { Views }

pub view Sidebar() {
  <aside id="sidebar" class="sidebar">
    <Welcome/>
    <Conflicts/>
    <tabs.Tabs
      id="panels"
      aria-label="Panels"
      items={Panel.all}
      selected={session.panel}
      on.select={session.open(value)}
    >
      view label(panel) { {panel.label} }
    </tabs.Tabs>
    <tabs.Panel id="panels" class="panel">
      match session.panel {
        :objects => <Objects/>
        :measurements => <Measurements/>
        :views => <Views/>
      }
    </tabs.Panel>
  </aside>
}

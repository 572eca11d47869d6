// The panels beside the plan.
import ./measurements { Conflicts, Measurements }

pub view Sidebar() {
  <aside class="sidebar"><Conflicts/><Measurements/></aside>
}

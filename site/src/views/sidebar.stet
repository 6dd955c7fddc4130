import ../selecting
import ./peak_panel { PeakPanel }

pub view Sidebar() {
  <aside>
    if selecting.peak is some(peak) { <PeakPanel peak={peak}/> }
  </aside>
}

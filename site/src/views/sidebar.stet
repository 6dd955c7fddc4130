import ../selecting
import ./peak_panel { PeakPanel }
import ./release_panel { ReleasePanel }

pub view Sidebar() {
  <aside>
    if selecting.peak is some(peak) { <PeakPanel peak={peak}/> }
    if selecting.release is some(release) { <ReleasePanel key={release.id} release={release}/> }
  </aside>
}

import ../selecting
import ./help { Guide }
import ./peak_panel { PeakPanel }
import ./place_panel { PlacePanel }
import ./release_panel { ReleasePanel }
import ./river_map { RiverMap }

pub view Sidebar() {
  <aside>
    <RiverMap/>
    if selecting.peak is some(peak) {
      <PeakPanel peak={peak}/>
    } else if selecting.release is some(release) {
      <ReleasePanel key={release.id} release={release}/>
    } else if selecting.place is some(place) {
      <PlacePanel key={place.id} place={place}/>
    } else {
      <Guide/>
    }
  </aside>
}

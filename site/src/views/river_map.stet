// The river from above, with each release on its way down, and controls to play the week.
import icons { Icon }
import ../drawing/atlas { Channel, Spot }
import ../drawing/stacks { strata }
import ../moment
import ../rules/station { Station }
import ../rules/units { hour_of, hours }
import ../selecting
import ../session
import ../words

pub view RiverMap() {
  live spots = atlas.layout(session.shown.river)
  live widest = max(hour_of(10), session.outcome.stations.flat_map(at => at.flow).max() else 0)
  live now = words.clock(session.shown.first_day, moment.hour)

  <section class="panel map" aria-label="Map">
    <svg
      viewBox="0 0 {atlas.width} {atlas.height(session.shown.river)}"
      role="img"
      aria-label="The river at {@now}"
    >
      for index, at in session.outcome.stations key at.place.id {
        to = @spots.get(session.shown.river.below(index)) else continue
        <Reach at={at} from={@spots[index]} to={to} widest={@widest}/>
      }
      for index, at in session.outcome.stations key at.place.id {
        <Landmark at={at} spot={@spots[index]}/>
      }
    </svg>
    <div class="player">
      <button
        class="icon small"
        aria-label={if moment.is_playing { "Pause" } else { "Play the week" }}
        on.click={moment.play_or_pause()}
      >
        if moment.is_playing { <Icon name={icons.pause}/> } else { <Icon name={icons.play}/> }
      </button>
      <input
        type="range"
        aria-label="Hour"
        aria-valuetext={@now}
        min="0"
        max={hours - 1}
        value={moment.hour}
        on.input={moment.choose(value)}
      />
      <b>{@now}</b>
    </div>
  </section>
}

view Reach(at: Station, from: Spot, to: Spot, widest: Int) {
  live channel = Channel {
    from,
    to,
    travel: at.place.stretch.travel,
    entering: strata(at.layers),
    arriving: strata(at.delivery.layers),
    widest,
    is_moved_on: session.shown.is_moved_on(),
  }

  <g id="stretch-{at.place.id}">
    <polyline class="bed" points={@channel.bed()}/>
    for index, stratum in @channel.entering key index {
      outline = @channel.stripe(index, moment.hour)
      if not outline.is_empty() {
        <polygon class="band tint-{stratum.tint}" points={outline}/>
      }
    }
  </g>
}

view Landmark(at: Station, spot: Spot) {
  is_on_left = spot.x < F64(atlas.width / 2)

  // A name goes on the side away from the other branches, unless the map's edge is too near.
  is_near_edge = min(spot.x, F64(atlas.width) - spot.x) < 90.0
  faces_left = is_on_left != is_near_edge
  room = (if faces_left { spot.x } else { F64(atlas.width) - spot.x }) - 10.0
  name = words.shortened(at.place.name, (room / 7.0).to_int_clamped(2, 30))

  <g
    class="landmark"
    role="presentation"
    class.flooded={at.is_above(moment.hour)}
    transform="translate({spot.x} {spot.y})"
    on.click={selecting.select_place(at.place.id)}
  >
    match at.place.kind {
      :dam(dam) => {
        depth =
          (22.0 * F64(at.operation.stored[moment.hour + 1]) / F64(dam.full_volume())).round_to(1)
        <rect class="basin" x="-16" y="-16" width="32" height="22"/>
        <rect class="lake" x="-16" y={6.0 - depth} width="32" height={depth}/>
        <path class="wall" d="M-16,-16 V6 H16 V-16"/>
      }
      :town(_) => {
        <circle r="13"/>
        <path class="house" d="M0,-7 L7,-1 H5 V6 H-5 V-1 H-7 Z"/>
      }
      :gauge => <circle r="7"/>
    }
    <text x={if faces_left { -22 } else { 22 }} y="8" class.faces-left={faces_left}>
      {name}
    </text>
  </g>
}

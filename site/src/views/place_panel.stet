// A place's settings, the stretch below it, and the buttons that grow and prune the river.
import icons { Icon }
import unicode
import widgets/menus
import widgets/toasts
import ../rules/rerouting {
  Addition, Refusal, Side, destinations, with_new_place, with_route, with_settings, without_place,
}
import ../rules/river { Capacity, Dam, Kind, Limit, Name, Percent, Place, PlaceId, max_places }
import ../rules/stretch { Smoothing, Stretch, Travel, max_travel }
import ../rules/units { Flow }
import ../selecting
import ../session
import ../words
import ./inflow_editor { InflowEditor }
import ./parts { Inspector }

fn save(place: Place) { session.change(with_settings(session.shown, place)) }

fn explain(refusal: Refusal, place: Place) {
  match refusal {
    :carries_water => toasts.show(
      "The river can't be changed while the week carries water from earlier days. Press “Start afresh” first.",
      kind: :error,
      duration: 10s,
    )
    :full => toasts.show("A river can have up to {max_places} places.")
    :join_too_long(hours) => toasts.show(
      "{place.name} can't be removed, since a joined stretch would take {hours} hours, and the most is {max_travel} hours.",
      kind: :error,
      duration: 10s,
    )
    :not_one_mouth =>
      toasts.show("The river has to end at one place, so {place.name} can't be removed.")
    :has_a_loop => panic("no loop is offered")
  }
}

pub view PlacePanel(place: Place) {
  fn rename(typed: Str) {
    if Name.of(unicode.trim(typed)) is some(name) { save(Place { ..place, name }) }
  }

  <Inspector title={place.name}>
    <label>"Name" <input id="place-name" value={place.name} on.change={rename(value)}/></label>
    <KindFields kind={place.kind} on.change={save(Place { ..place, kind: value })}/>
    if place.flows_to is some(next) { <StretchFields place={place} next={next}/> }
    <InflowEditor place={place} on.change={save(Place { ..place, inflow: value })}/>
    <div class="buttons">
      <AddMenu place={place} side={:above} title="Branch above"/>
      <AddMenu place={place} side={:below} title="Add below"/>
      <RemoveButton place={place}/>
    </div>
  </Inspector>
}

view KindFields(kind: Kind, on.change: Kind) {
  match kind {
    :dam(dam) => <DamFields dam={dam} on.change={on.change(:dam(value))}/>
    :town(threshold) => <label>
      "Flood threshold, m³/s"
      <input inputmode="numeric" value={threshold} on.change={on.change(:town(value))}/>
    </label>
    :gauge => {}
  }
}

view DamFields(dam: Dam, on.change: Dam) {
  fn resize(capacity: Capacity) {
    resized = dam.with_capacity(capacity) else return toasts.show(
      "The capacity can't be less than the {words.volume(dam.first_volume())} that's carried over. Type a percent first to replace that.",
      kind: :error,
    )
    on.change(resized)
  }

  fn set_steady(steady: Flow) {
    changed = dam.with_outflow(steady, dam.limit) else return toasts.show(
      "The steady outflow can't be more than the outflow limit.",
      kind: :error,
    )
    on.change(changed)
  }

  fn set_limit(limit: Limit?) {
    changed = dam.with_outflow(dam.steady, limit) else return toasts.show(
      "The outflow limit can't be less than the steady outflow.",
      kind: :error,
    )
    on.change(changed)
  }

  // With a rounded percent in the field, typing that same percent wouldn't be heard as a change.
  percent: Percent? = if dam.midnight_volume() is none { dam.percent_full } else { none }

  <div class="fields">
    <label>
      "Capacity, million m³"
      <input inputmode="decimal" value={dam.capacity} on.change={resize(value)}/>
    </label>
    <label>
      "Percent full at the start"
      <input
        inputmode="numeric"
        value={percent}
        on.change={
          if value is some(percent_full) { on.change(dam.with_percent_full(percent_full)) }
        }
      />
    </label>
  </div>
  if dam.midnight_volume() is some(volume) {
    <p class="muted carried-volume">
      "It begins with the {words.volume(volume)} that's carried over, which is "
      "{words.percent(volume, dam.full_volume())} full. Type a percent to replace that."
    </p>
  }
  <div class="fields">
    <label>
      "Steady outflow, m³/s"
      <input inputmode="numeric" value={dam.steady} on.change={set_steady(value)}/>
    </label>
    <label>
      "Outflow limit, m³/s"
      <input
        inputmode="numeric"
        placeholder="No limit"
        value={dam.limit}
        on.change={set_limit(value)}
      />
    </label>
  </div>
}

view StretchFields(place: Place, next: PlaceId) {
  fn set_route(flows_to: PlaceId, travel: Travel, smoothing: Smoothing) {
    stretch = Stretch { travel, smoothing: min(smoothing, travel) }
    rerouted = with_route(session.shown, place.id, flows_to, stretch) catch refusal {
      return explain(refusal, place)
    }

    if smoothing > travel {
      toasts.show("Smoothing can't be more than the travel time, so it's now {travel} h.")
    }

    session.change(rerouted)
  }

  along = place.stretch

  <div class="fields wide-first">
    <label>
      "Flows to"
      <select value={next} on.change={set_route(value, along.travel, along.smoothing)}>
        for choice in destinations(session.shown.river, place.id) {
          <option value="{choice.id}">{choice.name}</option>
        }
      </select>
    </label>
    <label>
      "Travel, h"
      <input
        inputmode="numeric"
        value={along.travel}
        on.change={set_route(next, value, along.smoothing)}
      />
    </label>
    <label>
      "Smoothing, h"
      <input
        inputmode="numeric"
        value={along.smoothing}
        on.change={set_route(next, along.travel, value)}
      />
    </label>
  </div>
  <p class="muted">
    if along.smoothing == 0 {
      "Water takes just {along.travel.with_noun("hour", "hours")} to get there."
    } else {
      "Water takes from {along.soonest()} to {along.latest()} hours to get there."
    }
  </p>
}

view AddMenu(place: Place, side: Side, title: Str) {
  fn add(addition: Addition) {
    (grown, id) = with_new_place(session.shown, addition, side, place.id) catch refusal {
      return explain(refusal, place)
    }

    session.change(grown)
    selecting.select_place(id)
    Window.focus("place-name")
  }

  <menus.Menu class="small">
    view label() { <Icon name={icons.plus}/>{title} }
    for addition in Addition.all {
      <menus.MenuItem on.click={add(addition)}>"A {addition.name}"</menus.MenuItem>
    }
  </menus.Menu>
}

view RemoveButton(place: Place) {
  fn remove() {
    smaller = without_place(session.shown, place.id) catch refusal {
      return explain(refusal, place)
    }

    selecting.clear()
    session.change(smaller)
  }

  <button
    class="small icon"
    aria-label="Remove {place.name}"
    data-tip="Remove this place"
    on.click={remove()}
  >
    <Icon name={icons.trash_2}/>
  </button>
}

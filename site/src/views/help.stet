import icons { Icon }
import widgets/dialog
import widgets/shortcuts
import ../commands

// This takes the inspector's place while nothing is selected.
pub view Guide() {
  <section class="panel guide" aria-label="Guide">
    <h2>"Plan the week's releases"</h2>
    <p>
      <b>"Slide a block"</b>" to move a release, or pull its edges to make it longer or higher."
    </p>
    <p><b>"Drag in a dam's chart"</b>" to draw another."</p>
    <p><b>"Select a peak"</b>" to see whose water it is, and when that left each dam."</p>
    <p>
      <b>"Select a place's name"</b>" to set its inflow and travel time, or to add to the river."
    </p>
  </section>
}

pub view HelpButton() {
  var is_open = false

  <button class="ghost icon" aria-label="Help" data-tip="Help" on.click={@is_open = true}>
    <Icon name={icons.info}/>
  </button>
  if @is_open {
    <dialog.Dialog class="help" aria-label="How it works" on.close={@is_open = false}>
      <header>
        <h2>"How it works"</h2>
        <button class="ghost icon" aria-label="Close help" on.click={@is_open = false}>
          <Icon name={icons.x}/>
        </button>
      </header>
      <p>
        <b>"Stretches. "</b>
        "Each hour's water arrives a travel time later, spread over the smoothing time to either "
        "side. A release keeps its color all the way down. Pale blue is inflow and steady outflow, "
        "and slate is spill."
      </p>
      <p>
        <b>"Reservoirs. "</b>
        "One that runs dry passes on only what flows in, and its blocks go hollow. A full one spills."
      </p>
      <p>
        <b>"Outflow limits. "</b>
        "A dam serves its steady outflow and then its releases, up to its limit. What's held back "
        "stays in the reservoir, and isn't made up later. A limit doesn't stop a spill."
      </p>
      <p>
        <b>"Warnings. "</b>
        "An hour is listed if its flow, to the nearest 0.1 m³/s, is above the town's threshold."
      </p>
      <p>
        <b>"Next day. "</b>
        "The week moves on, and keeps each reservoir's volume and the water on its way. Places and "
        "stretches then stay as they are, and no other date can be entered, until “Start afresh” "
        "forgets the water on its way."
      </p>
      <p class="muted">
        "This is a simple model for trying ideas. "
        "Travel times don't change with the flow, as a real river's do."
      </p>
      <h3>"Keys"</h3>
      <shortcuts.Sheet commands={commands.on_a_block}/>
      <shortcuts.Sheet commands={commands.on_a_chart}/>
      <shortcuts.Sheet commands={commands.anywhere}/>
    </dialog.Dialog>
  }
}

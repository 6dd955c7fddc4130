import icons { Icon }
import uploads
import widgets/menus
import ../examples
import ../mornings
import ../plan_files
import ../session
import ./help { HelpButton }
import ./warnings { Verdict }
import ./week_field { WeekField }

pub view Toolbar() {
  <header class="top">
    <h1><Icon name={icons.dam}/>"Reservoir Releases Downstream"</h1>
    <Verdict/>
    <div class="tools">
      <WeekField/>
      <button class="next-day" on.click={mornings.move_on()}>"Next day"</button>
      <FileMenus/>
      <button
        class="ghost icon"
        aria-label="Undo"
        data-tip="Undo"
        disabled={not session.history.can_undo()}
        on.click={session.go_back()}
      >
        <Icon name={icons.undo_2}/>
      </button>
      <button
        class="ghost icon"
        aria-label="Redo"
        data-tip="Redo"
        disabled={not session.history.can_redo()}
        on.click={session.go_forward()}
      >
        <Icon name={icons.redo_2}/>
      </button>
      <HelpButton/>
    </div>
    <p class="tagline">
      "Slide or stretch a block, and watch its water arrive at the towns below. "
      <span class="wide-only">
        "Select a peak to trace it back, or a name to change the river."
      </span>
    </p>
  </header>
}

view FileMenus() {
  <menus.Menu class="ghost">
    view label() { "New" }
    <menus.MenuItem on.click={plan_files.open(examples.blank(session.today))}>
      "A river of your own"
    </menus.MenuItem>
    <menus.MenuItem on.click={plan_files.open(examples.two_dams(session.today))}>
      "Two releases that meet"
    </menus.MenuItem>
    <menus.MenuItem on.click={plan_files.open(examples.chain_of_dams(session.today))}>
      "A chain of dams"
    </menus.MenuItem>
  </menus.Menu>
  <uploads.FileButton
    class="ghost"
    accept=".json"
    multiple={false}
    on.files={for file in value { plan_files.open_file(file) }}
  >
    "Open"
  </uploads.FileButton>
  <menus.Menu class="ghost">
    view label() { "Save" }
    <menus.MenuItem on.click={plan_files.save()}>"The plan, to open later"</menus.MenuItem>
    <menus.MenuItem on.click={plan_files.save_figures()}>
      "Every hour's figures, as CSV"
    </menus.MenuItem>
  </menus.Menu>
}

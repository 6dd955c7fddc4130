import icons { Icon }
import ../session
import ./warnings { Verdict }

pub view Toolbar() {
  <header class="top">
    <h1><Icon name={icons.dam}/>"Reservoir Releases Downstream"</h1>
    <Verdict/>
    <div class="tools">
      <button
        class="ghost icon"
        aria-label="Undo"
        data-tip="Undo"
        disabled={not session.history.can_undo()}
        on.click={session.go_back()}
      >
        <Icon name={icons.undo_2}/>
      </button>
      <button
        class="ghost icon"
        aria-label="Redo"
        data-tip="Redo"
        disabled={not session.history.can_redo()}
        on.click={session.go_forward()}
      >
        <Icon name={icons.redo_2}/>
      </button>
    </div>
  </header>
}

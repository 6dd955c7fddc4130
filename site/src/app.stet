import icons { Icon }
import ./views/calendar { Calendar }

view Page() {
  <div class="app">
    <header class="top">
      <h1><Icon name={icons.dam}/>"Reservoir Releases Downstream"</h1>
    </header>
    <main>
      <Calendar/>
    </main>
  </div>
}

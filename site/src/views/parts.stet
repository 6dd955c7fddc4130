// Small pieces that several views share.
import icons { Icon }
import ../rules/river { Kind }
import ../selecting

pub view KindIcon(kind: Kind) {
  match kind {
    :dam(_) => <Icon name={icons.dam}/>
    :town(_) => <Icon name={icons.house}/>
    :gauge => <Icon name={icons.gauge}/>
  }
}

// The panel about whatever is selected.
pub view Inspector(title: Str, children: view()) {
  <section class="panel inspector" id="inspector" tabindex="-1" aria-label="Selection">
    <header>
      <h2>{title}</h2>
      <button class="ghost icon small" aria-label="Close" on.click={selecting.clear()}>
        <Icon name={icons.x}/>
      </button>
    </header>
    children()
  </section>
}

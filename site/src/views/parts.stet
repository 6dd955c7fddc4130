// Small pieces that several views share.
import icons { Icon }
import ../rules/river { Kind }

pub view KindIcon(kind: Kind) {
  match kind {
    :dam(_) => <Icon name={icons.dam}/>
    :town(_) => <Icon name={icons.house}/>
    :gauge => <Icon name={icons.gauge}/>
  }
}

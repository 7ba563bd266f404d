// Small pieces that several screens use.
import icons { Icon }
import ../../src/equipment { Kind }

// An input and its label. If what's typed is refused, Stet puts the reason after the label, inside
// the div.
pub view Field(label: Str, ...input) {<div><label>{label} <input .../></label></div>}

pub view KindIcon(kind: Kind) {
  match kind {
    :laptop => <Icon name={icons.laptop}/>
    :printer => <Icon name={icons.printer}/>
    :router => <Icon name={icons.router}/>
  }
}

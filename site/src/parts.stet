// Small pieces that several screens use.
import icons { Icon }
import ../../share/days { full_text }
import ../../src/equipment { Kind, PatchId }
import ../../src/history { Entry }
import ../../src/outcome { Outcome }
import ../../src/rollout { Readiness }
import ./words { outcome_tone, readiness_label, readiness_tone }

// An input and its label. If what's typed is refused, Stet puts the reason after the label, inside
// the div.
pub view Field(label: Str, ...input) {<div><label>{label} <input .../></label></div>}

pub view KindIcon(kind: Kind) {
  match kind {
    :laptop => <Icon name={icons.laptop}/>
    :printer => <Icon name={icons.printer}/>
    :router => <Icon name={icons.router}/>
  }
}

pub view OutcomeBadge(outcome: Outcome) {
  <span class="badge {outcome_tone(outcome)}">{outcome.label}</span>
}

pub view ReadinessBadge(readiness: Readiness) {
  <span class="badge {readiness_tone(readiness)}">{readiness_label(readiness)}</span>
}

pub view PatchLink(id: PatchId, children: view()) {
  <a href="/patches/{id.model_id}?name={id.name_key}&installs={id.installs}">children()</a>
}

// One entry of a `<dl>`.
pub view Fact(label: Str, children: view()) { <div><dt>{label}</dt><dd>children()</dd></div> }

pub view History(entries: List<Entry>) {
  <section class="stack">
    <h2>"History"</h2>
    <ol class="history">
      for i, entry in entries key i {
        <li>
          <p>
            if entry.booking is some(number) { <a href="/bookings/{number}">"B{number}"</a> ": " }
            {entry.text}
          </p>
          <small class="muted">
            "{full_text(entry.day)}"
            if not entry.name.is_empty() { ", by {entry.name}" }
          </small>
        </li>
      }
    </ol>
  </section>
}

pub view Notice(title: Str, is_urgent: Bool = false, children: view()) {
  <section class="attention" class.urgent={is_urgent} aria-label={title}>
    <h2>{title}</h2>
    <div class="stack">children()</div>
  </section>
}

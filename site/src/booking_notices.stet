// The boxes that say when a booking needs someone's attention.
import calls
import ../../share/days { range_text }
import ../../src/booking { Concern }
import ../../src/bookings
import ../../src/decisions { Request }
import ../../src/records { Record, Summary }
import ../../src/warnings { Offer }
import ./parts { Field, Notice }

// Lists whichever of these bookings are overdue or have a warning.
pub view ProblemsNotice(own: List<Summary>) {
  live troubled = own.filter(it => it.warning is not none or it.status is :overdue)

  if @troubled.is_empty() { return }
  <Notice title="Your bookings need attention" is_urgent={true}>
    for shown in @troubled {
      <p>
        <a href="/bookings/{shown.number}">{shown.reference}</a>
        if shown.warning is some(warning) {
          ": {warning}"
        } else {
          ": {shown.plan.tag} is overdue."
        }
      </p>
    }
  </Notice>
}

pub view WarningNotice(record: Record, warning: Str) {
  live decision = calls.deciding_on(record.summary.seen)

  fn accept(offer: Offer) {
    await Server.bookings.change(@decision.seen, offer.plan, offer.needs)
  }

  <Notice title="There's a problem with this booking" is_urgent={true}>
    <p><b>{warning}</b></p>
    if record.may_change {
      if record.substitutes.is_empty() {
        <p>
          "No device of this model is free on {record.summary.needs} within four weeks. The lab keeper may be able to restore one."
        </p>
      } else {
        <p>"You can try the same patch on one of these instead."</p>
      }
      <ul class="list offers">
        for offer in record.substitutes key offer.plan.tag {
          <OfferRow
            offer={offer}
            label="Switch to {offer.plan.tag}"
            on.accept={await accept(offer)}
          />
        }
        if record.as_it_is is some(offer) {
          <OfferRow offer={offer} label="Keep it on {offer.needs}" on.accept={await accept(offer)}/>
        }
      </ul>
    }
  </Notice>
}

view OfferRow(offer: Offer, label: Str, on.accept) {
  <li>
    <div>
      "{offer.plan.tag} on {offer.needs}"
      <small>
        {range_text(offer.plan.first_day.day_number(), offer.plan.last_day.day_number())}
        if offer.needs_approval { ", if the keeper approves" }
      </small>
    </div>
    <button on.click={await on.accept()}>{label}</button>
  </li>
}

pub view ApprovalNotice(concerns: List<Concern>, children: view()) {
  <Notice title="This permanent patch needs the keeper's approval">
    if concerns.is_empty() {
      <p>"The reasons for asking have gone, so it would now do no harm."</p>
    }
    for i, concern in concerns key i {
      <p class="concern">
        match concern {
          :spoils(number) => {
            "It would spoil "
            <a href="/bookings/{number}">"booking B{number}"</a>
            ", which needs another version."
          }
          :uses_last(
            version
          ) => "It would use up the last device on {version}, which offices still run."
        }
      </p>
    }
    <p>"The days are held while the keeper decides."</p>
    children()
  </Notice>
}

pub view DecisionForm(request: Request) {
  live decision = calls.deciding_on(request)
  var is_declining = false

  if @is_declining {
    <form class="form" on.submit={await Server.decisions.decline(@decision.seen, form)}>
      <Field label="Why are you declining it?" name="reason" required autofocus/>
      <div class="row">
        <button class="danger">"Decline patch"</button>
        <button type="button" class="link" on.click={@is_declining = false}>"Back"</button>
      </div>
    </form>
  } else {
    <div class="row">
      <button class="primary" on.click={await Server.decisions.approve(@decision.seen)}>
        "Approve patch"
      </button>
      <button on.click={@is_declining = true}>"Decline"</button>
    </div>
  }
}

// A table of bookings, which several screens show.
import extra/data_table
import ../../share/days { range_text, short_text }
import ../../src/records { Summary }
import ./loan_forms { CheckOutButton }
import ./words { rollback_label, status_label, status_tone }

// What someone is to do with each row.
pub type Chore = review | check_out | check_in | resolve | restore | record

pub view BookingTable(bookings: List<Summary>, title: Str, empty: Str, chore: Chore? = none) {
  live columns = [
    data_table.column("reference", "Booking", width: 170, cell_class: "wrap"),
    data_table.column("plan.tag", "Device", width: 220, cell_class: "wrap"),
    data_table.column("plan.first_day", "Dates", width: 170),
    data_table.column("plan.patch.name", "Patch", width: 270, cell_class: "wrap"),
    data_table.column("status", "Status", width: 170, cell_class: "wrap"),
    data_table.actions_column("Action", width: 115),
  ]
  live table = data_table.table(bookings, it => it.reference, @columns)

  <section class="stack" aria-label={title}>
    <h2>{title}</h2>
    if bookings.is_empty() {
      <p class="muted">{empty}</p>
    } else {
      <data_table.Table table={@table} label={title}>
        view cell(booking, field) {
          if field != "actions" {
            <Cell booking={booking} field={field}/>
          } else if chore is some(wanted) {
            <ChoreCell booking={booking} chore={wanted}/>
          }
        }
      </data_table.Table>
      if @table.page_count > 1 { <data_table.Footer table={@table}/> }
    }
  </section>
}

view Cell(booking: Summary, field: Str) {
  live plan = booking.plan

  <div class="lines">
    match field {
      "reference" => {
        <a href="/bookings/{booking.number}"><b>{booking.reference}</b></a>
        <small>{booking.tester}</small>
      }
      "plan.tag" => {
        <a href="/devices/{@plan.tag}">{@plan.tag}</a>
        <small>{booking.model}</small>
      }
      "plan.first_day" => {
        <span>{range_text(booking.span.first, booking.span.last)}</span>
        <small>"{@plan.first_day.year}"</small>
      }
      "plan.patch.name" => {
        <span>{@plan.patch.name}</span>
        <small>
          "{booking.needs} to {@plan.patch.installs}, {rollback_label(@plan.is_permanent)}"
        </small>
      }
      else => <StatusBadge booking={booking}/>
    }
  </div>
}

view ChoreCell(booking: Summary, chore: Chore) {
  match chore {
    :review => <OpenLink booking={booking} verb="Review"/>
    :check_out => <CheckOutButton booking={booking}/>
    :check_in => <OpenLink booking={booking} verb="Check in"/>
    :resolve => <OpenLink booking={booking} verb="Resolve"/>
    :record => <OpenLink booking={booking} verb="Record"/>
    :restore => "By {short_text(booking.span.restored)}"
  }
}

view OpenLink(booking: Summary, verb: Str) {
  <a class="button" href="/bookings/{booking.number}" aria-label="{verb} {booking.reference}">
    {verb}
  </a>
}

// A booking that has a warning isn't shown as if all were well.
pub view StatusBadge(booking: Summary) {
  if booking.status is :confirmed | :due_out and booking.warning is some(warning) {
    <span class="badge danger" data-tip={warning}>"At risk"</span>
  } else {
    <span class="badge {status_tone(booking.status)}">{status_label(booking.status)}</span>
  }
}

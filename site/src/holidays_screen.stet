// The keeper's list of the lab's holidays.
import calls
import extra/data_table
import widgets/toasts
import ../../share/days { full_text }
import ../../src/holidays { Holiday, HolidaysPage }
import ./booking_table { BookingTable }
import ./layout { Shell }
import ./parts { Field }

view HolidaysScreen() at "/inventory/holidays" in Shell {
  live shown = await Server.holidays.list()

  <title>"Holidays"</title>
  <hgroup>
    <h1>"Holidays"</h1>
    <p>"Nobody restores devices on these days. One can only be added or removed before its day."</p>
  </hgroup>
  <form
    class="form"
    on.submit={
      await Server.holidays.add(form)
      form.reset()
      toasts.show("The holiday is added.", kind: :success)
    }
  >
    <Field label="Holiday date" name="date" type="date" required/>
    <Field label="Holiday name" name="name" required/>
    <button class="primary">"Add holiday"</button>
  </form>
  if not @shown.cut_short.is_empty() {
    <p class="inset" role="status">
      "A holiday leaves too little time to restore the device after each booking below. Its next borrower has kept their days, and has been warned. Move that booking if the device can't be ready. Days that come free are taken for restoring at once."
    </p>
    <BookingTable
      bookings={@shown.cut_short}
      title="Restore periods cut short"
      empty=""
      chore={:restore}
    />
  }
  <HolidayTable shown={@shown}/>
}

view HolidayTable(shown: HolidaysPage) {
  live columns = [
    data_table.column("date", "Date", width: 220, has_data: false),
    data_table.column("name", "Name", sortable: false, width: 600, cell_class: "wrap"),
    data_table.actions_column("Action", width: 130),
  ]
  live table = data_table.table(shown.holidays, it => full_text(it.day), @columns)

  <section class="stack" aria-label="Listed holidays">
    <h2>"Listed holidays"</h2>
    <data_table.Table table={@table} label="Listed holidays" empty="There are none yet.">
      view cell(holiday, field) {
        match field {
          "date" => "{full_text(holiday.day)}"
          "name" => <p class="remark">{holiday.name}</p>
          else => if holiday.day > shown.today { <RemoveButton holiday={holiday}/> }
        }
      }
    </data_table.Table>
    if @table.page_count > 1 { <data_table.Footer table={@table}/> }
  </section>
}

view RemoveButton(holiday: Holiday) {
  live decision = calls.deciding_on(holiday)

  <button
    aria-label="Remove {full_text(holiday.day)}"
    on.click={await Server.holidays.remove(@decision.seen)}
  >
    "Remove"
  </button>
}

// The first screen, where a tester finds a device.
import time
import extra/data_table
import ../../share/days { date_of, day_text, range_text, short_text }
import ../../src/catalog { Listing, Results }
import ../../src/records
import ./booking_notices { ProblemsNotice }
import ./calendar_views { Legend, Strip }
import ./layout { Shell }
import ./parts { Field, KindIcon }
import ./words { condition_label }

view SearchScreen(
  edit model: Text = "",
  edit version: Text = "",
  edit from: time.Date? = none,
  edit days: Int = 1,
) at "/" in Shell {
  live results = await Server.catalog.search(@model, @version, @from, @days)
  live own = await Server.records.mine()

  <title>"Find a device"</title>
  <ProblemsNotice own={@own.open}/>
  <hgroup>
    <h1>"Find a device"</h1>
    <p>"See which version each device will be running on the day that you need it."</p>
  </hgroup>
  if @results.models.is_empty() {
    <p class="inset">"The lab has no devices yet."</p>
    <p>"A keeper can add them, or load a sample lab, under Inventory."</p>
    return
  }
  <div class="filters" role="search">
    <label>
      "Model"
      <select value={edit @model} on.change={@version = ""}>
        <option value="">"Any model"</option>
        for choice in @results.models { <option value={choice.id}>{choice.name}</option> }
      </select>
    </label>
    <label>
      "Installed version"
      <select value={edit @version}>
        <option value="">"Any version"</option>
        for choice in @results.versions { <option value={choice}>{choice}</option> }
        // A patch's page may link to a version that no device has.
        if not @version.is_empty() and not @results.versions.has(@version) {
          <option value={@version}>{@version}</option>
        }
      </select>
    </label>
    <Field
      label="Needed from"
      type="date"
      min={date_of(@results.today)}
      value={@from else date_of(@results.today)}
      on.change={@from = value}
    />
    <Field label="Number of days" type="number" min="1" max="28" value={edit @days}/>
  </div>
  <ResultsTable results={@results}/>
}

view ResultsTable(results: Results) {
  live columns = [
    data_table.column("tag", "Device"),
    data_table.column("version", "Version on {short_text(results.day)}"),
    data_table.column("availability", "Availability", has_data: false),
    data_table.column("calendar", "Two weeks from {short_text(results.day)}", has_data: false),
    data_table.actions_column("Book", width: 80),
  ]
  live table = data_table.table(results.listings, it => it.tag, @columns)
  live free = results.listings.count(it => it.free_from == results.day)
  live wanted = range_text(results.day, results.day + results.length - 1)

  <section class="stack">
    <h2 aria-live="polite">
      "{results.listings.size.with_noun("device", "devices")}, {@free} free for {@wanted}"
    </h2>
    <Legend/>
    <data_table.Table
      table={@table}
      label="Devices"
      empty="No device is expected to match on that day. Try another day or version."
    >
      view cell(listing, field) {
        <ResultCell results={results} listing={listing} field={field}/>
      }
    </data_table.Table>
    if @table.page_count > 1 { <data_table.Footer table={@table}/> }
  </section>
}

view ResultCell(results: Results, listing: Listing, field: Str) {
  match field {
    "tag" => <div class="with-icon">
      <KindIcon kind={listing.kind}/>
      <div class="lines">
        <a href="/devices/{listing.tag}"><b>{listing.tag}</b></a>
        <small>{listing.model}</small>
      </div>
    </div>
    "version" => <div class="lines version">
      <b>{listing.version}</b>
      <small>
        {listing.software}
        if listing.version_now != listing.version { ", now on {listing.version_now}" }
      </small>
    </div>
    "availability" => <span class="availability">
      match listing.free_from {
        some(day) if day == results.day => <span class="badge success">"Free"</span>
        some(day) => "Free from {day_text(day)}"
        none if listing.condition is :working => "Not free on this version"
        none => <span class="badge">{condition_label(listing.condition)}</span>
      }
    </span>
    "calendar" => <Strip days={listing.strip}/>
    else => if listing.free_from is some(first) {
      last = first + results.length - 1
      <a
        href="/devices/{listing.tag}/book?from={date_of(first)}&to={date_of(last)}"
        aria-label="Book {listing.tag}"
      >
        "Book"
      </a>
    }
  }
}

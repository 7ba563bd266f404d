// Drawings of a device's days.
import time
import ../../share/days { date_of, day_text, is_weekend, month_text, weekday_names }
import ../../src/calendar { CalendarDay, Use }
import ../../src/devices { Month }
import ./words { use_label }

// A row of small squares, one for each day.
pub view Strip(days: List<CalendarDay>) {
  <div class="strip">
    for shown in days {
      named: Text = if shown.holiday is some(name) { ", {name}" } else { "" }
      text = "{day_text(shown.day)}{named}: {use_label(shown.use)}, {shown.version else ""}"
      <span
        class="use-{shown.use.name}"
        class.day-off={is_weekend(shown.day) or shown.holiday is not none}
        role="img"
        aria-label={text}
        data-tip={text}
      >
        "{date_of(shown.day).day}"
      </span>
    }
  </div>
}

pub view Legend() {
  <ul class="legend" aria-label="Key to the colors">
    for use in Use.all if use is not :unused {
      <li><span class="use-{use.name}"></span>{use_label(use)}</li>
    }
  </ul>
}

pub view MonthCalendar(shown: Month, on.turn: time.YearMonth, on.pick: time.Date) {
  <section class="stack" aria-label="Calendar">
    <header class="row">
      <h2 aria-live="polite">{month_text(shown.month)}</h2>
      <div class="row end">
        if shown.month.plus_months(-1) is some(previous) {
          <button type="button" class="link" on.click={on.turn(previous)}>"Previous month"</button>
        }
        if shown.month.plus_months(1) is some(next) {
          <button type="button" class="link" on.click={on.turn(next)}>"Next month"</button>
        }
      </div>
    </header>
    <p>
      "Each day shows the expected version, which during a loan is its patch's. Choose a free day to start on."
    </p>
    <div class="month">
      for name in weekday_names { <b class="weekday" aria-hidden="true">{name}</b> }
      for _ in 1..shown.month.first_day().weekday() { <span></span> }
      for day in shown.days {
        <DayCell shown={day} month={shown} on.pick={on.pick(date_of(day.day))}/>
      }
    </div>
    <Legend/>
  </section>
}

view DayCell(shown: CalendarDay, month: Month, on.pick) {
  live date = date_of(shown.day)
  live holder = month.bookings.first_where(it => it.number == shown.booking)?.tester

  <div class="day use-{shown.use.name}" aria-current={if shown.day == month.today { "date" }}>
    if shown.booking is some(number) {
      <a href="/bookings/{number}" aria-label="{day_text(shown.day)}: booking B{number}">
        "{@date.day}"
      </a>
    } else if shown.use is :free {
      <button
        type="button"
        class="link"
        aria-label="Start on {day_text(shown.day)}"
        on.click={on.pick()}
      >
        "{@date.day}"
      </button>
    } else {
      <span>"{@date.day}"</span>
    }
    <b>{shown.version else ""}</b>
    if shown.use is not :unused { <small>{use_label(shown.use)}</small> }
    if shown.use is not :restoring | :unused and @holder is some(name) {
      <small class="wide-only">{name}</small>
    }
    if shown.holiday is some(name) { <small class="holiday">{name}</small> }
  </div>
}

// Drawings of a device's days.
import ../../share/days { date_of, day_text, is_weekend }
import ../../src/calendar { CalendarDay, Use }
import ./words { use_label }

// A row of small squares, one for each day.
pub view Strip(days: List<CalendarDay>) {
  <div class="strip">
    for shown in days {
      text = "{day_text(shown.day)}: {use_label(shown.use)}, {shown.version else ""}"
      <span
        class="use-{shown.use.name}"
        class.weekend={is_weekend(shown.day)}
        role="img"
        aria-label={text}
        data-tip={text}
      >
        "{date_of(shown.day).day}"
      </span>
    }
  </div>
}

pub view Legend() {
  <ul class="legend" aria-label="Key to the colors">
    for use in Use.all if use is not :unused {
      <li><span class="use-{use.name}"></span>{use_label(use)}</li>
    }
  </ul>
}

// A loan's result, on its booking's screen.
import calls
import widgets/toasts
import ../../share/days { full_text }
import ../../src/outcome { Outcome }
import ../../src/records { Record }
import ../../src/results { Recording, ShownResult }
import ./parts { OutcomeBadge }

pub view ResultPanel(record: Record) {
  <section class="stack" aria-label="Test result">
    <h2>"Test result"</h2>
    if record.test_result is some(shown) {
      <div class="lines test-result">
        <OutcomeBadge outcome={shown.outcome}/>
        if not shown.note.is_empty() { <p class="remark">{shown.note}</p> }
        <small>"{full_text(shown.day)}, by {shown.recorded_by}"</small>
      </div>
    } else {
      <p class="muted">"No result has been recorded."</p>
    }
    if record.may_record {
      <ResultForm
        recording={record.recording}
        saved={record.test_result}
        needs={record.summary.needs}
      />
    }
  </section>
}

view ResultForm(recording: Recording, saved: ShownResult?, needs: Str) {
  live decision = calls.deciding_on(recording)

  <form
    class="form"
    on.submit={
      await Server.results.record(@decision.seen, form)
      form.reset()
      toasts.show("The result is recorded.", kind: :success)
    }
  >
    <fieldset name="outcome">
      <legend>"How did the patch do on {needs}?"</legend>
      for choice in Outcome.all {
        <label>
          <input
            type="radio"
            name="outcome"
            value={choice.name}
            checked={saved?.outcome == choice}
            required
          />
          {choice.label}
        </label>
      }
    </fieldset>
    <div>
      <label>
        "Note (needed if it failed)"
        <textarea name="note" rows="3" value={saved?.note else ""}></textarea>
      </label>
    </div>
    <button>"Record result"</button>
  </form>
}

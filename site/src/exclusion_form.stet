// How a keeper leaves a version out of a patch's rollout, or puts it back.
import calls
import widgets/dialog
import ../../src/equipment { PatchId }
import ../../src/exclusions
import ../../src/rollout { Row }
import ./parts { Field }

pub view ExclusionForm(patch: PatchId, row: Row) {
  live decision = calls.deciding_on(row)
  var is_asking = false

  if row.standing is :left_out(_, _) {
    <button
      aria-label="Put back {row.version}"
      on.click={await Server.exclusions.put_back(patch, @decision.seen)}
    >
      "Put back"
    </button>
  } else {
    <button aria-label="Leave out {row.version}" on.click={@is_asking = true}>"Leave out"</button>
  }
  if @is_asking {
    <dialog.Dialog aria-label="Leave a version out" on.close={@is_asking = false}>
      <form
        on.submit={
          await Server.exclusions.leave_out(patch, @decision.seen, form)
          @is_asking = false
        }
      >
        <Field label="Why leave out {row.version}?" name="reason" required autofocus/>
        <small class="muted">"Testers can read this too."</small>
        <div class="row">
          <button class="primary">"Leave it out"</button>
          <button type="button" class="link" on.click={@is_asking = false}>"Back"</button>
        </div>
      </form>
    </dialog.Dialog>
  }
}

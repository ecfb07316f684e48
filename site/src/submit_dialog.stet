// Asks before a worksheet is sent in, since the applicant can't take it back.
import calls { Seen }
import widgets/dialog
import ../../share/critical { has_critical_door }
import ../../share/evacuation { evacuate }
import ../../src/worksheet { Application }
import ../../src/worksheets
import ./verdict_views { people }

pub view SubmitDialog(
  id: Text,
  seen: Seen<Application>,
  rounds_seen: Int,
  is_another_waiting: Bool,
  on.close,
) {
  live found = evacuate(seen.value.floor, seen.value.rule)
  live unmeasured = seen.value.floor.doors.count(door => door.width is none)

  <dialog.Dialog aria-label="Submit this worksheet?" on.close={on.close()}>
    <h2>"Submit this worksheet?"</h2>
    <form
      on.submit={
        await Server.worksheets.submit(id, seen, rounds_seen, form)
        on.close()
      }
    >
      if @found.stuck > 0 {
        <p class="alert danger">
          "{people(@found.stuck)} can't get out, so an inspector can only return it or deny it."
        </p>
      }
      if has_critical_door(seen.value.floor, seen.value.rule) {
        <p class="alert danger">
          "Too many depend on one door, so an inspector can only return it or deny it."
        </p>
      }
      if @unmeasured > 0 {
        <p class="alert warning">
          "{@unmeasured.with_noun("unmeasured door counts", "unmeasured doors count")} for nobody."
        </p>
      }
      if is_another_waiting {
        <p class="alert warning">
          "Another worksheet for this address is already waiting for an inspector."
        </p>
      }
      <p>
        "Check that each width is the door's real one, and not one that you were only trying. You won't be able to change the worksheet unless an inspector returns it."
      </p>
      <div>
        <label>
          "Note for the inspector (optional)" <textarea name="note" rows="3"></textarea>
        </label>
      </div>
      <footer>
        <button type="button" on.click={on.close()}>"Not yet"</button>
        <button class="primary">"Submit"</button>
      </footer>
    </form>
  </dialog.Dialog>
}

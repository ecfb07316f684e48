// Holds a floor while it's being edited. Each change shows at once and is saved in the background,
// and the floor goes back by itself if the server refuses it.
import extra/undo
import ../../share/advice { Suggestion }
import ../../share/plan { Plan }
import ../../src/worksheets
import ./floor_edit { FloorEdit }
import ./trial { Trial }

pub helper floor_editor(id: Text, saved: Plan, is_editable: Bool) {
  var history = undo.History<Plan>.new(max_steps: 100)
  var last_made: Plan? = none
  var tried = Trial {}

  // This has the measured widths, and it's all that's ever saved.
  pub live floor: Plan = Server.worksheets.save_floor.pending_for(id)?.edited else saved
  pub live is_saving = Server.worksheets.save_floor.pending_for(id) is not none

  pub live trial: Trial = if is_editable { @tried.kept_for(@floor) } else { Trial {} }

  // After a change in another window, stepping back would silently take that away too.
  live is_history_current = @last_made == @floor
  pub live can_undo = @is_history_current and @history.can_undo()
  pub live can_redo = @is_history_current and @history.can_redo()

  // Another window's change ends the trial, and so does its submission.
  task follow_other_windows {
    restart on saved, is_editable

    is_on_its_way = Server.worksheets.save_floor.pending.any(
      call => call.args.seen == saved or call.args.edited == saved
    )
    is_own = is_on_its_way or @last_made == saved
    if not is_own { @last_made = none }
    if not (is_own and is_editable) { stop_trying() }
  }

  pub fn try_widths(suggestions: [Suggestion]) { @tried = @trial.adding(suggestions, @floor) }
  pub fn stop_trying() { @tried = Trial {} }

  pub fn change(made: FloorEdit) {
    edited = made.apply(@floor)
    if made is :measure(door_id, _) { @tried = @tried.without(door_id) }
    if edited == @floor { return }
    if not @is_history_current { @history.clear() }
    @history.record(@floor)
    save(edited)
  }

  pub fn undo() {
    var earlier = copy @floor
    if @can_undo and @history.undo(edit earlier) { save(earlier) }
  }

  pub fn redo() {
    var later = copy @floor
    if @can_redo and @history.redo(edit later) { save(later) }
  }

  fn save(edited: Plan) {
    @last_made = edited
    @tried = @trial.kept_for(edited)
    Server.worksheets.save_floor(id, @floor, edited)
  }
}

// Holds a floor while it's being edited. Each change shows at once and is saved in the background,
// and the floor goes back by itself if the server refuses it.
import extra/undo
import ../../share/plan { Plan }
import ../../src/worksheets

pub helper floor_editor(id: Text, saved: Plan) {
  var history = undo.History<Plan>.new(max_steps: 100)
  var last_made: Plan? = none

  pub live floor: Plan = Server.worksheets.save_floor.pending_for(id)?.edited else saved
  pub live is_saving = Server.worksheets.save_floor.pending_for(id) is not none

  // After a change in another window, stepping back would silently take that away too.
  live is_history_current = @last_made == @floor
  pub live can_undo = @is_history_current and @history.can_undo()
  pub live can_redo = @is_history_current and @history.can_redo()

  pub fn change(edited: Plan) {
    if edited == @floor { return }
    if not @is_history_current { @history.clear() }
    @history.record(@floor)
    save(edited)
  }

  pub fn undo() {
    var earlier = copy @floor
    if @can_undo and @history.undo(edit earlier) { save(earlier) }
  }

  pub fn redo() {
    var later = copy @floor
    if @can_redo and @history.redo(edit later) { save(later) }
  }

  fn save(edited: Plan) {
    @last_made = edited
    Server.worksheets.save_floor(id, @floor, edited)
  }
}

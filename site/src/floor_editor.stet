// Holds a floor while it's being edited. Each change shows at once and is saved in the background,
// and the floor goes back by itself if the server refuses it.
import calls { CallError }
import ../../share/advice { Suggestion }
import ../../share/plan { Plan }
import ../../src/worksheets
import ./floor_edit { FloorEdit }
import ./trail { Step, Trail }
import ./trial { Trial }

pub helper floor_editor(id: Text, saved: Plan, is_editable: Bool) {
  // `kept` has only the steps that were saved, so one that fails leaves no trace in it. `hoped`
  // also has those that are on their way, and is only used while there are some.
  var kept = Trail(saved)
  var hoped = Trail(saved)
  var tried = Trial {}

  // This has the measured widths, and it's all that's ever saved.
  pub live floor: Plan = Server.worksheets.save_floor.pending_for(id)?.edited else saved
  pub live is_saving = Server.worksheets.save_floor.pending_for(id) is not none

  pub live trial: Trial = if is_editable { @tried.kept_for(@floor) } else { Trial {} }

  live trail = if save.running { @hoped } else { @kept }
  pub live can_undo = @trail.floor == @floor and @trail.can_undo()
  pub live can_redo = @trail.floor == @floor and @trail.can_redo()

  // Another window's change ends Undo and the trial, and its submission ends the trial.
  task follow_other_windows {
    restart on saved, is_editable, @kept.in_doubt

    is_on_its_way = Server.worksheets.save_floor.pending.any(call => call.args.edited == saved)
    is_own = is_on_its_way or @kept.follow(saved)
    if not is_own { @hoped = @kept }
    if not (is_own and is_editable) { stop_trying() }
  }

  pub fn try_widths(suggestions: [Suggestion]) { @tried = @trial.adding(suggestions, @floor) }
  pub fn stop_trying() { @tried = Trial {} }

  pub fn change(made: FloorEdit) {
    edited = made.apply(@floor)
    if made is :measure(door_id, _) { @tried = @tried.without(door_id) }
    if edited != @floor {
      take_step(Step { cause: :new_edit, from: @floor, to: edited })
    }
  }

  pub fn undo() {
    if @can_undo and @trail.step_back() is some(step) { take_step(step) }
  }

  pub fn redo() {
    if @can_redo and @trail.step_forward() is some(step) { take_step(step) }
  }

  fn take_step(step: Step) {
    if not save.running { @hoped = @kept }
    @hoped.add(step)
    @tried = @trial.kept_for(step.to)
    save(step)
  }

  action save(step: Step) {
    overlap if running

    await Server.worksheets.save_floor(id, step.from, step.to) catch error {
      if error.kind is :uncertain { @kept.doubt(step) }
      if error.kind is not :unreachable { fail error }
      fail CallError { ..error, message: "That change wasn't saved. {error.message}" }
    }

    @kept.add(step)
  }
}

// Holds a floor while it's being edited. Each change shows at once and is saved in the background,
// and the floor goes back by itself if the server refuses it.
import calls { CallError }
import ../../share/advice { Suggestion }
import ../../share/plan { Plan }
import ../../src/worksheets
import ./floor_edit { FloorEdit }
import ./trial { Trial }
import ./undo_history { Step, UndoHistory }

// `saved` is the floor that the server last sent. A save is under way in three senses:
// - `latest_save` is the newest call for this worksheet that hasn't finished, even if she made it
//   before she left the screen and came back. Its floor is the one to show.
// - `is_being_saved` asks about every unfinished call, since the server can send back an earlier
//   one's floor before that call's own answer has come.
// - `save.running` covers only the steps that this screen took, and lasts until they're in
//   `saved_history` or have failed.
pub helper floor_editor(id: Text, saved: Plan, is_editable: Bool) {
  live latest_save = Server.worksheets.save_floor.pending_for(id)
  pub live is_saving = @latest_save is not none

  // This has the measured widths, and it's all that's ever saved.
  pub live floor: Plan = @latest_save?.edited else saved

  pub fn change(made: FloorEdit) {
    edited = made.apply(@floor)
    if made is :measure(door_id, _) { @started_trial = @started_trial.without(door_id) }
    if edited != @floor {
      take_step(Step { cause: :new_edit, from: @floor, to: edited })
    }
  }

  // ## Trying widths

  // `trial` is what's left of `started_trial` on the floor as it is now.
  var started_trial = Trial {}
  pub live trial: Trial = if is_editable { @started_trial.kept_for(@floor) } else { Trial {} }

  pub fn try_widths(suggestions: [Suggestion]) {
    @started_trial = @trial.adding(suggestions, @floor)
  }

  pub fn stop_trying() { @started_trial = Trial {} }

  // ## Undo and Redo

  // A step that fails leaves no trace in `saved_history`. `hoped_history` also has the steps that
  // are on their way, and is only used while there are some.
  var saved_history = UndoHistory(saved)
  var hoped_history = UndoHistory(saved)
  live history = if save.running { @hoped_history } else { @saved_history }

  pub live can_undo = @history.floor == @floor and @history.can_undo()
  pub live can_redo = @history.floor == @floor and @history.can_redo()

  pub fn undo() {
    if @can_undo and @history.undo_step() is some(step) { take_step(step) }
  }

  pub fn redo() {
    if @can_redo and @history.redo_step() is some(step) { take_step(step) }
  }

  // ## Saving

  fn take_step(step: Step) {
    if not save.running { @hoped_history = @saved_history }
    @hoped_history.add(step)
    @started_trial = @trial.kept_for(step.to)
    save(step)
  }

  action save(step: Step) {
    overlap if running

    await Server.worksheets.save_floor(id, step.from, step.to) catch error {
      if error.kind is :uncertain { @saved_history.doubt(step) }
      if error.kind is not :unreachable { fail error }
      fail CallError { ..error, message: "That change wasn't saved. {error.message}" }
    }

    @saved_history.add(step)
  }

  // Another window's change ends Undo and the trial, and its submission ends the trial.
  task follow_other_windows {
    restart on saved, is_editable, @saved_history.in_doubt

    if not is_editable { stop_trying() }
    if is_being_saved(saved) { return }  // `save` will add that step.

    is_hers = @saved_history.leads_to(saved)
    @saved_history.catch_up_or_reset(saved)
    if not is_hers {
      @hoped_history = @saved_history
      stop_trying()
    }
  }
}

fn is_being_saved(floor: Plan) -> Bool {
  Server.worksheets.save_floor.pending.any(call => call.args.edited == floor)
}

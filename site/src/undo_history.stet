// The versions of a floor that Undo and Redo go through.
import extra/undo
import ../../share/plan { Plan }

pub type Cause = new_edit | undo | redo

// One change that she has made to a floor.
pub data Step { cause: Cause, from: Plan, to: Plan }

// `floor` is the version that it's at.
pub type UndoHistory {
  pub readonly floor: Plan,
  pub readonly in_doubt: Step? = none,
  versions: undo.History<Frozen<Plan>> = undo.History.new(max_steps: 100),
}

pub fn UndoHistory.new(floor: Plan) -> UndoHistory { UndoHistory { floor } }

// ## Questions

pub fn UndoHistory.can_undo(self) -> Bool { @versions.can_undo() }
pub fn UndoHistory.can_redo(self) -> Bool { @versions.can_redo() }

pub fn UndoHistory.undo_step(self) -> Step? {
  var versions = copy @versions, earlier = Frozen.of(@floor)
  if versions.undo(edit earlier) { Step { cause: :undo, from: @floor, to: earlier } } else { none }
}

pub fn UndoHistory.redo_step(self) -> Step? {
  var versions = copy @versions, later = Frozen.of(@floor)
  if versions.redo(edit later) { Step { cause: :redo, from: @floor, to: later } } else { none }
}

// Whether her own steps led to this floor, and not another window's.
pub fn UndoHistory.leads_to(self, floor: Plan) -> Bool {
  floor == @floor or @doubted_step_to(floor) is not none
}

fn UndoHistory.doubted_step_to(self, floor: Plan) -> Step? {
  step = try @in_doubt
  if step.from == @floor and step.to == floor { step } else { none }
}

// ## Changes

pub fn UndoHistory.add(edit self, step: Step) {
  @catch_up_or_reset(step.from)
  @record(step)
}

// For a step that may or may not have been saved. It's recorded if the floor turns out to have it.
pub fn UndoHistory.doubt(edit self, step: Step) { @in_doubt = step }

// Moves to this floor. Unless her own steps led there, it forgets them all, since stepping back
// would silently take away what another window did.
pub fn UndoHistory.catch_up_or_reset(edit self, floor: Plan) {
  if floor == @floor { return }
  if @doubted_step_to(floor) is some(step) { @record(step) } else { self = UndoHistory(floor) }
}

// The step has to start from `@floor`.
fn UndoHistory.record(edit self, step: Step) {
  var floor = Frozen.of(@floor)
  match step.cause {
    :undo if @undo_step() == step => @versions.undo(edit floor)
    :redo if @redo_step() == step => @versions.redo(edit floor)

    // Redoing a change that was never saved is making it for the first time.
    else => @versions.record(floor)
  }

  @floor = step.to
  @in_doubt = none
}

// The versions of a floor that Undo and Redo go through.
import extra/undo
import ../../share/plan { Plan }

pub type Cause = new_edit | undo | redo

// One change that she has made to a floor.
pub data Step { cause: Cause, from: Plan, to: Plan }

pub type Trail {
  pub readonly floor: Plan,
  pub readonly in_doubt: Step? = none,
  history: undo.History<Frozen<Plan>> = undo.History.new(max_steps: 100),
}

pub fn Trail.new(floor: Plan) -> Trail { Trail { floor } }

pub fn Trail.can_undo(self) -> Bool { @history.can_undo() }
pub fn Trail.can_redo(self) -> Bool { @history.can_redo() }

pub fn Trail.step_back(self) -> Step? {
  var history = copy @history, earlier = Frozen.of(@floor)
  if history.undo(edit earlier) { Step { cause: :undo, from: @floor, to: earlier } } else { none }
}

pub fn Trail.step_forward(self) -> Step? {
  var history = copy @history, later = Frozen.of(@floor)
  if history.redo(edit later) { Step { cause: :redo, from: @floor, to: later } } else { none }
}

pub fn Trail.add(edit self, step: Step) {
  _ = @follow(step.from)
  var floor = Frozen.of(@floor)
  match step.cause {
    :undo if @step_back() == step => @history.undo(edit floor)
    :redo if @step_forward() == step => @history.redo(edit floor)

    // Redoing a change that was never saved is making it for the first time.
    else => @history.record(floor)
  }

  @floor = step.to
  @in_doubt = none
}

// For a step that may or may not have been saved. It's added if the floor turns out to have it.
pub fn Trail.doubt(edit self, step: Step) { @in_doubt = step }

// Moves to this floor, and returns whether her own steps led there. If not, the trail starts
// afresh, since stepping back would silently take away what another window did.
pub fn Trail.follow(edit self, floor: Plan) -> Bool {
  if floor == @floor { return true }
  if @in_doubt.take() is some(step) and step.from == @floor and step.to == floor {
    @add(step)
    return true
  }

  self = Trail(floor)
  false
}

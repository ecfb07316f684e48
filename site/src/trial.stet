// The widths that she's only trying. They're kept in the page, and apart from the floor.
import ../../share/advice { Suggestion }
import ../../share/plan { Door, Id, Plan, Width, inches_text }

pub data TriedDoor { key id: Id, measured: Width, tried: Width }

pub data Trial { doors: List<TriedDoor> = [] }

pub fn Trial.is_on(self) -> Bool { not @doors.is_empty() }
pub fn Trial.door(self, id: Id) -> TriedDoor? { @doors.first_where(it => it.id == id) }

// The floor to draw and work out the figures for.
pub fn Trial.over(self, measured: Plan) -> Plan {
  var floor = copy measured
  for edit door in floor.doors {
    if @door(door.id) is some(it) { door.width = it.tried }
  }

  floor
}

// A door that's already on trial stays so, unless it's suggested a new width.
pub fn Trial.adding(self, suggestions: [Suggestion], measured: Plan) -> Trial {
  Trial {
    doors: measured.doors.filter_map(door => TriedDoor {
      id: door.id,
      measured: try door.width,
      tried: try (suggestions.first_where(it => it.door.id == door.id)?.width
        else @door(door.id)?.tried),
    }),
  }
}

// Leaves out each door that has been removed from this floor, or has another measurement in it.
pub fn Trial.kept_for(self, measured: Plan) -> Trial {
  Trial { doors: @doors.filter(it => measured.door(it.id)?.width == it.measured) }
}

pub fn Trial.without(self, id: Id) -> Trial { Trial { doors: @doors.filter(it => it.id != id) } }

// As in "trying 40 in, measured at 36 in".
pub fn TriedDoor.describe(self) -> Text {
  "trying {inches_text(@tried)}, measured at {inches_text(@measured)}"
}

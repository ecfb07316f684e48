// The panels for the room or the door that's selected. Each field saves as it's left. They're in
// forms only so that Stet quotes what's still being typed at a reload or Back.
import icons { Icon }
import ../../share/area { Wall }
import ../../share/assessment { Assessment }
import ../../share/critical { room_while_passing }
import ../../share/evacuation { Passage }
import ../../share/plan { Door, Plan, Room, Width, inches_number, inches_text }
import ./add_dialogs { PlaceOptions, RoomOptions }
import ./door_status
import ./door_status { DoorBadge }
import ./entries
import ./floor_edit { FloorEdit }
import ./trial { TriedDoor }

pub view RoomPanel(
  assessment: Assessment,
  room: Room,
  is_editable: Bool,
  on.change: FloorEdit,
  on.close,
) {
  live report = assessment.report
  live passes_the_check =
    @report.rule.critical_check() is not none and assessment.verdict.fault is none

  fn save(edited: Room) { on.change(:set_room(edited)) }

  <Panel title={room.name} on.close={on.close()}>
    if is_editable {
      <form class="fields" key={room.id}>
        <label>
          "Name"
          <input
            value="{room.name}"
            on.change={save(Room { ..room, name: entries.room_name(value) })}
          />
        </label>
        <label>
          "Occupants"
          <input
            type="number"
            min="0"
            value="{room.occupants}"
            on.change={save(Room { ..room, occupants: entries.occupants(value) })}
          />
        </label>
      </form>
    }
    <p class="outlook">
      if @report.is_crowded(room) {
        <span class="danger">"A crowd backs up here."</span>
      } else {
        "Everyone here gets out, with room for {@report.room_for_more(room).with_commas()} more."
        if @passes_the_check {
          more = room_while_passing(@report.floor, @report.rule, room)
          " It could hold {more.with_commas()} more with the floor still passing."
        }
      }
    </p>
    if is_editable {
      <small class="muted">
        "Drag the room to move it, or its corner to resize it. The arrow keys work too, with Shift to resize."
      </small>
      <button
        class="ghost small"
        on.click={
          on.change(:remove_room(room.id))
          on.close()
        }
      >
        <Icon name={icons.trash_2}/>"Remove room and its doors"
      </button>
    }
  </Panel>
}

pub view DoorPanel(
  assessment: Assessment,
  passage: Passage,
  tried: TriedDoor?,
  is_editable: Bool,
  on.change: FloorEdit,
  on.close,
) {
  live report = assessment.report
  live door = passage.door
  live blocking = @report.blocking(passage)

  <Panel title={@door.title()} on.close={on.close()}>
    <p>
      <DoorBadge status={door_status.of(assessment, passage)}/>
      " {door_status.route(@report, passage)}"
    </p>
    if is_editable {
      <DoorFields
        floor={@report.floor}
        door={@door}
        measured={if tried is some(it) { it.measured } else { @door.width }}
        on.change={on.change(value)}
      />
    }
    if tried is some(it) {
      <p class="warning tried">"You're {it.describe()}. Typing a width records a measurement."</p>
    }
    <p class="outlook">
      if @door.width is some(width) {
        "At {inches_text(width)} it serves {@report.rule.capacity(width).with_commas()}, and carries {passage.people.abs().with_commas()}."
      } else {
        "It carries nobody until it's measured."
      }
      match @blocking {
        :leaves_more(more) => " If it were blocked, {more.with_commas()} more would be left inside."
        :leaves_as_many => " If it were blocked, the same number would be left inside, but perhaps not the same people."
        :others_take_them => " If it were blocked, other doors could take them."
        :unused => {}
      }
      if assessment.is_critical(@door) { " The shaded rooms would back up." }
    </p>
    if is_editable {
      <button
        class="ghost small"
        on.click={
          on.change(:remove_door(@door.id))
          on.close()
        }
      >
        <Icon name={icons.trash_2}/>"Remove door"
      </button>
    }
  </Panel>
}

view DoorFields(floor: Plan, door: Door, measured: Width?, on.change: FloorEdit) {
  live width_text = measured.map(width => inches_number(width)) else ""
  var has_typed_width = false

  fn save(edited: Door) { on.change(:set_door(edited)) }

  fn measure(typed: Str) {
    @has_typed_width = false
    on.change(:measure(door.id, entries.width(typed)))
  }

  // A browser reports no change if she types the same width again, but that ends a trial too.
  fn measure_if_retyped(typed: Str) {
    if @has_typed_width and typed == @width_text { measure(typed) }
  }

  <form class="fields" key={door.id}>
    <label on.input={@has_typed_width = true}>
      "Width (in)"
      <input
        inputmode="decimal"
        placeholder="Unmeasured"
        value={@width_text}
        on.change={measure(value)}
        on.blur={measure_if_retyped(value)}
        on.keydown.enter={measure_if_retyped(value)}
      />
    </label>
    <label>
      "Name"
      <input value={door.name} maxlength="40" on.change={save(Door { ..door, name: value })}/>
    </label>
    <label>
      "Between"
      <select value={door.from} on.change={save(Door { ..door, from: value })}>
        <RoomOptions floor={floor}/>
      </select>
    </label>
    <label>
      "And"
      <select value={door.to} on.change={save(Door { ..door, to: value })}>
        <PlaceOptions floor={floor}/>
      </select>
    </label>
    if door.to is none {
      <label>
        "Drawn in wall"
        <select value={door.wall} on.change={save(Door { ..door, wall: value })}>
          <option value="">"any"</option>
          for wall in Wall.all { <option value={wall.name}>{wall.name}</option> }
        </select>
      </label>
    }
  </form>
}

view Panel(title: Str, on.close, children: view()) {
  <div
    id="selection"
    class="panel"
    role="group"
    aria-label="Selected: {title}"
    on.keydown.escape={on.close()}
  >
    <header>
      <h2>{title}</h2>
      <button class="ghost icon small" aria-label="Close" on.click={on.close()}>
        <Icon name={icons.x}/>
      </button>
    </header>
    children()
  </div>
}

// The forms that add a room or a door.
import widgets/dialog
import ../../share/plan { Door, DoorName, Id, Occupants, Plan, Room, RoomName, Stamp, Width }
import ./drawing/placement
import ./floor_editor { floor_editor }
import ./layout { Field }

// Nearly every room has a door, so this adds its first one too.
pub view AddRoomDialog(editor: floor_editor, near: Id?, on.close) {
  var has_door = true

  fn add(name: RoomName, occupants: Occupants, to: Id?, width: Width?) {
    id = editor.floor.new_room_id()
    area = placement.area_for(editor.floor, occupants, to)
    door = Door { id: editor.floor.new_door_id(), from: id, to, width, stamp: new_stamp() }
    room = Room { id, name: name.trim(), occupants, area, stamp: new_stamp() }
    editor.change(:add_room(room, if @has_door { door } else { none }))
    on.close()
  }

  <dialog.Dialog aria-label="New room" on.close={on.close()}>
    <h2>"New room"</h2>
    // allow(unchecked-edit): it only adds, and the selected room is just a suggestion.
    <form on.submit={add(form)}>
      <Field label="Room name" name="name" required autofocus autocomplete="off"/>
      <Field
        label="Most people in it at once"
        hint="Count each person in one room only. A hallway can have 0."
        name="occupants"
        inputmode="numeric"
        required
        autocomplete="off"
      />
      <label><input type="checkbox" checked={edit @has_door}/> "Add its first door"</label>
      if @has_door {
        <label>
          "Door leads to"
          <select name="to" value={near}><PlaceOptions floor={editor.floor}/></select>
        </label>
        <NewWidthField/>
      }
      <footer>
        <button type="button" on.click={on.close()}>"Cancel"</button>
        <button class="primary">"Add room"</button>
      </footer>
    </form>
  </dialog.Dialog>
}

pub view AddDoorDialog(editor: floor_editor, near: Id?, on.close) {
  fn add(from: Id, to: Id?, width: Width?, name: DoorName) {
    door = Door {
      id: editor.floor.new_door_id(),
      name: name.trim(),
      from,
      to,
      width,
      stamp: new_stamp(),
    }

    editor.change(:add_door(door))
    on.close()
  }

  <dialog.Dialog aria-label="New door" on.close={on.close()}>
    <h2>"New door"</h2>
    // allow(unchecked-edit): it only adds, and the selected room is just a suggestion.
    <form on.submit={add(form)}>
      <label>
        "Between"
        <select name="from" value={near else editor.floor.rooms.first()?.id else 1} autofocus>
          <RoomOptions floor={editor.floor}/>
        </select>
      </label>
      <div>
        <label>"And" <select name="to"><PlaceOptions floor={editor.floor}/></select></label>
      </div>
      <NewWidthField/>
      <Field label="Name (optional)" name="name" placeholder="Front door" autocomplete="off"/>
      <footer>
        <button type="button" on.click={on.close()}>"Cancel"</button>
        <button class="primary">"Add door"</button>
      </footer>
    </form>
  </dialog.Dialog>
}

fn new_stamp() -> Stamp { u32(Random.below(1 << 32)) }

view NewWidthField() {
  <Field
    label="Clear width in inches"
    hint="Measure the gap with the door wide open. If you leave this blank, the door carries nobody."
    name="width"
    inputmode="decimal"
    autocomplete="off"
  />
}

pub view RoomOptions(floor: Plan) {
  for room in floor.rooms { <option value={room.id}>{room.name}</option> }
}

pub view PlaceOptions(floor: Plan) {
  <option value="">"Outside"</option>
  <RoomOptions floor={floor}/>
}

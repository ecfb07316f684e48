// The buttons above a floor that can be edited.
import icons { Icon }
import ../../share/plan { Id }
import ./add_dialogs { AddDoorDialog, AddRoomDialog }
import ./floor_editor { floor_editor }

type Adding = room | door

// `selected_room` is where a new room or door is expected to be.
pub view Toolbar(editor: floor_editor, selected_room: Id?) {
  var adding: Adding? = none

  <div class="row toolbar">
    <button on.click={@adding = :room}><Icon name={icons.square_plus}/>"Add a room"</button>
    <button disabled={editor.floor.rooms.is_empty()} on.click={@adding = :door}>
      <Icon name={icons.door_open}/>"Add a door"
    </button>
    <div class="row end">
      <small class="muted wide-only" role="status">
        if editor.is_saving { "Saving…" } else { "Saved" }
      </small>
      <button
        class="ghost icon"
        aria-label="Undo"
        data-tip="Undo"
        disabled={not editor.can_undo}
        on.click={editor.undo()}
      >
        <Icon name={icons.undo_2}/>
      </button>
      <button
        class="ghost icon"
        aria-label="Redo"
        data-tip="Redo"
        disabled={not editor.can_redo}
        on.click={editor.redo()}
      >
        <Icon name={icons.redo_2}/>
      </button>
    </div>
  </div>
  match @adding {
    some(:room) => <AddRoomDialog editor={editor} near={selected_room} on.close={@adding = none}/>
    some(:door) => <AddDoorDialog editor={editor} near={selected_room} on.close={@adding = none}/>
    none => {}
  }
}

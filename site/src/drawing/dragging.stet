// Moving and resizing a room, with a pointer or the arrow keys.
import page
import ../../../share/area { Area }
import ../../../share/plan { Id, Plan, Room }

pub type Grip = body | corner

// It has only the room's id, since the room may change while it's held. `across` and `down` are how
// many squares the pointer has gone.
data Held {
  room_id: Id,
  grip: Grip,
  start_x: F64,
  start_y: F64,
  pixels_a_square: F64,
  across: Int = 0,
  down: Int = 0,
}

// `frame_width` is how many squares wide the drawing is.
pub helper room_dragger(floor: Plan, frame_width: F64, on.drop: Room) {
  var held: Held? = none

  // The room as it would be if it were dropped now, once it has moved.
  pub live preview: Room? = if @held is some(it) { carried(floor, it) } else { none }

  pub fn press(room: Room, grip: Grip, event: PointerEvent) {
    if event.button != 0 { return }
    drawing = page.rect("#floor-plan") else return
    event.stop_propagation()  // Otherwise the whole drawing would pan.
    @held = Held {
      room_id: room.id,
      grip,
      start_x: event.client_x,
      start_y: event.client_y,
      pixels_a_square: drawing.width / frame_width,
    }
  }

  pub fn follow(event: PointerEvent) {
    it = @held else return
    across = squares(event.client_x - it.start_x, it.pixels_a_square)
    down = squares(event.client_y - it.start_y, it.pixels_a_square)
    @held = Held { ..it, across, down }
  }

  pub fn release() {
    dropped = @preview
    @held = none
    if dropped is some(room) { on.drop(room) }
  }

  pub fn cancel() { @held = none }

  // An arrow key moves the room by a square, or resizes it while Shift is held.
  pub fn nudge(room: Room, event: KeyEvent) {
    if event.alt or event.ctrl or event.meta { return }  // Those are the browser's, as for Back.
    (across, down) = step_for(event.key) else return
    event.prevent_default()
    on.drop(Room {
      ..room,
      area: adjusted(room.area, if event.shift { :corner } else { :body }, across, down),
    })
  }
}

fn carried(floor: Plan, held: Held) -> Room? {
  room = try floor.room(held.room_id)
  area = adjusted(room.area, held.grip, held.across, held.down)
  if area == room.area { none } else { Room { ..room, area } }
}

fn squares(pixels: F64, pixels_a_square: F64) -> Int {
  (pixels / pixels_a_square).round().to_int_clamped(-1_000, 1_000)
}

fn adjusted(area: Area, grip: Grip, across: Int, down: Int) -> Area {
  match grip {
    :body => area.moved(across, down)
    :corner => area.stretched(across, down)
  }
}

table step_for(key: Str) -> (Int, Int)? {
  "ArrowLeft"  => (-1, 0)
  "ArrowRight" => (1, 0)
  "ArrowUp"    => (0, -1)
  "ArrowDown"  => (0, 1)
  else         => none
}

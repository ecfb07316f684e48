// The floor plan, with the flow through each door.
import extra/zoomable { Zoomable }
import ../../../share/assessment { Assessment }
import ../../../share/plan { Id }
import ../door_status
import ../floor_edit { FloorEdit }
import ./door_shape { DoorLine, DoorShape }
import ./dragging { room_dragger }
import ./geometry
import ./geometry { square }
import ./readable { readable_spots }
import ./room_shape { AreaBox, RoomShape }

pub type Part = room(Id) | door(Id)

pub view Drawing(
  assessment: Assessment,
  selected: Part?,
  is_editable: Bool,
  on.select: Part,
  on.change: FloorEdit,
) {
  live report = assessment.report
  live frame = geometry.frame_for(@report.floor.areas())
  live spots = readable_spots(@report.floor, @report.rule)
  live shaded_rooms: List<Id> = if selected is some(:door(id)) {
    assessment.rooms_behind(id)
  } else {
    []
  }

  live dragger = room_dragger(@report.floor, @frame.width, on.drop: on.change(:set_room(value)))
  live resizable = if is_editable and selected is some(:room(id)) {
    @report.floor.room(id)
  } else {
    none
  }

  <Zoomable label="Floor plan" class="drawing">
    <svg
      id="floor-plan"
      viewBox={@frame.view_box()}
      role="group"
      aria-label="Rooms and doors"
      class.editable={is_editable}
      class.holds-touches={@resizable is not none}
      on.pointermove={@dragger.follow(event)}
      on.pointerup={@dragger.release()}
      on.pointercancel={@dragger.cancel()}
      on.keydown.escape={@dragger.cancel()}
    >
      <defs>
        <pattern id="squares" width={square} height={square} patternUnits="userSpaceOnUse">
          <path d="M 0 {square} V 0 H {square}"/>
        </pattern>
      </defs>
      <rect
        x={@frame.left * square}
        y={@frame.top * square}
        width={@frame.width * square}
        height={@frame.height * square}
        fill="url(#squares)"
      />
      if @report.floor.rooms.is_empty() {
        <text class="blank">"Add a room, and it's drawn here."</text>
      }
      for room in @report.floor.rooms {
        <RoomShape
          room={room}
          is_crowded={@report.is_crowded(room)}
          is_shaded={@shaded_rooms.has(room.id)}
          is_selected={selected == :room(room.id)}
          on.select={on.select(:room(room.id))}
          on.pointerdown={
            // A finger scrolls the page, unless it's on the room that's selected.
            if is_editable and (not event.touch or selected == :room(room.id)) {
              @dragger.press(room, :body, event)
            }
          }
          on.pointermove={}
          on.keydown={if is_editable { @dragger.nudge(room, event) }}
        />
      }
      for i, passage in @report.passages key passage.door.id {
        if @spots.get(i) is some(spot) {
          <DoorLine
            status={door_status.of(assessment, passage)}
            spot={spot}
            on.select={on.select(:door(passage.door.id))}
          />
        }
      }
      for i, passage in @report.passages key passage.door.id {
        if @spots.get(i) is some(spot) {
          <DoorShape
            assessment={assessment}
            passage={passage}
            spot={spot}
            is_selected={selected == :door(passage.door.id)}
            on.select={on.select(:door(passage.door.id))}
          />
        }
      }
      if @resizable is some(room) {
        <circle
          class="corner"
          cx={F64(room.area.right()) * square}
          cy={F64(room.area.bottom()) * square}
          r="10"
          on.pointerdown={@dragger.press(room, :corner, event)}
          on.pointermove={}
        />
      }
      if @dragger.preview is some(moved) {
        is_blocked =
          @report.floor.rooms.any(room => room.id != moved.id and room.area.overlaps(moved.area))
        <AreaBox class="preview" class.blocked={is_blocked} area={moved.area}/>
      }
    </svg>
  </Zoomable>
}

pub view Legend(has_critical: Bool) {
  <ul class="legend">
    <li><span class="swatch crowded"></span>"Crowd backs up"</li>
    <li><span class="swatch limiting"></span>"Limiting door"</li>
    if has_critical {
      <li><span class="swatch critical"></span>"Critical door"</li>
      <li><span class="swatch shaded"></span>"Would back up without the picked door"</li>
    }
    <li><span class="swatch full"></span>"Full, or carries nobody"</li>
    <li><b>"53/180"</b>"Carries 53, serves 180"</li>
  </ul>
}

// The floor plan, with the flow through each door.
import extra/zoomable { Zoomable }
import ../../../share/plan { Id }
import ../../../share/report { Report }
import ./door_shape { DoorShape }
import ./door_spots { door_spots }
import ./geometry
import ./geometry { square }
import ./room_shape { RoomShape }

pub type Part = room(Id) | door(Id)

pub view Drawing(report: Report, selected: Part?, on.select: Part) {
  live frame = geometry.frame_for(report.floor.areas())
  live spots = door_spots(report.floor)

  <Zoomable label="Floor plan" class="drawing">
    <svg id="floor-plan" viewBox={@frame.view_box()} role="group" aria-label="Rooms and doors">
      <defs>
        <pattern id="squares" width={square} height={square} patternUnits="userSpaceOnUse">
          <path d="M 0 {square} V 0 H {square}"/>
        </pattern>
      </defs>
      <rect
        x={@frame.left * square}
        y={@frame.top * square}
        width={@frame.width * square}
        height={@frame.height * square}
        fill="url(#squares)"
      />
      for room in report.floor.rooms {
        <RoomShape
          room={room}
          is_crowded={report.is_crowded(room)}
          is_selected={selected == :room(room.id)}
          on.select={on.select(:room(room.id))}
        />
      }
      for i, passage in report.passages key passage.door.id {
        if @spots.get(i) is some(spot) {
          <DoorShape
            report={report}
            passage={passage}
            spot={spot}
            is_selected={selected == :door(passage.door.id)}
            on.select={on.select(:door(passage.door.id))}
          />
        }
      }
    </svg>
  </Zoomable>
}

pub view Legend() {
  <ul class="legend">
    <li><span class="swatch crowded"></span>"Crowd backs up"</li>
    <li><span class="swatch limiting"></span>"Limiting door"</li>
    <li><span class="swatch full"></span>"Full, or carries nobody"</li>
    <li><b>"53/180"</b>"Carries 53, serves 180"</li>
  </ul>
}

// A floor in miniature, with no words.
import ../../../share/report { Report }
import ../../../share/verdict { Verdict }
import ../door_status { DoorStatus }
import ./door_spots { door_spots }
import ./geometry
import ./geometry { square }
import ./room_shape { AreaBox }

pub view Thumbnail(report: Report, verdict: Verdict) {
  live spots = door_spots(report.floor)

  <svg viewBox={geometry.frame_for(report.floor.areas()).view_box()} aria-hidden="true">
    for room in report.floor.rooms {
      <AreaBox class.crowded={report.is_crowded(room)} class="small-room" area={room.area}/>
    }
    for i, passage in report.passages key passage.door.id {
      if @spots.get(i) is some(spot) {
        <circle
          class={DoorStatus(report, passage, verdict.is_critical(passage.door)).tone}
          cx={spot.at.x * square}
          cy={spot.at.y * square}
          r="16"
        />
      }
    }
  </svg>
}

pub view BlankThumbnail() { <svg aria-hidden="true"></svg> }

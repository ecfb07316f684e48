// The tables of rooms and doors, which architects call schedules.
import fields
import extra/data_table
import ../../share/assessment { Assessment }
import ../../share/plan
import ../../share/plan { Id, Inches }
import ../../share/report { Report }
import ./door_status
import ./door_status { DoorBadge, DoorStatus }
import ./drawing/drawing { Part }
import ./trial { Trial }

// Every row is on one page, so that a printout has them all.
const whole_floor = data_table.Query { page_size: plan.max_doors }

data RoomRow { id: Id, name: Text, occupants: Int, doors: Text, is_crowded: Bool }

RoomRow is fields.Fields

pub view RoomSchedule(report: Report, on.select: Part) {
  live rows = report.floor.rooms.map(room => RoomRow {
    id: room.id,
    name: room.name,
    occupants: room.occupants,
    doors: report.floor.doors
      .filter(door => door.touches(room.id))
      .map(door => "{door.id}")
      .join(", "),
    is_crowded: report.is_crowded(room),
  })

  live columns = [
    data_table.column("name", "Room"),
    data_table.column("occupants", "Occupants"),
    data_table.column("doors", "Doors", sortable: false, cell_class: "wrap"),
    data_table.column("is_crowded", "Status", cell_class: "card-top"),
  ]

  var query = whole_floor
  live table =
    data_table.table(@rows, row => "{row.id}", @columns, @query, on.query: @query = value)

  <data_table.Table table={@table} label="Rooms" empty="No rooms yet" class="room-schedule">
    view cell(row, field) {
      match field {
        "name" => <button class="link" on.click={on.select(:room(row.id))}>{row.name}</button>
        "doors" => if row.doors.is_empty() { "None" } else { {row.doors} }
        "is_crowded" => if row.is_crowded {
          <span class="badge danger">"Backs up"</span>
        } else {
          <span class="badge success">"Clear"</span>
        }
        else => "{@table.cell_text(row, field)}"
      }
    }
  </data_table.Table>
}

data DoorRow {
  id: Id,
  title: Text,
  route: Text,
  width: Inches?,
  capacity: Int,
  people: Int,
  status: DoorStatus,
}

DoorRow is fields.Fields

pub view DoorSchedule(assessment: Assessment, trial: Trial, on.select: Part) {
  live rows = assessment.report.passages.map(passage => DoorRow {
    id: passage.door.id,
    title: passage.door.title(),
    route: door_status.route(assessment.report, passage),
    width: passage.door.width,
    capacity: assessment.report.rule.capacity(passage.door.width),
    people: passage.people.abs(),
    status: door_status.of(assessment, passage),
  })

  live columns = [
    data_table.column("title", "Door"),
    data_table.column("route", "Route", cell_class: "wrap"),
    data_table.column("width", "Width"),
    data_table.column("capacity", "Serves"),
    data_table.column("people", "Carries"),
    data_table.column("status", "Status", cell_class: "card-top"),
  ]

  var query = whole_floor
  live table =
    data_table.table(@rows, row => "{row.id}", @columns, @query, on.query: @query = value)

  <data_table.Table table={@table} label="Doors" empty="No doors yet" class="door-schedule">
    view cell(row, field) {
      match field {
        "title" => <button class="link" on.click={on.select(:door(row.id))}>{row.title}</button>
        "width" => if trial.door(row.id) is some(it) {
          <span class="warning">{it.describe()}</span>
        } else if row.width is some(width) {
          {plan.inches_text(width)}
        } else {
          "–"
        }
        "status" => <DoorBadge status={row.status}/>
        else => "{@table.cell_text(row, field)}"
      }
    }
  </data_table.Table>
}

// A floor and all that's worked out from it.
import ../../share/capacity { CapacityRule }
import ../../share/plan { Plan }
import ../../share/report { Report }
import ./drawing/drawing { Drawing, Legend, Part }
import ./schedules { DoorSchedule, RoomSchedule }
import ./verdict { Verdict }

pub view Workspace(floor: Plan, rule: CapacityRule) {
  live report = Report(floor, rule)
  var selected: Part? = none

  <Verdict report={@report}/>
  <div class="desk">
    <div class="board">
      <Drawing report={@report} selected={@selected} on.select={@selected = value}/>
      <Legend/>
    </div>
  </div>
  <section>
    <hgroup>
      <h2>"Doors"</h2>
      <p>
        "At {rule.describe()}. The numbers carried are one best way out, and there may be others."
      </p>
    </hgroup>
    <DoorSchedule report={@report}/>
  </section>
  <section>
    <h2>"Rooms"</h2>
    <RoomSchedule report={@report}/>
  </section>
}

// A floor and all that's worked out from it.
import ../../share/capacity { CapacityRule }
import ../../share/plan { Id, Plan }
import ../../share/report { Report }
import ./drawing/drawing { Drawing, Legend, Part }
import ./findings { Findings }
import ./schedules { DoorSchedule, RoomSchedule }
import ./verdict { Verdict }

// `toolbar` is given the room that's selected.
pub view Workspace(floor: Plan, rule: CapacityRule, is_editable: Bool, on.change: Plan, toolbar: view(Id?)) {
  live report = Report(floor, rule)
  var selected: Part? = none
  live selected_room = if @selected is some(:room(id)) { floor.room(id) } else { none }

  <Verdict report={@report}/>
  <div class="desk">
    <div class="board">
      toolbar(@selected_room?.id)
      <Drawing report={@report} selected={@selected} on.select={@selected = value}/>
      <Legend/>
    </div>
    <aside>
      <Findings report={@report} is_editable={is_editable} on.select={@selected = value} on.change={on.change(value)}/>
    </aside>
  </div>
  <section>
    <hgroup>
      <h2>"Doors"</h2>
      <p>
        "At {rule.describe()}. The numbers carried are one best way out, and there may be others."
      </p>
    </hgroup>
    <DoorSchedule report={@report}/>
  </section>
  <section>
    <h2>"Rooms"</h2>
    <RoomSchedule report={@report}/>
  </section>
}

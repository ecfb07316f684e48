// A floor and all that's worked out from it.
import ../../share/advice { Suggestion }
import ../../share/capacity { CapacityRule }
import ../../share/critical { critical_doors }
import ../../share/plan { Id, Plan }
import ../../share/report { Report }
import ../../share/verdict { Recheck, Verdict, fault_from }
import ./drawing/drawing { Drawing, Legend, Part }
import ./findings { Findings }
import ./floor_edit { FloorEdit }
import ./part_panels { DoorPanel, RoomPanel }
import ./schedules { DoorSchedule, RoomSchedule }
import ./trial { Trial }
import ./verdict_views { VerdictBanner }

// `floor` has the measured widths. `toolbar` is given the room that's selected.
pub view Workspace(
  floor: Plan,
  rule: CapacityRule,
  recheck: Recheck?,
  is_editable: Bool,
  trial: Trial = Trial {},
  on.change: FloorEdit,
  on.try_widths: List<Suggestion>,
  toolbar: view(Id?),
) {
  live report = Report(trial.over(floor), rule)
  live critical = critical_doors(@report.floor, rule)
  live verdict = Verdict { fault: fault_from(@report.stuck, @critical), recheck }
  var selected: Part? = none
  live selected_room = if @selected is some(:room(id)) { floor.room(id) } else { none }
  live selected_passage = @report.passages.first_where(it => @selected == :door(it.door.id))

  // The panel may be off the screen, as it is from a table or on a phone.
  fn pick(part: Part) {
    @selected = part
    Window.scroll_into_view("selection")
  }

  <VerdictBanner report={@report} verdict={@verdict}/>
  <div class="desk">
    <div class="board">
      toolbar(@selected_room?.id)
      <Drawing
        report={@report}
        critical={@critical}
        selected={@selected}
        is_editable={is_editable}
        on.select={pick(value)}
        on.change={on.change(value)}
      />
      <Legend has_critical={rule.allowance is not none}/>
    </div>
    <aside tabindex="-1">
      if @selected_room is some(room) {
        <RoomPanel
          key={room.id}
          report={@report}
          room={room}
          critical={@critical}
          is_editable={is_editable}
          on.change={on.change(value)}
          on.close={@selected = none}
        />
      } else if @selected_passage is some(passage) {
        <DoorPanel
          key={passage.door.id}
          report={@report}
          passage={passage}
          critical={@critical}
          tried={trial.door(passage.door.id)}
          is_editable={is_editable}
          on.change={on.change(value)}
          on.close={@selected = none}
        />
      }
      <Findings
        report={@report}
        critical={@critical}
        verdict={@verdict}
        is_editable={is_editable}
        on.select={pick(value)}
        on.try_widths={on.try_widths(value)}
      />
    </aside>
  </div>
  <section>
    <hgroup>
      <h2>"Doors"</h2>
      <p>
        "At {rule.describe()}. The numbers carried are one best way out, and there may be others."
      </p>
    </hgroup>
    <DoorSchedule report={@report} critical={@critical} trial={trial} on.select={pick(value)}/>
  </section>
  <section>
    <h2>"Rooms"</h2>
    <RoomSchedule report={@report} on.select={pick(value)}/>
  </section>
}

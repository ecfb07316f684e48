// A floor and all that's worked out from it.
import ../../share/advice { Suggestion }
import ../../share/assessment { Assessment }
import ../../share/capacity { CapacityRule }
import ../../share/plan { Id, Plan }
import ../../share/verdict { Recheck }
import ./drawing/drawing { Drawing, Legend, Part }
import ./findings { Findings }
import ./floor_edit { FloorEdit }
import ./part_panels { DoorPanel, RoomPanel }
import ./schedules { DoorSchedule, RoomSchedule }
import ./trial { Trial }
import ./verdict_views { VerdictBanner }

// `floor` has the measured widths. `toolbar` is given the room that's selected.
pub view Workspace(
  floor: Plan,
  rule: CapacityRule,
  recheck: Recheck?,
  is_editable: Bool,
  trial: Trial = Trial {},
  on.change: FloorEdit,
  on.try_widths: List<Suggestion>,
  toolbar: view(Id?),
) {
  live assessment = Assessment(trial.over(floor), rule, recheck)
  var selected: Part? = none
  live selected_room = if @selected is some(:room(id)) { floor.room(id) } else { none }
  live selected_passage =
    @assessment.report.passages.first_where(it => @selected == :door(it.door.id))

  // The panel may be off the screen, as it is from a table or on a phone.
  fn pick(part: Part) {
    @selected = part
    Window.scroll_into_view("selection")
  }

  <VerdictBanner assessment={@assessment}/>
  <div class="desk">
    <div class="board">
      toolbar(@selected_room?.id)
      <Drawing
        assessment={@assessment}
        selected={@selected}
        is_editable={is_editable}
        on.select={pick(value)}
        on.change={on.change(value)}
      />
      <Legend has_critical={rule.critical_check() is not none}/>
    </div>
    <aside tabindex="-1">
      if @selected_room is some(room) {
        <RoomPanel
          key={room.id}
          assessment={@assessment}
          room={room}
          is_editable={is_editable}
          on.change={on.change(value)}
          on.close={@selected = none}
        />
      } else if @selected_passage is some(passage) {
        <DoorPanel
          key={passage.door.id}
          assessment={@assessment}
          passage={passage}
          tried={trial.door(passage.door.id)}
          is_editable={is_editable}
          on.change={on.change(value)}
          on.close={@selected = none}
        />
      }
      <Findings
        assessment={@assessment}
        is_editable={is_editable}
        on.select={pick(value)}
        on.try_widths={on.try_widths(value)}
      />
    </aside>
  </div>
  <section>
    <hgroup>
      <h2>"Doors"</h2>
      <p>
        "At {rule.describe()}. The numbers carried are one best way out, and there may be others."
      </p>
    </hgroup>
    <DoorSchedule assessment={@assessment} trial={trial} on.select={pick(value)}/>
  </section>
  <section>
    <h2>"Rooms"</h2>
    <RoomSchedule report={@assessment.report} on.select={pick(value)}/>
  </section>
}

// Says in words where a floor falls short, and what would mend it.
import icons { Icon }
import ../../share/advice { Advice, Relief, Suggestion, widenings }
import ../../share/assessment { Assessment }
import ../../share/critical { CriticalDoor }
import ../../share/plan { Id, Plan, inches_text }
import ../../share/report { Bottleneck, Report }
import ./drawing/drawing { Part }
import ./verdict_views { people }

pub view Findings(
  assessment: Assessment,
  is_editable: Bool,
  on.select: Part,
  on.try_widths: List<Suggestion>,
) {
  live report = assessment.report

  if @report.stuck > 0 {
    <h2>"Where it bottlenecks"</h2>
    for bottleneck in @report.bottlenecks key bottleneck.rooms.map(room => room.id) {
      <BottleneckCard bottleneck={bottleneck} on.select={on.select(value)}/>
    }
    <AdviceCard report={@report} is_editable={is_editable} on.try_widths={on.try_widths(value)}/>
  } else if @report.escaped > 0 {
    if assessment.critical.is_empty() {
      <h2>
        "No bottlenecks"
        if assessment.verdict.todays_fault() is not none { " under the submitted rule" }
      </h2>
      <p class="muted screen-only">
        "Pick a room to see how many more it could hold, or a door to see what happens if it's blocked."
      </p>
    } else {
      <h2>"Critical doors"</h2>
      <p class="muted screen-only">"Pick one to shade the rooms that would back up."</p>
      for door in assessment.critical {
        <CriticalCard floor={@report.floor} door={door} on.select={on.select(:door(door.id))}/>
      }
      <ReliefCard
        assessment={assessment}
        is_editable={is_editable}
        on.try_widths={on.try_widths(value)}
      />
    }
    <BlockedExits assessment={assessment} on.select={on.select(value)}/>
  } else if is_editable {
    <h2>"How it works"</h2>
    <ol class="muted">
      <li>
        "Add each room, with the most people it will hold. Hallways and lobbies are rooms too."
      </li>
      <li>"Add every door, between two rooms or to the outside."</li>
      <li>"Doors that hold people back turn red. Try other widths until none do."</li>
      <li>"Submit the worksheet to an inspector."</li>
    </ol>
  }
}

view BottleneckCard(bottleneck: Bottleneck, on.select: Part) {
  <div class="finding bottleneck">
    <h3>{room_names(bottleneck)}</h3>
    <p>
      "{people(bottleneck.occupants())} here, and the doors out serve {bottleneck.capacity.with_commas()}. "
      <strong>"{bottleneck.stuck().with_commas()} can't get out."</strong>
    </p>
    <div class="doors">
      for door in bottleneck.limiting_doors {
        <button class="small" on.click={on.select(:door(door.id))}>{door.title()}</button>
      }
    </div>
    if bottleneck.limiting_doors.is_empty() { <p>"No door leads from here to the outside."</p> }
  </div>
}

fn room_names(bottleneck: Bottleneck) -> Text {
  names = bottleneck.rooms.map(room => "{room.name}")
  if names.size <= 4 {
    names.join(", ")
  } else {
    "{names[..3].join(", ")} and {names.size - 3} more rooms"
  }
}

view CriticalCard(floor: Plan, door: CriticalDoor, on.select) {
  <div class="finding critical-door">
    <h3><button class="link" on.click={on.select()}>{title_of(floor, door)}</button></h3>
    <p>"If it were blocked, " <strong>"{people(door.stuck)} would be left inside."</strong></p>
    <p>"{listed_rooms(floor, door.rooms)} would back up."</p>
  </div>
}

fn title_of(floor: Plan, door: CriticalDoor) -> Text {
  floor.door(door.id)?.title() else panic("a critical door is in its plan")
}

// As in "Studio B, Hallway and Office".
fn listed_rooms(floor: Plan, rooms: [Id]) -> Text {
  var names = rooms.map(id => floor.place_name(id))
  last = names.pop() else panic("those who are left inside are in some room")
  if names.is_empty() { last } else { "{names.join(", ")} and {last}" }
}

view AdviceCard(report: Report, is_editable: Bool, on.try_widths: List<Suggestion>) {
  live advice = Advice(report.floor, report.rule)

  <Fixes
    suggestions={@advice.suggestions}
    is_editable={is_editable}
    on.try_widths={on.try_widths(value)}
  >
    if @advice.still_stuck > 0 {
      <li>"Add a way out for {people(@advice.still_stuck)}, whom no wider door would help."</li>
    }
  </Fixes>
}

view ReliefCard(assessment: Assessment, is_editable: Bool, on.try_widths: List<Suggestion>) {
  live floor = assessment.report.floor
  live relief = Relief(@floor, assessment.report.rule, assessment.critical)

  <Fixes
    suggestions={@relief.suggestions}
    is_editable={is_editable}
    on.try_widths={on.try_widths(value)}
  >
    for door in @relief.beyond_widths {
      need = if door.rooms.size == 1 { "needs" } else { "need" }
      <li>
        "{listed_rooms(@floor, door.rooms)} {need} another way out, since no widths would make up for {title_of(@floor, door)}."
      </li>
    }
  </Fixes>
}

// `children` are the items that no width would mend.
view Fixes(
  suggestions: List<Suggestion>,
  is_editable: Bool,
  on.try_widths: List<Suggestion>,
  children: view(),
) {
  live to_try = widenings(suggestions)

  <div class="finding advice">
    <h3><Icon name={icons.lightbulb}/>"One way to fix it"</h3>
    <ul>
      for suggestion in suggestions key suggestion.door.id {
        <li>{describe(suggestion)}</li>
      }
      children()
    </ul>
    if is_editable and not @to_try.is_empty() {
      <button on.click={on.try_widths(@to_try)}>
        if @to_try.size == 1 { "Try that width" } else { "Try those widths" }
      </button>
    }
  </div>
}

fn describe(suggestion: Suggestion) -> Text {
  (door, needed) = (suggestion.door.title(), inches_text(suggestion.width))
  width = suggestion.door.width else return "Measure {door}. It has to be at least {needed}."
  "Widen {door} from {inches_text(width)} to {needed}."
}

// A floor can pass and still depend on one exit, which an inspector will want to know.
// It's only shown if everyone gets out.
view BlockedExits(assessment: Assessment, on.select: Part) {
  live report = assessment.report
  live check = @report.rule.critical_check()
  live exits = @report.floor.doors
    .filter(door => door.to is none and @report.rule.capacity(door.width) > 0)
    .map(door => (copy door, @report.stuck_if_blocked(door)))

  <div class="finding blocked-exits">
    <h3>"If one exit were blocked"</h3>
    for (door, stuck) in @exits key door.id {
      <p class="exit">
        <button class="link" on.click={on.select(:door(door.id))}>{door.title()}</button>
        if stuck == 0 {
          <span class="success">"All still get out"</span>
        } else {
          <span class="warning">"{stuck.with_commas()} left inside"</span>
        }
        // Past the allowance, only the share can keep a door from being critical.
        if @check is some(check) and stuck > check.allowance and not assessment.is_critical(door) {
          <small class="success">"All get out at {check.share} percent"</small>
        }
      </p>
    }
    <small class="muted">
      if @check is some(check) {
        "A floor fails if blocking any one door would leave more than {people(check.allowance)} inside, and would leave somebody inside even at {check.share} percent of each room's occupants."
      } else if assessment.verdict.recheck?.todays_rule.critical_check() is not none {
        "The submitted rule doesn't check for blocked doors, but today's does, and the verdict depends on both."
      } else {
        "This is for your information, and doesn't change the verdict."
      }
    </small>
  </div>
}

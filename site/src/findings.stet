// Says in words where a floor falls short, and what would mend it.
import icons { Icon }
import ../../share/advice { Advice, Suggestion }
import ../../share/plan { inches_text }
import ../../share/report { Bottleneck, Report }
import ./drawing/drawing { Part }
import ./verdict { people }

// `is_outdated` means that the floor passes under the report's rule, and fails under today's.
pub view Findings(
  report: Report,
  is_outdated: Bool,
  is_editable: Bool,
  on.select: Part,
  on.try_widths: List<Suggestion>,
) {
  if report.stuck > 0 {
    <h2>"Where it bottlenecks"</h2>
    for bottleneck in report.bottlenecks key bottleneck.rooms.map(room => room.id) {
      <BottleneckCard bottleneck={bottleneck} on.select={on.select(value)}/>
    }
    <AdviceCard report={report} is_editable={is_editable} on.try_widths={on.try_widths(value)}/>
  } else if report.escaped > 0 {
    <h2>
      if is_outdated { "No bottlenecks under the submitted rule" } else { "No bottlenecks" }
    </h2>
    <p class="muted screen-only">
      "Pick a room to see how many more it could hold, or a door to see what happens if it's blocked."
    </p>
    <BlockedExits report={report} on.select={on.select(value)}/>
  } else if is_editable {
    <h2>"How it works"</h2>
    <ol class="muted">
      <li>
        "Add each room, with the most people it will hold. Hallways and lobbies are rooms too."
      </li>
      <li>"Add every door, between two rooms or to the outside."</li>
      <li>"Doors that hold people back turn red. Try other widths until none do."</li>
      <li>"Submit the worksheet to an inspector."</li>
    </ol>
  }
}

view BottleneckCard(bottleneck: Bottleneck, on.select: Part) {
  <div class="finding bottleneck">
    <h3>{room_names(bottleneck)}</h3>
    <p>
      "{people(bottleneck.occupants())} here, and the doors out serve {bottleneck.capacity.with_commas()}. "
      <strong>"{bottleneck.stuck().with_commas()} can't get out."</strong>
    </p>
    <div class="doors">
      for door in bottleneck.limiting_doors {
        <button class="small" on.click={on.select(:door(door.id))}>{door.title()}</button>
      }
    </div>
    if bottleneck.limiting_doors.is_empty() { <p>"No door leads from here to the outside."</p> }
  </div>
}

fn room_names(bottleneck: Bottleneck) -> Text {
  names = bottleneck.rooms.map(room => "{room.name}")
  if names.size <= 4 {
    names.join(", ")
  } else {
    "{names[..3].join(", ")} and {names.size - 3} more rooms"
  }
}

view AdviceCard(report: Report, is_editable: Bool, on.try_widths: List<Suggestion>) {
  live advice = Advice(report.floor, report.rule)
  live widenings = @advice.widenings()

  <div class="finding advice">
    <h3><Icon name={icons.lightbulb}/>"One way to fix it"</h3>
    <ul>
      for suggestion in @advice.suggestions key suggestion.door.id {
        <li>{describe(suggestion)}</li>
      }
      if @advice.still_stuck > 0 {
        <li>"Add a way out for {people(@advice.still_stuck)}, whom no wider door would help."</li>
      }
    </ul>
    if is_editable and not @widenings.is_empty() {
      <button on.click={on.try_widths(@widenings)}>
        if @widenings.size == 1 { "Try that width" } else { "Try those widths" }
      </button>
    }
  </div>
}

fn describe(suggestion: Suggestion) -> Text {
  (door, needed) = (suggestion.door.title(), inches_text(suggestion.width))
  width = suggestion.door.width else return "Measure {door}. It has to be at least {needed}."
  "Widen {door} from {inches_text(width)} to {needed}."
}

// A floor can pass and still depend on one exit, which an inspector will want to know.
view BlockedExits(report: Report, on.select: Part) {
  live exits = report.floor.doors
    .filter(door => door.to is none and report.rule.capacity(door.width) > 0)
    .map(door => (copy door, report.stuck_if_blocked(door)))

  <div class="finding blocked-exits">
    <h3>"If one exit were blocked"</h3>
    for (door, stuck) in @exits key door.id {
      <p class="exit">
        <button class="link" on.click={on.select(:door(door.id))}>{door.title()}</button>
        if stuck == 0 {
          <span class="success">"All still get out"</span>
        } else {
          <span class="warning">"{stuck.with_commas()} left inside"</span>
        }
      </p>
    }
    <small class="muted">"This is for your information, and doesn't change the verdict."</small>
  </div>
}

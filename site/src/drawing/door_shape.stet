// A door in the drawing: a tag with its numbers, and an arrow for the way that people go.
import ../../../share/assessment { Assessment }
import ../../../share/evacuation { Passage }
import ../door_status
import ../door_status { DoorStatus }
import ./door_spots { DoorSpot }
import ./geometry { Point, square }
import ./tags

pub view DoorShape(
  assessment: Assessment,
  passage: Passage,
  spot: DoorSpot,
  is_selected: Bool,
  on.select,
) {
  live status = door_status.of(assessment, passage)
  live load = match @status {
    :unmeasured | :limiting_unmeasured => "no width"
    :narrow | :limiting_narrow => "narrow"
    else => "{passage.people.abs()}/{assessment.report.rule.capacity(passage.door.width)}"
  }

  live tag_width = tags.width_for(@load)

  <g
    class="door {@status.tone}"
    role="button"
    tabindex="0"
    aria-label="{passage.door.title()}, {@status.label}"
    aria-pressed={is_selected}
    on.click={on.select()}
    on.keydown.enter.prevent={on.select()}
    on.keydown.space.prevent={on.select()}
  >
    <g class="tag" transform="translate({drawn(spot.at)})">
      if passage.people != 0 {
        <Arrow
          heading={spot.heading}
          is_reversed={passage.people < 0}
          tag_width={@tag_width}
          is_long={passage.door.to is none}
        />
      }
      // A second, square outline tells it from a limiting door, even without color.
      if @status is :critical {
        <rect
          class="outline"
          x={-@tag_width / 2.0 - tags.outline_gap}
          y={-tags.height / 2.0 - tags.outline_gap}
          width={@tag_width + 2.0 * tags.outline_gap}
          height={tags.height + 2.0 * tags.outline_gap}
        />
      }
      <rect
        x={-@tag_width / 2.0}
        y={-tags.height / 2.0}
        width={@tag_width}
        height={tags.height}
        rx="6"
      />
      <text class="number-line" y="-7">{passage.door.label()}</text>
      <text class="load" y="7">{@load}</text>
    </g>
  </g>
}

// It's apart from its door's tag, so that every tag can be drawn over every line.
pub view DoorLine(status: DoorStatus, spot: DoorSpot, on.select) {
  (start, end) = spot.link else return

  <path
    class="link-line {status.tone}"
    d="M {drawn(start)} L {drawn(spot.at)} L {drawn(end)}"
    role="presentation"
    on.click={on.select()}
  />
}

fn drawn(point: Point) -> Text { "{point.x * square} {point.y * square}" }

// It's drawn pointing right from the tag's edge, and then turned.
view Arrow(heading: Point, is_reversed: Bool, tag_width: F64, is_long: Bool) {
  live degrees = heading.y.atan2(heading.x).to_degrees() + if is_reversed { 180.0 } else { 0.0 }
  live edge = (heading.x.abs() * tag_width + heading.y.abs() * tags.height) / 2.0
  live neck = @edge + if is_long { 22.0 } else { 5.0 }

  <path
    class="arrow"
    transform="rotate({@degrees.round()})"
    d="M {-@edge - 8.0} -4 H {@neck} V -10 L {@neck + 12.0} 0 L {@neck} 10 V 4 H {-@edge - 8.0} Z"
  />
}

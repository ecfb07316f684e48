// A room in the drawing.
import ../../../share/area { Area }
import ../../../share/plan { Room }
import ../verdict_views { people }
import ./geometry
import ./geometry { Bounds, square }

const line_height = 18.0

pub view RoomShape(
  room: Room,
  is_crowded: Bool,
  is_shaded: Bool,
  is_selected: Bool,
  on.select,
  ...g,
) {
  live area = room.area
  live middle = geometry.middle(@area)
  live lines = name_lines(room)
  live first_line = @middle.y * square - F64(@lines.size) * line_height / 2.0

  <g
    class="room"
    class.crowded={is_crowded}
    class.shaded={is_shaded}
    role="button"
    tabindex="0"
    aria-label="{room.name}, {people(room.occupants)}"
    aria-pressed={is_selected}
    on.click={on.select()}
    on.keydown.enter.prevent={on.select()}
    on.keydown.space.prevent={on.select()}
    ...
  >
    <AreaBox class="walls" area={@area}/>
    <AreaBox class="highlight" area={@area} inset={5.0}/>
    for i, line in @lines key i {
      <text class="name" x={@middle.x * square} y={@first_line + F64(i) * line_height}>{line}</text>
    }
    <text class="count" x={@middle.x * square} y={@first_line + F64(@lines.size) * line_height}>
      {people(room.occupants)}
    </text>
  </g>
}

pub view AreaBox(area: Area, inset: F64 = 0.0, ...rect) {
  <rect
    x={F64(area.left) * square + inset}
    y={F64(area.top) * square + inset}
    width={F64(area.width) * square - 2.0 * inset}
    height={F64(area.height) * square - 2.0 * inset}
    ...
  />
}

// About three letters fit in a square, and the doors in the side walls take up four squares.
fn name_lines(room: Room) -> List<Text> { wrapped(room.name, max(9, 3 * (room.area.width - 4))) }

// The space that a room's name and occupants take, in squares.
pub fn label_bounds(room: Room) -> Bounds {
  lines = name_lines(room) + [people(room.occupants)]
  width = lines.map(line => line.chars.list().sum(letter_width)).max() else 0
  Bounds.around(
    geometry.middle(room.area),
    F64(width) / square,
    F64(lines.size) * line_height / square,
  )
}

// Fonts differ, so this is a guess.
table letter_width(letter: Char) -> Int {
  ' ' or 'i' or 'l'        => 5
  'm' or 'w' or 'M' or 'W' => 15
  'A'..='Z'                => 11
  '!'..='~'                => 9
  '\u{80}'..='\u{1fff}'    => 11
  else                     => 16
}

// Breaks a name into at most two lines, since an SVG's text doesn't wrap.
fn wrapped(name: Str, line_length: Int) -> List<Text> {
  var lines = List<Text>()
  for word in name.split(' ') {
    if word.is_empty() { continue }
    last = lines.size - 1
    if lines.size == 2
        or (last >= 0 and lines[last].char_count() + word.char_count() < line_length) {
      lines[last].add(" {word}")
    } else {
      lines.push(word)
    }
  }

  lines.map(line => if line.char_count() <= line_length {
    copy line
  } else {
    "{line.first_chars(line_length - 1)}…"
  })
}

expect wrapped("Studio B", 9) == ["Studio B"]
expect wrapped("Changing  room", 9) == ["Changing", "room"]
expect wrapped("Costume and prop store", 9) == ["Costume", "and prop…"]

expect wrapped("Гардеробная", 9) == ["Гардероб…"]
  and wrapped("第一舞蹈排练教室东侧", 9) == ["第一舞蹈排练教室…"]

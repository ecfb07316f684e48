// A floor's rooms and doors. The server refuses any plan that breaks a `where` here, and the page
// edits plans with the same functions.
import calls
import unicode
import ./area { Area, Wall }

pub const max_rooms = 60
pub const max_doors = 120
pub const max_occupants = 9_999  // in one room
pub const max_width: Inches = 480

pub type Id = Int where 1 <= it <= 999

// A removed room's or door's id is used again. So each also gets a random stamp as it's added, by
// which it's told from another that has had its id. A count wouldn't do, since Undo takes it back.
// It's 0 in the example, and in a floor that was saved without stamps.
pub type Stamp = u32

// A form shows the message that follows each `where`.
pub type RoomName = Text
  where not it.is_blank() and it.char_count() <= 40, "Enter a name of up to 40 characters."

pub type DoorName = Text where it.char_count() <= 40, "Keep the name to 40 characters."
pub type Occupants = Int where 0 <= it <= max_occupants, "Enter a number of people from 0 to 9,999."

pub type Inches = Decimal(2)
pub type Width = Inches where 1 <= it <= max_width, "Enter a width from 1 to 480 inches."

pub data Room { key id: Id, name: RoomName, occupants: Occupants, area: Area, stamp: Stamp = 0 }

// People can go through a door in either direction. Its id is the number that it's shown with.
pub data Door {
  key id: Id,
  name: DoorName = "",
  from: Id,
  to: Id?,             // None is the outside.
  width: Width?,       // None until it's measured.
  wall: Wall? = none,  // Where an exit is drawn, if the applicant has chosen.
  stamp: Stamp = 0,
}

pub data Plan { rooms: List<Room> = [], doors: List<Door> = [] }
  where rooms.size <= max_rooms and doors.size <= max_doors, "There are too many rooms or doors.",
    has_distinct_rooms(rooms), "A room is listed twice.",
    has_distinct_doors(doors), "A door is listed twice.",
    doors.all(door => joins_two_places(door, rooms)),
    "A door has to join two places on this floor.",
    are_apart(rooms), "Rooms can't overlap."

pub fn has_distinct_rooms(rooms: [Room]) -> Bool {
  every i in 0..rooms.size {
    every j in 0..i { rooms[i].id != rooms[j].id }
  }
}

fn has_distinct_doors(doors: [Door]) -> Bool {
  every i in 0..doors.size {
    every j in 0..i { doors[i].id != doors[j].id }
  }
}

pub fn has_room(rooms: [Room], id: Int?) -> Bool { rooms.any(room => id == room.id) }

fn joins_two_places(door: Door, rooms: [Room]) -> Bool {
  door.to != door.from
    and has_room(rooms, door.from)
    and (door.to is none or has_room(rooms, door.to))
}

// One room can't be hidden under another in the drawing.
fn are_apart(rooms: [Room]) -> Bool {
  every i in 0..rooms.size {
    every j in 0..i { not rooms[i].area.overlaps(rooms[j].area) }
  }
}

// As in "35.5", with no zeros at the end.
pub fn inches_number(width: Inches) -> Text {
  digits = width.text()
  Text(digits.strip_suffix(".00") else digits.strip_suffix("0") else digits)
}

pub fn inches_text(width: Inches) -> Text { "{inches_number(width)} in" }

pub fn Door.label(self) -> Text {
  if @to is none { "Exit {@id}" } else { "Door {@id}" }
}

pub fn Door.title(self) -> Text {
  if @name.is_blank() { @label() } else { "{@label()} ({@name})" }
}

// Whether these are one room, or one door, in two versions of a floor.
pub fn Room.is_same(self, other: Room) -> Bool { @id == other.id and @stamp == other.stamp }
pub fn Door.is_same(self, other: Door) -> Bool { @id == other.id and @stamp == other.stamp }

pub fn Door.touches(self, room_id: Id) -> Bool { @from == room_id or @to == room_id }

pub fn Plan.room(self, id: Id) -> Room? { @rooms.first_where(room => room.id == id) }
pub fn Plan.door(self, id: Id) -> Door? { @doors.first_where(door => door.id == id) }
pub fn Plan.areas(self) -> List<Area> { @rooms.map(room => room.area) }
pub fn Plan.occupants(self) -> Int { @rooms.sum(room => room.occupants) }

const outside = "Outside"

// The name of what's on one side of a door.
pub fn Plan.place_name(self, side: Id?) -> Text {
  id = side else return outside
  @room(id)?.name else panic("a door's rooms are in its plan")
}

pub fn Plan.new_room_id(self) -> Id { first_unused(@rooms.map(room => room.id)) }
pub fn Plan.new_door_id(self) -> Id { first_unused(@doors.map(door => door.id)) }

fn first_unused(ids: [Id]) -> Id {
  var id: Id = 1
  while ids.has(id) { id += 1 }
  id
}

// ## Editing
// Each of these returns a new plan, or fails with a reason for the applicant.

// Adds the room, or replaces the one that has its id.
pub fn Plan.with_room(self, room: Room) -> Plan {
  others = @rooms.filter(other => other.id != room.id)
  if others.size >= max_rooms {
    fail calls.invalid("A worksheet holds up to {max_rooms} rooms.")
  }

  if others.first_where(other => other.area.overlaps(room.area)) is some(covered) {
    fail calls.invalid("{room.name} would overlap {covered.name}.")
  }

  var rooms = copy @rooms
  if rooms.find_where(old_room => old_room.id == room.id) is some(at) {
    rooms[at] = room
  } else {
    rooms.push(room)
  }

  edited = Plan { rooms, doors: @doors }
  edited.check_names(excused: @misnamed_rooms())
  edited
}

// Adds the door, or replaces the one that has its id.
pub fn Plan.with_door(self, door: Door) -> Plan {
  if door.to == door.from {
    fail calls.invalid("A door has to join two different places.", field: "to")
  }

  if not joins_two_places(door, @rooms) { fail calls.invalid("That room has been removed.") }

  var doors = @doors.filter(other => other.id != door.id)
  if doors.size >= max_doors {
    fail calls.invalid("A worksheet holds up to {max_doors} doors.")
  }

  doors.push(door)
  Plan { rooms: @rooms, doors: doors.sorted_by(it => it.id) }
}

// The room's doors go with it.
pub fn Plan.without_room(self, id: Id) -> Plan {
  Plan {
    rooms: @rooms.filter(room => room.id != id),
    doors: @doors.filter(door => not door.touches(id)),
  }
}

pub fn Plan.without_door(self, id: Id) -> Plan {
  Plan { rooms: @rooms, doors: @doors.filter(door => door.id != id) }
}

// ## Rooms' names

// A room that's entered twice would have its people counted twice, and a door to one that's called
// Outside would read like an exit. This isn't a `where`, since a saved plan may have such names. A
// room that's `excused` may keep the name that it has there.
pub fn Plan.check_names(self, excused: [Room]) {
  room = @misnamed_rooms(except: excused).last() else return
  reason = if name_key(room.name) == name_key(outside) {
    "A room can't be called {outside}, since its doors would read like exits."
  } else {
    "There's already a room called {room.name}."
  }

  fail calls.invalid(reason, field: "name")
}

// The rooms that share a name with another, or with the outside.
pub fn Plan.misnamed_rooms(self, except: [Room] = []) -> List<Room> {
  keys = @rooms.map(room => name_key(room.name))
  taken = keys + [name_key(outside)]
  var found = List<Room>()
  for i, room in @rooms {
    is_excepted = except.any(it => it.is_same(room) and it.name == room.name)
    if not is_excepted and taken.count(it => it == keys[i]) > 1 { found.push(room) }
  }

  found
}

// ## Comparing what people type
// Rooms' names are compared by this key. So are addresses, in src/same_address.stet, and a saved
// index has their keys. A change here therefore changes which worksheets are at one address, and
// needs `stet accept`.

// Any run of spaces counts as one. `unicode.words` knows every kind but the zero-width space.
pub fn name_key(name: Str) -> Text {
  unicode.words(unicode.name_key(name.replace("\u{200b}", " "))).join(" ")
}

import random
import ./samples { plan_of }

expect inches_text(30) == "30 in"
  and inches_text(35.5) == "35.5 in"
  and inches_text(35.75) == "35.75 in"

test "removing a room removes its doors, and no others" {
  left = plan_of([5, 6, 7], [(1, 2, 36), (2, 3, 36), (3, 0, 36)]).without_room(2)
  expect left.rooms.map(room => Int(room.id)) == [1, 3] and left.occupants() == 12
  expect left.doors.map(door => Int(door.id)) == [3]
  expect left.new_room_id() == 2 and left.new_door_id() == 1
}

test "a room is replaced in its place, and not added again" {
  two = plan_of([5, 6], [])
  edited = two.with_room(Room { ..two.rooms[0], occupants: 9 })
  expect edited.rooms.map(room => Int(room.occupants)) == [9, 6]
}

test "a room can't take another's name or its place" {
  two = plan_of([5, 6], [])
  expect two.with_room(Room { ..two.rooms[0], name: " ROOM 2" }) fails e and e.field == "name"
  expect two.with_room(Room { ..two.rooms[0], area: two.rooms[0].area.moved(1, 0) }) fails e
    and e.message == "Room 1 would overlap Room 2."
}

test "a door joins two different places that exist" {
  (from, to): (Id, Id?) = each((1, 1), (1, 3), (3, none))
  expect plan_of([5, 6], []).with_door(Door { id: 1, from, to, width: none }) fails _
}

test "a full plan can still be edited, but not added to" {
  full = plan_of(List.filled(60, 1), List.filled(120, (1, 0, 36)))
  expect full.with_room(full.rooms[0]) == full and full.with_door(full.doors[0]) == full
  extra = Room { id: 61, name: "Attic", occupants: 0, area: full.rooms[0].area.moved(0, -6) }
  expect full.with_room(extra) fails e and e.message == "A worksheet holds up to 60 rooms."
  expect full.with_door(Door { ..full.doors[0], id: 121 }) fails e
    and e.message == "A worksheet holds up to 120 doors."
}

// Each of Unicode's spaces, including those that have no width.
const spaces =
  " \t\n\u{b}\u{c}\r\u{85}\u{a0}\u{1680}\u{2000}\u{2001}\u{2002}\u{2003}\u{2004}\u{2005}"
    + "\u{2006}\u{2007}\u{2008}\u{2009}\u{200a}\u{200b}\u{2028}\u{2029}\u{202f}\u{205f}\u{3000}\u{feff}"

// Writes the words in any case, with any runs of spaces between and around them.
fn spelled(words: [Str], edit rng: random.Rng) -> RoomName {
  kinds = spaces.chars.list()
  var name = ""
  for at in 0..=words.size {
    least = if 0 < at < words.size { 1 } else { 0 }
    for _ in 0..(least + rng.below(3)) { name.push_char(kinds[rng.below(kinds.size)]) }
    if words.get(at) is some(word) {
      name.add(if rng.below(2) == 0 { unicode.upper(word) } else { unicode.lower(word) })
    }
  }

  name
}

const names = ["Outside", "Outside store", "Out side", "Studio B", "StudioB", "Café B 2", "Café B"]

test "a new name is refused just when its words are another room's, or are Outside" (seed: u32) {
  var rng = random.new(seed)
  for taken in names[1..] {
    for typed in names {
      var floor = plan_of([5, 6, 7], [])
      floor.rooms[1].name = spelled(taken.words().list(), edit rng)
      room = Room { ..floor.rooms[0], name: spelled(typed.words().list(), edit rng) }
      for before in [copy floor, floor.without_room(room.id)] {
        expect (before.with_room(room) fails _) == (typed == taken or typed == "Outside")
      }
    }
  }
}

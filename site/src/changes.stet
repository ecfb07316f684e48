// Says what differs between two submissions, so that an inspector needn't check everything again.
// Where the rooms are drawn is left out, since it plays no part in the count.
import ../../share/plan { Door, Plan, inches_text }
import ../../src/worksheet { Application }
import ./verdict { people }

pub fn describe(before: Application, after: Application) -> List<Text> {
  var lines = List<Text>()
  if before.premises != after.premises {
    lines.push("It was for {before.premises.name}, {before.premises.address}.")
  }

  lines + room_changes(before.floor, after.floor) + door_changes(before.floor, after.floor)
}

fn room_changes(before: Plan, after: Plan) -> List<Text> {
  var lines = List<Text>()
  for room in before.rooms {
    if after.room(room.id) is none {
      lines.push("Removed {room.name}, which had {people(room.occupants)}.")
    }
  }

  for room in after.rooms {
    was = before.room(room.id) else {
      lines.push("Added {room.name}, with {people(room.occupants)}.")
      continue
    }

    if was.name != room.name { lines.push("{was.name} is now called {room.name}.") }
    if was.occupants != room.occupants {
      lines.push("{room.name} went from {was.occupants.with_commas()} to {people(room.occupants)}.")
    }
  }

  lines
}

fn door_changes(before: Plan, after: Plan) -> List<Text> {
  var lines = List<Text>()
  for door in before.doors {
    if after.door(door.id) is none { lines.push("Removed {door.title()}, {sides(before, door)}.") }
  }

  for door in after.doors {
    was = before.door(door.id) else {
      lines.push("Added {door.title()}, {sides(after, door)}, {width_of(door)}.")
      continue
    }

    if was.name != door.name { lines.push("{was.title()} is now called {door.title()}.") }
    if (was.from, was.to) != (door.from, door.to) {
      lines.push("{door.title()} is now {sides(after, door)}.")
    }

    if was.width != door.width {
      lines.push("{door.title()} went from {width_of(was)} to {width_of(door)}.")
    }
  }

  lines
}

fn sides(floor: Plan, door: Door) -> Text {
  "between {floor.place_name(door.from)} and {floor.place_name(door.to)}"
}

fn width_of(door: Door) -> Text {
  door.width.map(width => inches_text(width)) else "unmeasured"
}

// Says what differs between two submissions, so that an inspector needn't check everything again.
// Where the rooms are drawn is left out, since it plays no part in the count.
import ../../share/plan { Door, Id, Plan, Stamp, inches_text }
import ../../src/worksheet { Application }
import ./verdict_views { people }

pub fn describe(before: Application, after: Application) -> List<Text> {
  var lines = List<Text>()
  if before.premises != after.premises {
    lines.push("It was for {before.premises.name}, {before.premises.address}.")
  }

  lines + room_changes(before.floor, after.floor) + door_changes(before.floor, after.floor)
}

fn room_changes(before: Plan, after: Plan) -> List<Text> {
  var lines = List<Text>()
  for room in before.rooms {
    if not after.rooms.any(it => it.is_same(room)) {
      lines.push("Removed {room.name}, which had {people(room.occupants)}.")
    }
  }

  for room in after.rooms {
    was = before.rooms.first_where(it => it.is_same(room)) else {
      lines.push("Added {room.name}, with {people(room.occupants)}.")
      continue
    }

    if was.name != room.name { lines.push("{was.name} is now called {room.name}.") }
    if was.occupants != room.occupants {
      lines.push("{room.name} went from {was.occupants.with_commas()} to {people(room.occupants)}.")
    }
  }

  lines
}

fn door_changes(before: Plan, after: Plan) -> List<Text> {
  var lines = List<Text>()
  for door in before.doors {
    if not after.doors.any(it => it.is_same(door)) {
      lines.push("Removed {door.title()}, {sides(before, door)}.")
    }
  }

  for door in after.doors {
    was = before.doors.first_where(it => it.is_same(door)) else {
      lines.push("Added {door.title()}, {sides(after, door)}, {width_of(door)}.")
      continue
    }

    if was.name != door.name { lines.push("{was.title()} is now called {door.title()}.") }
    if places(before, was) != places(after, door) {
      lines.push("{door.title()} is now {sides(after, door)}.")
    }

    if was.width != door.width {
      lines.push("{door.title()} went from {width_of(was)} to {width_of(door)}.")
    }
  }

  lines
}

// Which two places a door joins, whatever they're called.
fn places(floor: Plan, door: Door) -> List<(Id, Stamp)?> {
  [some(door.from), door.to].map(side => floor.room(try side).map(room => (room.id, room.stamp)))
}

fn sides(floor: Plan, door: Door) -> Text {
  "between {floor.place_name(door.from)} and {floor.place_name(door.to)}"
}

fn width_of(door: Door) -> Text {
  door.width.map(width => inches_text(width)) else "unmeasured"
}

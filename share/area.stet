// Where a room is drawn, on a sheet of squared paper. It isn't to scale, and plays no part in the
// count.

pub const min_length = 4
pub const max_length = 40
pub const max_position = 300

pub type Position = Int where -max_position <= it <= max_position
pub type Length = Int where min_length <= it <= max_length

pub data Area { left: Position, top: Position, width: Length, height: Length }

pub type Wall = top | right | bottom | left

pub fn Area.new(left: Position, top: Position, width: Length, height: Length) -> Area {
  Area { left, top, width, height }
}

pub fn Area.right(self) -> Int { @left + @width }
pub fn Area.bottom(self) -> Int { @top + @height }

// Areas that only share a wall don't overlap.
pub fn Area.overlaps(self, other: Area) -> Bool {
  @left < other.right()
    and other.left < @right()
    and @top < other.bottom()
    and other.top < @bottom()
}

// It stops at the edge of the sheet.
pub fn Area.moved(self, across: Int, down: Int) -> Area {
  Area {
    ..self,
    left: (@left + across).clamp(-max_position, max_position),
    top: (@top + down).clamp(-max_position, max_position),
  }
}

// It stops at the smallest and the largest size.
pub fn Area.stretched(self, across: Int, down: Int) -> Area {
  Area {
    ..self,
    width: (@width + across).clamp(min_length, max_length),
    height: (@height + down).clamp(min_length, max_length),
  }
}

test "areas overlap only if they share a square" {
  hall = Area { left: 0, top: 0, width: 6, height: 4 }
  for (across, down) in [(5, 0), (-5, 3), (0, -3)] {
    expect hall.overlaps(hall.moved(across, down))
  }

  for (across, down) in [(6, 0), (-6, 0), (0, 4), (0, -4)] {
    expect not hall.overlaps(hall.moved(across, down))
  }
}

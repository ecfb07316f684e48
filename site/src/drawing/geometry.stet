// Points, boxes and walls, measured in the squares of a plan.
import ../../../share/area { Area, Wall }

// The side of a square, in the SVG's own units.
pub const square = 24.0

pub data Point { x: F64, y: F64 }

pub fn Point.plus(self, direction: Point, distance: F64) -> Point {
  Point { x: @x + direction.x * distance, y: @y + direction.y * distance }
}

pub fn Point.halfway_to(self, other: Point) -> Point {
  Point { x: (@x + other.x) / 2.0, y: (@y + other.y) / 2.0 }
}

// The direction to another point, with a length of 1.
pub fn Point.toward(self, other: Point) -> Point {
  (across, down) = (other.x - @x, other.y - @y)
  length = (across * across + down * down).sqrt()
  Point { x: across / length, y: down / length }
}

pub fn Point.turned(self) -> Point { Point { x: -@y, y: @x } }

pub fn middle(area: Area) -> Point {
  Point { x: F64(area.left + area.right()) / 2.0, y: F64(area.top + area.bottom()) / 2.0 }
}

// Where a line from the middle of an area meets its walls.
pub fn edge_toward(area: Area, direction: Point) -> Point {
  reach = max(direction.x.abs() / F64(area.width), direction.y.abs() / F64(area.height))
  middle(area).plus(direction, 0.5 / reach)
}

pub table outward(wall: Wall) -> Point {
  :top    => Point { x: 0.0, y: -1.0 }
  :right  => Point { x: 1.0, y: 0.0 }
  :bottom => Point { x: 0.0, y: 1.0 }
  :left   => Point { x: -1.0, y: 0.0 }
}

pub data Bounds { left: F64, top: F64, width: F64, height: F64 }

pub fn Bounds.around(center: Point, width: F64, height: F64) -> Bounds {
  Bounds { left: center.x - width / 2.0, top: center.y - height / 2.0, width, height }
}

pub fn Bounds.moved(self, across: F64, down: F64) -> Bounds {
  Bounds { ..self, left: @left + across, top: @top + down }
}

// It's inline since each edit of a tangled floor asks it a great many times.
pub inline fn Bounds.overlaps(self, other: Bounds) -> Bool {
  @left < other.left + other.width
    and other.left < @left + @width
    and @top < other.top + other.height
    and other.top < @top + @height
}

// Whether a straight line between these points goes through the box.
pub fn Bounds.is_crossed(self, from: Point, to: Point) -> Bool {
  (right, bottom) = (@left + @width, @top + @height)
  if (from.x <= @left and to.x <= @left) or (from.x >= right and to.x >= right) { return false }
  if (from.y <= @top and to.y <= @top) or (from.y >= bottom and to.y >= bottom) { return false }

  // It does if it passes closer to the box's middle than the corners reach on that side.
  (across, down) = (to.x - from.x, to.y - from.y)
  offset = (@left + right - 2.0 * from.x) * down - (@top + bottom - 2.0 * from.y) * across
  offset.abs() < @width * down.abs() + @height * across.abs()
}

pub fn Bounds.view_box(self) -> Text {
  [@left, @top, @width, @height].map(it => "{it * square}").join(" ")
}

// The nearest point that's at least `inset` from every edge.
pub fn Bounds.nearest_inside(self, point: Point, inset: F64) -> Point {
  Point {
    x: point.x.clamp(@left + inset, @left + @width - inset),
    y: point.y.clamp(@top + inset, @top + @height - inset),
  }
}

// The smallest box that holds every area.
pub fn bounds_of(areas: [Area]) -> Bounds {
  left = areas.map(area => Int(area.left)).min() else 0
  top = areas.map(area => Int(area.top)).min() else 0
  right = areas.map(area => area.right()).max() else 0
  bottom = areas.map(area => area.bottom()).max() else 0
  Bounds { left: F64(left), top: F64(top), width: F64(right - left), height: F64(bottom - top) }
}

const margin = 3.5
const min_frame_width = 32.0
const frame_shape = 1.55

// The part of the sheet to show. It always has the same shape, so that the page doesn't jump as the
// plan grows, and it leaves room for the exits' arrows.
pub fn frame_for(areas: [Area]) -> Bounds {
  inner = bounds_of(areas)
  needed = max(inner.width + 2.0 * margin, (inner.height + 2.0 * margin) * frame_shape)
  width = max(needed, min_frame_width)
  height = width / frame_shape
  Bounds {
    left: inner.left - (width - inner.width) / 2.0,
    top: inner.top - (height - inner.height) / 2.0,
    width,
    height,
  }
}

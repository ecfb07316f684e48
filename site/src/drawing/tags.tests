expect smallest.width == 2.2 and smallest.height == 1.45

test "two tags are too close just when they're less than a tag apart, however that's rounded" {
  for tenths in -500..=500 {
    a = Point { x: F64(tenths) / 10.0, y: F64(tenths) / 20.0 }
    for (across, down) in [(2.2, 0.0), (-2.2, 0.0), (0.0, 1.45), (0.0, -1.45), (2.1, -1.4)] {
      b = Point { x: a.x + across, y: a.y + down }
      expect are_too_close(a, b) == ((a.x - b.x).abs() < 2.2 and (a.y - b.y).abs() < 1.45)
    }
  }
}

test "dots stay inside their disc, and don't touch" {
  spots = List.filled_by(300, at => spot(at))
  for at, (x, y) in spots {
    expect x.hypot(y) + 1.0 < radius(at + 1)
    expect spots[..at].all(other => (other.0 - x).hypot(other.1 - y) > 1.5)
  }
}

// If two losses looked alike, an egg could be called outside the corridor by a figure that's
// inside.
test "every loss is shown as exactly what it is" {
  for loss in 0..=10_000 {
    shown = percent(loss).strip_suffix("%")?.to_float()
    expect shown == F64(loss) / 100.0
  }
}

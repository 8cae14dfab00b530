test "a run's first frame has the key 0, as it does in existing data" {
  expect key_of("r", "x", 1) == ("r", "x", 0)
  expect frame_of(("r", "x", 0)) == ("r", "x", 1)
}

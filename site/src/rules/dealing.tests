test "deals differ from seed to seed" {
  expect Set.of(List.filled_by(20, seed => deal(:sailboat, seed))).size == 20
}

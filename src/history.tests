import ./fixtures { history_of, sample_church }

test "a room uses its stated rate until it has three measurements, and then the second slowest" {
  expect history_of(3, []).rate_in_use == 3
  expect history_of(3, [2, 2]).rate_in_use == 3
  expect history_of(3, [3, 1, 2]).rate_in_use == 2
  expect history_of(3, [5, 1, 4, 1]).rate_in_use == 1
}

test "a value below a quarter of the stated rate, or above four times it, is ignored" {
  expect history_of(2, [0.4, 0.49, 0.5, 8, 8.01, 8.1]).measurements == [0.5, 8]
  expect history_of(0.75, [0.18, 0.19]).measurements == [0.19]
}

test "two slow hours set the rate, until one of them is no longer among the latest ten" {
  var history = history_of(3, List.filled(10, Rate(3)))
  steps: List<(Int, Rate, Rate)> = [(1, 2, 3), (1, 2, 2), (8, 3, 2), (1, 3, 3)]
  for (count, value, expected) in steps {
    for _ in 0..count {
      history.record(value)
      expect history.rate_in_use == expected and history.measurements.size == 10
    }
  }
}

test "a room loses its measurements if its stated rate has changed, or it has left the building" {
  earlier = Map.of(["hall", "library", "crypt"], name => (copy name, history_of(5, [4, 4, 4])))
  var church = sample_church()
  church.rooms["library"].degrees_per_hour = 4.99
  expect carry_over(earlier, church) == Map.of_pairs([
    ("hall", history_of(5, [4, 4, 4])),
    ("library", History(4.99)),
    ("sanctuary", History(0.5)),
  ])
}

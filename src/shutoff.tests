import ./samples { Fitting, works_of }

test "a pipe on a loop is shut off at both ends" {
  works = works_of([(0, :open, 1), (1, :open, 2), (2, :open, 3), (3, :open, 0)])
  expect valves_to_shut(works, 2) == [1, 2]
}

test "a valve with only a dead end behind it stays open" {
  expect valves_to_shut(works_of([(0, :open, 1), (1, :open, 2)]), 1) == [0]
}

test "a valve that's shut already isn't listed, and nor is one that it keeps dry" {
  works = works_of([(0, :open, 1), (1, :open, 2), (2, :open, 3), (3, :shut, 0)])
  expect valves_to_shut(works, 2) == [1]
  expect valves_to_shut(works_of([(0, :shut, 1), (1, :open, 2)]), 2) == []
}

test "the shutoff goes past a valve that's stuck or unconfirmed" {
  doubtful: Fitting = each(:stuck_open, :stuck_shut, :unconfirmed)
  expect valves_to_shut(works_of([(0, :open, 1), (1, doubtful, 2)]), 2) == [0]
  expect valves_to_shut(works_of([(0, :bare, 1), (1, doubtful, 2)]), 2) is none
}

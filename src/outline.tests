import ./testing/samples { plan_of }

test "each row has the rows on its list, and its deputy's" {
  entries = Outline(plan_of("Ann\n  Bo\n    Cy *\n    Di\n  Ed *")).entries
  expect entries.map(entry => entry.parent else 9) == [9, 0, 1, 1, 0]
  expect entries.map(entry => entry.calls) == [[1, 4], [2, 3], [], [], []]
  expect entries.map(entry => entry.deputy else 9) == [4, 2, 9, 9, 9]
}

expect Outline(Plan {}).entries.is_empty()

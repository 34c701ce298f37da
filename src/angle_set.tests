fn free_run(runs: [(Place, Place)]) -> FreeRun {
  var set = AngleSet.new()
  for (first, last) in runs { set.add(first, last) }
  set.longest_free_run()
}

test "an empty set leaves the whole turn free" {
  expect free_run([]) == :whole_turn
  expect free_run([(10, 9)]) == :whole_turn
}

test "a full turn or more leaves nothing" {
  expect free_run([(5, each(3604, 3605, 50_000))]) == :nothing
  expect free_run([(0, 1799), (1800, 3599)]) == :nothing
}

test "a free run may be one angle, or all but one" {
  expect free_run([(5, 3603)]) == :between(4, 4)
  expect free_run([(0, 0)]) == :between(1, 3599)
  expect free_run([(3599, 3599)]) == :between(0, 3598)
}

test "runs pass through zero, from any turn" {
  expect free_run([(-100, 100)]) == :between(101, 3499)
  expect free_run([(7300, 7400)]) == :between(201, 99)

  // Each side of zero is shorter than the run in the middle, but together they're longer.
  expect free_run([(1000, 1000), (2500, 2500)]) == :between(2501, 999)
}

test "a shorter run doesn't replace a longer one from the same angle" {
  expect free_run([(100, 300), (100, 200)]) == :between(301, 99)
}

test "of equally long runs, the one with the smallest first angle wins" {
  expect free_run([(100, 200), (1900, 2000)]) == :between(201, 1899)
  expect free_run([(1700, 1799), (3500, 3599)]) == :between(0, 1699)
}

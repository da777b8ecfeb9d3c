test "the app's order is used only if the app alone reordered" {
  expect leader([1, 2, 3], [3, 1, 2], [1, 4, 2, 3]) == :app
  expect leader([1, 2, 3], [1, 2, 3], [2, 1, 3]) == :kitchen
  expect leader([1, 2, 3], [5, 1, 3], [1, 2, 4, 3]) == :kitchen
  expect leader([1, 2, 3], [3, 1, 5, 2], [3, 4, 1, 2]) == :kitchen
  expect leader([1, 2, 3], [3, 1, 2], [2, 1, 3]) is none
}

test "only the items that all three views have count toward a reordering" {
  expect leader([1, 2, 3], [3, 1, 2], [2, 1]) == :kitchen
  expect leader([1, 2, 3], [2, 1], [3, 1, 2]) == :app
  expect leader([1], [4, 5, 1], [1, 5, 4]) == :kitchen
}

test "taking items out neither adds to a list nor reorders it" {
  expect not was_added_to_or_reordered([1, 2, 3], [1, 3])
  expect was_added_to_or_reordered([1, 2, 3], [3, 1]) and not was_added_to([1, 2, 3], [3, 1])
  expect was_added_to_or_reordered([1, 2, 3], [1, 4]) and was_added_to([1, 2, 3], [1, 4])
}

test "a remaining item goes directly after the one before it on its own side, or else first" {
  expect weave([1, 2, 3, 4], [1, 2, 3, 5]) == [1, 2, 3, 5, 4]
  expect weave([3, 1, 2], [1, 4, 5, 2, 3]) == [3, 1, 4, 5, 2]
  expect weave([4, 1], [5, 6, 1]) == [5, 6, 4, 1]
  expect weave([], [2, 1]) == [2, 1] and weave([2, 1], []) == [2, 1]
}

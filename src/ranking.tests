// 0 and 1 are a loop, which lies under the loop of 2 and 3. Nothing is recorded of 4.
const two_loops = [(0, 1), (1, 0), (1, 2), (2, 3), (3, 2)].map(((from, to)) => Link { from, to })

test "the check accepts the true ranks, wherever it puts what's unconnected" {
  expect are_right([0, 0, 1, 1, 2], two_loops) and are_right([1, 1, 2, 2, 0], two_loops)
}

test "the check refuses ranks that are upside down, or that split a loop" {
  expect not are_right([1, 1, 0, 0, 2], two_loops)
  expect not are_right([0, 1, 2, 2, 3], two_loops)
}

test "the check refuses ranks that join what isn't in one loop" {
  expect not are_right([0, 0, 0, 0, 1], two_loops)
  expect not are_right([0, 0, 1, 1, 1], two_loops)
  expect not are_right([0, 0], [Link { from: 1, to: 0 }])
}

fn links_of(node_count: Size, pairs: [(Size, Size)]) -> Links {
  Links(node_count, pairs.map(((from, to)) => Link { from, to }))
}

test "a chain follows links forward only, by the shortest way" {
  search = links_of(6, [(0, 1), (1, 2), (2, 3), (0, 4), (4, 3), (5, 0)]).search([0])
  expect search.chain_to(3) == [0, 4, 3]
  expect search.chain_to(0) == [0]
  expect search.chain_to(5) is none
}

test "a node belongs to the first start that leads to it, even if a later one is nearer" {
  search = links_of(4, [(0, 1), (1, 2), (3, 2)]).search([0, 3, 1])
  expect search.chain_to(2) == [0, 1, 2]
  expect search.visits.map(visit => visit?.start) == [0, 0, 0, 1]
}

test "a search of a loop ends" {
  expect links_of(3, [(0, 0), (0, 1), (1, 2), (2, 0)]).search([1]).chain_to(0) == [1, 2, 0]
}

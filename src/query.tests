import ./samples { cell, number, query_of }

test "equalities chain, in any order" {
  (a, b, c, d) = (cell(0, 0), cell(0, 1), cell(1, 0), cell(1, 1))
  query = query_of([0, 0], [], [(a, b), (c, d), (number(5), d), (c, b)])
  expect query.representative(each(a, b, c, d)) == number(5)
  expect query.implies(a, d) and not query.implies(a, number(6))
}

test "only a cell that's compared is known not to be null" {
  query = query_of([0], [], [(cell(0, 0), cell(0, 0))])
  expect query.implies(cell(0, 0), cell(0, 0))
  expect not query.implies(cell(0, 1), cell(0, 1))
}

test "contradictions are found" {
  (a, b) = (cell(0, 0), cell(0, 1))
  expect query_of([0], [], [(a, number(1)), (b, number(2)), (a, b)]).is_impossible()
  expect query_of([0], [], [(a, :constant(:null))]).is_impossible()
  expect not query_of([0], [], [(a, number(1)), (number(1), a)]).is_impossible()
}

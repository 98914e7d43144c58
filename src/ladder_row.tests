import ./samples { closing_of, fixed_cost, liens_of }

test "the costs come first, and then the rungs" {
  closing = closing_of(liens_of([5, 5]), [], [fixed_cost("Tax", 1)])
  rows = List.filled_by(Row.count(closing, closing.ladder().rungs), at => Row.at(at, closing))
  expect rows == [:cost(0), :rung(0), :rung(1)]
  expect rows.map(row => row.position(closing)) == [0, 1, 2]
}

import ./geometry { Coordinate }

fn steps_of(pairs: [(Coordinate, Coordinate)]) -> Steps {
  Steps.of(pairs.map(((x, y)) => Point { x, y }))
}

test "a row has one step, which is the mean of them all" {
  expect steps_of([(0, 0), (103, 2), (199, -2), (300, 0)])
    == Steps { first: Shift { x: 100, y: 0 }, second: none }
}

test "a grid's second step is the shortest that leaves the row" {
  expect steps_of([(0, 0), (100, 0), (200, 0), (20, 250), (121, 251), (220, 250)])
    == Steps { first: Shift { x: 100, y: 0 }, second: Shift { x: 20, y: 250 } }
}

type Wobble = Int where -25 <= it <= 25

test "a shift is rounded to the steps that it's near" (
  along: i8,
  across: i8,
  x: Wobble,
  y: Wobble,
) {
  (first, second) = (Shift { x: 80, y: 60 }, Shift { x: -30, y: 110 })
  exact = first.times(along).plus(second.times(across))
  expect Steps { first, second }.round(exact.plus(Shift { x, y })) == exact
  expect Steps { first, second: none }.round(first.times(along).plus(Shift { x, y }))
    == first.times(along)
}

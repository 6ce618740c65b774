// Tests that the result depends on the arguments and the seed alone.

import ./helpers/checks { extend_and_check }
import ./helpers/plots { square }
import ./helpers/samples { meadow }

test "the same seed gives the same result, and another gives another" {
  first = extend_and_check(meadow(), square(3000), 1, 0.75)
  expect first == extend_and_check(meadow(), square(3000), 1, 0.75)
  expect first != extend_and_check(meadow(), square(3000), 2, 0.75)
}

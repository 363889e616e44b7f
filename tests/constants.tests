// Stet gives the package only the name of a constant that's in a longer rule, and not its value.
import methodfile { Minutes }
import ./helpers { messages }

const min_time = 1
const max_time = 60

data Capped { start: Minutes, end: Minutes, other: Int = 0 } where 0 <= start < end <= max_time

test "a rule is cited at the field that's compared with its constant" {
  expect messages<Capped>("start = 1 min\nend = 70 min")
    == ["m:2: end: must meet `0 <= start < end <= max_time`, but end is 70 min"]
}

test "unless one of its other comparisons is false" {
  expect messages<Capped>("start = -1 min\nend = 70 min")
    == ["m:1: start: must meet `0 <= start < end <= max_time`, but start is -1 min"]
}

test "it still waits for the rest of its record" {
  expect messages<Capped>("start = 1 min\nend = {each(50, 70)} min\nother = x")
    == [`m:3: other: expected a whole number, but found "x"`]
}

data Bounded { start: Minutes = 2, end: Minutes } where min_time <= start < end <= max_time

test "if several fields are, it has all their values, and cites the first that the file gives" {
  said = "must meet `min_time <= start < end <= max_time`, but start is 2 min and end is 70 min"
  expect messages<Bounded>("start = 2 min\nend = 70 min") == ["m:1: start: {said}"]
  expect messages<Bounded>("end = 70 min\nstart = 2 min") == ["m:2: start: {said}"]
  expect messages<Bounded>("\nend = 70 min") == ["m:2: end: {said}"]
}

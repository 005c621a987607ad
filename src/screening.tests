test "the price is the median, in any order" {
  expect screen([]).median is none
  expect screen([100]).median == 100
  expect screen([120, 100, 250]).median == 120
  expect screen([130, 100, 250, 120]).median == 125
  expect screen([1, 2]).median == 2
}

test "a misplaced digit is set aside, and doesn't move the median" {
  expect screen([100, each(10, 1_000), 120])
    == Screened { is_counted: [true, false, true], median: 110 }
}

test "three times the middle price counts, and no more" {
  expect screen([100, 300, 900]).is_counted == [true, true, true]
  expect screen([99, 300, 901]).is_counted == [false, true, false]
}

test "vendors who are evenly split give no price, since either side may be the slip" {
  expect screen([100, 1_000]) == Screened { is_counted: [false, false], median: none }
  expect screen([100, 1_000, 110, 1_100]).median is none
}

test "a lone vendor counts within five times the other markets" {
  elsewhere = Middle { low: 100, high: 100 }
  expect screen([each(20, 500)], elsewhere).is_counted == [true]
  expect screen([each(19, 501)], elsewhere) == Screened { is_counted: [false], median: none }
}

test "two vendors who agree are believed, however dear their market is" {
  expect screen([9_000, 11_000], Middle { low: 100, high: 100 }).median == 10_000
}

// NOTES.md has this as an open question.
test "where most vendors don't agree, a slip can pass for the true price" {
  expect screen([100, 400, 1_000]) == Screened { is_counted: [false, true, true], median: 700 }
}

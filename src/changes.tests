fn pair(before: UnitPrice?, after: UnitPrice?, quantity: Quantity = 1) -> Pair {
  Pair { quantity, before, after }
}

fn percent(pairs: [Pair]) -> Text { over(pairs).percent_text() }

test "each item weighs as much as it cost" {
  expect percent([pair(100, 110, quantity: 9), pair(100, 200)]) == "+19.0%"
  expect percent([pair(100, 75)]) == "-25.0%"
}

test "an item that drops in or out changes nothing" {
  unmatched = each(pair(none, 9_000), pair(9_000, none), pair(none, none))
  expect over([pair(100, 110), unmatched]) == over([pair(100, 110)])
  expect percent([unmatched]) == "none"
}

test "a change is rounded to a tenth, and has no sign if that's zero" {
  expect percent([pair(10_000, each(9_996, 10_000, 10_004))]) == "0.0%"
  expect percent([pair(10_000, 10_005)]) == "+0.1%"
  expect percent([pair(10_000, 9_995)]) == "-0.1%"
}

test "changes that are shown the same are the same number of tenths" {
  expect over([pair(10_000, each(9_996, 10_004))]).tenths() == 0
  expect over([pair(10_000, each(9_986, 9_995))]).tenths() == -1
  expect over([pair(none, 10_000)]).tenths() is none
}

test "the largest week's change doesn't overflow" {
  dearest = amounts.max_unit_price
  expect percent(List.filled(200_000, pair(1, dearest, quantity: 100_000)))
    == "+99999999999999900.0%"
  expect percent(List.filled(200_000, pair(dearest, 1, quantity: 100_000))) == "-100.0%"
}

import ./fixtures { january }

const stall = Stall { market: "hola", vendor: "amina", item: "maize" }

fn quote(day: Int, price: AskedPrice) -> Quote {
  Quote { day: january(day), price, currency: "kes", measure: "kg" }
}

fn State.prices(self, day: Int) -> List<AskedPrice> {
  @quotes_for(weeks.of(january(day)), "hola", "maize").map(((_, found)) => found.price)
}

test "a vendor has one quote in a week, which is the latest" {
  var state = State {}
  expect state.record(stall, quote(5, 50))
  expect state.record(stall, quote(7, 70))
  expect state.record(stall, quote(7, 71))
  expect not state.record(stall, quote(6, 60))
  expect state.prices(4) == [71]
}

test "other weeks, markets, items and vendors keep their own quotes" {
  var state = State {}
  expect state.record(stall, quote(10, 1))
  expect state.record(stall, quote(11, 2))
  expect state.record(Stall { ..stall, market: "hola-east" }, quote(10, 3))
  expect state.record(Stall { ..stall, item: "maize-flour" }, quote(10, 4))
  expect state.record(Stall { ..stall, vendor: "baraka" }, quote(10, 5))
  expect state.prices(4) == [1, 5]
  expect state.prices(11) == [2]
}

test "a full market refuses a new vendor, and still takes corrections" {
  var state = State {}
  for n in 0..200 {
    expect state.record(Stall { ..stall, vendor: "v{n}" }, quote(4, 1))
  }

  expect state.record(stall, quote(4, 1)) fails :quota
  expect state.record(Stall { ..stall, vendor: "v0" }, quote(4, 2))
}

test "a week takes 200,000 quotes, and after that only corrections, until one is withdrawn" {
  set_time_limit(120s)
  var state = State {}
  (week, filler) = (weeks.of(january(4)), quote(4, 1))
  for market in 0..1_000 {
    for vendor in 0..200 {
      state.quotes.put((week.value, "maize", Name("m{market}"), Name("v{vendor}")), filler)
    }
  }

  last = Stall { market: "m0", vendor: "v0", item: "maize" }
  expect state.record(stall, quote(10, 1)) fails :quota
  expect state.record(last, quote(10, 2))
  for day in [3, 11] { expect state.record(stall, quote(day, 1)) }

  state.withdraw(last, week)
  expect state.record(stall, quote(10, 1))
  expect state.record(last, quote(10, 1)) fails :quota
}

test "the store refuses a quote that's filed under another week" {
  var after = State {}, tx = saved_state.fake_tx("", Moment.epoch())
  after.quotes.put(key_of(stall, weeks.of(january(11))), quote(4, 1))
  saved_state.run_rules(State {}, after, edit tx)
  expect tx.broken_rule is not none
}

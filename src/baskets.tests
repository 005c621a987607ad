import ./comparison

// A basket of 10 kg of maize and half a litre of oil, with prices in whole units of money.
fn basket(market: Name, maize: Int?, oil: Int?) -> Basket {
  Basket(
    market,
    [
      Line { item: "maize", quantity: 10, price: maize.map(price => UnitPrice(price * 1_000_000)) },
      Line { item: "oil", quantity: 0.5, price: oil.map(price => UnitPrice(price * 1_000_000)) },
    ],
    :left_open,
  )
}

test "a basket costs the sum of each price times its quantity" {
  expect basket("a", 2, 3).cost_text() == "21.50"
  expect basket("a", none, 3).cost_text() == "1.50"
  expect basket("a", none, 3).missing_items() == ["maize"]
}

test "a cost is rounded once, after its items are added up" {
  quarter_cent = Line { item: "maize", quantity: 0.0001, price: 25_000_000 }
  expect Basket("a", [quarter_cent, Line { ..quarter_cent, price: 24_999_999 }], :left_open)
      .cost_text()
    == "0.00"
  expect Basket("a", [quarter_cent, quarter_cent], :left_open).cost_text() == "0.01"
  dearest = Line { item: "maize", quantity: 100_000, price: amounts.max_unit_price }
  expect Basket("a", List.filled(1_000, dearest), :left_open).cost_text() == "100000000000000000.00"
}

test "incomplete baskets come last with no rank, however cheap, and ties share a rank" {
  ranked = comparison.rank([
    basket("no-oil", 1, none),
    basket("dear", 9, 9),
    basket("tie-1", 2, 22),
    basket("silent", none, none),
    basket("tie-2", 3, 2),
  ])
  expect ranked.standings.map(standing => standing.entry.market)
    == ["tie-1", "tie-2", "dear", "no-oil", "silent"]
  expect ranked.standings.map(standing => standing.rank) == [1, 1, 3, none, none]
}

// ## Estimates

const priced = Line { item: "maize", quantity: 1, price: 2_000_000, last_price: 1_000_000 }
const unquoted = Line { item: "oil", quantity: 10, price: none, last_price: 3_000_000 }

test "an incomplete basket has an estimate if at least half of its items have a price" {
  (priced_count, unquoted_count, shown) = each(
    (1, 1, "32.00"),
    (2, 1, "34.00"),
    (2, 2, "64.00"),
    (0, 1, "none"),
    (1, 2, "none"),
    (2, 3, "none"),
    (2, 0, "none"),
  )
  lines = List.filled(priced_count, priced) + List.filled(unquoted_count, unquoted)
  expect (Basket("a", lines, :filled).estimate_text() else "none") == shown
}

test "one gap that was set aside, or had no price last week, leaves a basket with no estimate" {
  gap = each(Line { ..unquoted, aside: each(Reason.all) }, Line { ..unquoted, last_price: none })
  expect Basket("a", [priced, priced, unquoted, gap], :filled).estimate is none
}

test "an estimate is rounded once, after both weeks' items are added up" {
  now = Line { item: "maize", quantity: 0.0001, price: 25_000_000 }
  earlier = Line { ..now, price: none, last_price: 25_000_000 }
  expect Basket("a", [now, earlier], :filled).estimate_text() == "0.01"
  expect Basket("a", [now, Line { ..earlier, last_price: 24_999_999 }], :filled).estimate_text()
    == "0.00"

  dearest = Line { item: "maize", quantity: 100_000, price: amounts.max_unit_price }
  filled = Line { ..dearest, price: none, last_price: amounts.max_unit_price }
  expect Basket("a", List.filled(500, dearest) + List.filled(500, filled), :filled).estimate_text()
    == "100000000000000000.00"
}

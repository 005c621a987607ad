import ./comparison

fn line(item: Name, quantity: Quantity, price: UnitPrice?) -> Line {
  Line { item, quantity, summary: Summary { price } }
}

// A basket of 10 kg of maize and half a litre of oil, with prices in whole units of money.
fn basket(market: Name, maize: Int?, oil: Int?) -> Basket {
  Basket(market, [
    line("maize", 10, maize.map(price => UnitPrice(price * 1_000_000))),
    line("oil", 0.5, oil.map(price => UnitPrice(price * 1_000_000))),
  ])
}

test "a basket costs the sum of each price times its quantity" {
  expect basket("a", 2, 3).cost_text() == "21.50"
  expect basket("a", none, 3).cost_text() == "1.50"
  expect basket("a", none, 3).warnings().missing == ["maize"]
}

test "a cost is rounded once, after its items are added up" {
  quarter_cent = line("maize", 0.0001, 25_000_000)
  expect Basket("a", [quarter_cent, line("maize", 0.0001, 24_999_999)]).cost_text() == "0.00"
  expect Basket("a", [quarter_cent, quarter_cent]).cost_text() == "0.01"
  dearest = line("maize", 100_000, amounts.max_unit_price)
  expect Basket("a", List.filled(1_000, dearest)).cost_text() == "100000000000000000.00"
}

test "incomplete baskets come last with no rank, however cheap, and ties share a rank" {
  ranked = comparison.rank([
    basket("no-oil", 1, none),
    basket("dear", 9, 9),
    basket("tie-1", 2, 22),
    basket("silent", none, none),
    basket("tie-2", 3, 2),
  ])
  expect ranked.standings.map(standing => standing.entry.market)
    == ["tie-1", "tie-2", "dear", "no-oil", "silent"]
  expect ranked.standings.map(standing => standing.rank) == [1, 1, 3, none, none]
}

// A basket of 10 kg of maize and half a litre of oil, with prices in whole units of money.
fn basket(market: Name, maize: Int?, oil: Int?) -> Basket {
  Basket(market, [
    Line { item: "maize", quantity: 10, price: maize.map(price => UnitPrice(price * 1_000_000)) },
    Line { item: "oil", quantity: 0.5, price: oil.map(price => UnitPrice(price * 1_000_000)) },
  ])
}

test "a basket costs the sum of each price times its quantity" {
  expect cost_text(basket("a", 2, 3).cost) == "21.50"
  expect cost_text(basket("a", none, 3).cost) == "1.50"
  expect basket("a", none, 3).missing_items() == ["maize"]
}

test "a cost is rounded only when it's shown" {
  expect cost_text(49_999_999) == "0.00"
  expect cost_text(50_000_000) == "0.01"
  dearest = Line { item: "maize", quantity: 100_000, price: amounts.max_unit_price }
  expect cost_text(Basket("a", List.filled(1_000, dearest)).cost) == "100000000000000000.00"
}

test "incomplete baskets come last with no rank, however cheap, and ties share a rank" {
  all = in_order([
    basket("no-oil", 1, none),
    basket("dear", 9, 9),
    basket("tie-1", 2, 22),
    basket("silent", none, none),
    basket("tie-2", 3, 2),
  ])
  expect all.map(found => found.market) == ["tie-1", "tie-2", "dear", "no-oil", "silent"]
  expect all.map(found => found.rank_among(all)) == [1, 1, 3, none, none]
}

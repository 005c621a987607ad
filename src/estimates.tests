import ./amounts { Quantity, UnitPrice }
import ./screening { Reason }
import ./survey { Summary }

fn line(quantity: Quantity, price: UnitPrice?, last_price: UnitPrice?) -> Line {
  Line { item: "maize", quantity, summary: Summary { price }, last_price }
}

fn shown(lines: [Line]) -> Text { amount_for(lines).map(baskets.money_text) else "none" }

const priced = line(1, 2_000_000, last_price: 1_000_000)
const unquoted = line(10, none, last_price: 3_000_000)

test "an incomplete basket has an estimate if at least half of its items have a price" {
  (priced_count, unquoted_count, expected) = each(
    (1, 1, "32.00"),
    (2, 1, "34.00"),
    (2, 2, "64.00"),
    (0, 1, "none"),
    (1, 2, "none"),
    (2, 3, "none"),
    (2, 0, "none"),
  )
  expect shown(List.filled(priced_count, priced) + List.filled(unquoted_count, unquoted))
    == expected
}

test "one gap that was set aside, or had no price last week, leaves a basket with no estimate" {
  set_aside = Line { ..unquoted, summary: Summary { quoted: 1, aside: each(Reason.all) } }
  gap = each(set_aside, Line { ..unquoted, last_price: none })
  expect shown([priced, priced, unquoted, gap]) == "none"
}

test "an estimate is rounded once, after both weeks' items are added up" {
  now = line(0.0001, 25_000_000, last_price: none)
  expect shown([now, line(0.0001, none, last_price: 25_000_000)]) == "0.01"
  expect shown([now, line(0.0001, none, last_price: 24_999_999)]) == "0.00"

  dearest = line(100_000, amounts.max_unit_price, last_price: none)
  filled = line(100_000, none, last_price: amounts.max_unit_price)
  expect shown(List.filled(500, dearest) + List.filled(500, filled)) == "100000000000000000.00"
}

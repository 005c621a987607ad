import ./desk { Desk }
import ./fixtures { sample_sources }
import ./screening { Reason }
import ./survey { Summary }
import ./tables { Sources }

// An item of the basket, with what hola's one vendor asks for it now and asked last week.
data Row { quantity: Str, now: Str? = none, last_week: Str? = none }

// The estimate that ESTIMATES shows. A sack holds 100 kg.
fn shown(rows: [Row]) -> Text {
  var basket = "item,quantity,unit", measures = "item,measure,market,size"
  for n, row in rows {
    basket.add("\ni{n},{row.quantity},kg")
    measures.add("\ni{n},sack,,100")
  }

  sources = Sources { ..sample_sources(), markets: "market\nhola", basket, measures }
  var desk = Desk { tables: tables.read(sources) }
  for n, row in rows {
    if row.now is some(asked) { _ = desk.send("REPORT hola amina i{n} {asked}") }
    if row.last_week is some(asked) { _ = desk.send("REPORT hola amina i{n} {asked} 2026-12-28") }
  }

  desk.send("ESTIMATES").words().filter_map(word => word.strip_prefix("estimate=")).first()
    else "none"
}

const priced = Row { quantity: "1", now: "2 USD kg", last_week: "1 USD kg" }
const unquoted = Row { quantity: "10", last_week: "3 USD kg" }

test "an incomplete basket has an estimate if at least half of its items have a price" {
  (priced_count, unquoted_count, expected) = each(
    (1, 1, "32.00"),
    (2, 1, "34.00"),
    (2, 2, "64.00"),
    (0, 1, "none"),
    (1, 2, "none"),
    (2, 3, "none"),
    (2, 0, "none"),
  )
  expect shown(List.filled(priced_count, priced) + List.filled(unquoted_count, unquoted))
    == expected
}

test "one gap that had no price last week leaves a basket with no estimate" {
  expect shown([priced, priced, unquoted, Row { quantity: "10" }]) == "none"
}

test "so does one gap that was set aside, whatever the reason" {
  gap = Line { item: "oil", quantity: 10, summary: Summary {} }
  known = Line { ..gap, summary: Summary { price: 2_000_000, quoted: 1, counted: 1 } }
  set_aside = Line { ..gap, summary: Summary { quoted: 1, aside: each(Reason.all) } }
  expect may_be_filled([known, known, gap, gap])
  expect not may_be_filled([known, known, gap, set_aside])
}

test "an estimate is rounded once, after both weeks' items are added up" {
  now = Row { quantity: "0.0001", now: "25 USD kg" }
  expect shown([now, Row { quantity: "0.0001", last_week: "25 USD kg" }]) == "0.01"
  expect shown([now, Row { quantity: "0.0001", last_week: "2499.9999 USD sack" }]) == "0.00"

  dearest = Row { quantity: "100000", now: "1000000000 USD kg" }
  filled = Row { quantity: "100000", last_week: "1000000000 USD kg" }
  expect shown(List.filled(500, dearest) + List.filled(500, filled)) == "100000000000000000.00"
}

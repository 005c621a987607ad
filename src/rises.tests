import ./amounts { UnitPrice }
import ./fixtures { january }
import ./survey { Summary }
import ./trends { Newest }
import ./weeks

// A market whose only item had the first price, and now has the second.
fn rise(market: Name, baseline: UnitPrice?, price: UnitPrice?) -> Rise {
  summary = Summary { price, quoted: 2, counted: 2 }
  newest = Newest { week: weeks.of(january(4)), weeks_old: 0, summary }
  Rise(market, [Trend { item: Item { name: "maize", quantity: 1, unit: "kg" }, baseline, newest }])
}

test "the highest rise comes first, those shown the same tie, and the uncompared come last" {
  ranked = rank([
    rise("new", none, 90_000),
    rise("fell", 10_000, 5_000),
    rise("just-under", 10_000, 9_996),
    rise("gone", 10_000, none),
    rise("just-over", 10_000, 10_004),
    rise("rose", 10_000, 10_005),
  ])
  expect ranked.standings.map(standing => standing.entry.market)
    == ["rose", "just-under", "just-over", "fell", "new", "gone"]
  expect ranked.standings.map(standing => standing.rank) == [1, 2, 2, 4, none, none]
}

test "one market's baseline is never set against another's latest price" {
  ranked = rank([rise("gone", 100, none), rise("steady", 200, 200), rise("new", none, 900)])
  expect ranked.overall.percent_text() == "0.0%" and ranked.overall.compared == 1
}

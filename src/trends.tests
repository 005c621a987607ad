import time { Date }
import ./desk { Desk }
import ./fixtures { january }

fn week_of(date: Str) -> Week { weeks.of(Date.parse(date) else panic("that's a date")) }

// Hola's maize, from quotes that each have a vendor, a price in dollars for a kilogram and a date.
fn trend_after(quotes: [(Str, Str, Str)], since: Str, asked: Str = "2027-01-04") -> Trend {
  var desk = Desk { today: january(18) }
  for (vendor, price, date) in quotes {
    _ = desk.send("REPORT hola {vendor} maize {price} USD kg {date}")
  }

  period = Period { since: week_of(since), week: week_of(asked) }
  var history = History(desk.state, desk.tables, period)
  history.trends("hola", [desk.tables.item("maize")])[0]
}

test "a baseline is the median of four weeks' prices, however many vendors each week had" {
  trend = trend_after(
    [
      ("amina", "9", "2026-11-15"),
      ("amina", "1", "2026-11-16"),
      ("baraka", "1", "2026-11-17"),
      ("chege", "1", "2026-11-18"),
      ("amina", "2", "2026-11-23"),
      ("amina", "8", "2026-12-13"),
      ("amina", "9", "2026-12-14"),
    ],
    since: "2026-12-07",
  )
  expect trend.baseline == 2_000_000
}

test "a week whose quotes gave no price is left out of the baseline" {
  quotes: [(Str, Str, Str)] = [
    ("amina", "1", "2026-11-30"),
    ("amina", "2", "2026-12-07"),
    ("baraka", "20", "2026-12-07"),
  ]
  expect trend_after(quotes, since: "2026-12-07").baseline == 1_000_000
  expect trend_after(quotes[1..], since: "2026-12-07").baseline is none
}

test "the latest price is from the asked week or the two before, and from after the normal one" {
  (date, since, weeks_old) = each<(Str, Str, Size?)>(
    ("2027-01-11", "2026-12-07", none),
    ("2027-01-10", "2026-12-07", 0),
    ("2027-01-03", "2026-12-07", 1),
    ("2026-12-21", "2026-12-07", 2),
    ("2026-12-20", "2026-12-07", none),
    ("2026-12-28", "2026-12-21", 1),
    ("2026-12-27", "2026-12-21", none),
  )
  expect trend_after([("amina", "1", date)], since).newest?.weeks_old == weeks_old
}

test "a newer week's quotes hide an older price, even if they give none" {
  trend = trend_after(
    [("amina", "1", "2026-12-21"), ("amina", "2", "2026-12-28"), ("baraka", "20", "2026-12-28")],
    since: "2026-12-07",
  )
  expect trend.newest == Newest {
    week: week_of("2026-12-28"),
    weeks_old: 1,
    summary: Summary { price: none, quoted: 2, counted: 0, aside: :split, far: none },
  }
}

test "the normal week has to be before the asked one, and may be the calendar's first" {
  expect trend_after([], since: each("2027-01-04", "2027-01-10", "2027-01-11")) fails :since
  expect trend_after([], since: "0000-01-01", asked: "0000-01-03").baseline is none
}

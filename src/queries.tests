// Tests the replies to commands, by subject.
import ./desk { Desk }
import ./fixtures { sample_sources }
import ./tables { Sources }

const markets: List<Text> = ["garissa", "garsen", "hola"]
const both: [Str] = ["amina", "baraka"]

// These are Mondays. A line with no date is for Thursday of the week that begins `now`.
const then = "2026-12-07"
const last_week = "2026-12-28"
const now = "2027-01-04"

const usual: [Str] = ["0.5", "1", "2"]
const no_change = "change=none compared=0"
const without_oil = "{no_change} partial=35.00 missing=oil"

// A test starts from some reports, each written as staff would after the word REPORT.
fn desk_after(reports: [Str]) -> Desk {
  var desk = Desk {}
  for report in reports { _ = desk.send("REPORT {report}") }
  desk
}

// One or two vendors ask these prices for maize, beans and oil, in dollars for a kilogram or a
// litre. An item isn't quoted if it has "-", or the list ends before it.
fn Desk.quote(edit self, market: Str, date: Str, prices: [Str], vendors: Size = 1) {
  for at, price in prices {
    if price == "-" { continue }

    item = @tables.basket.values()[at]
    for vendor in both[..vendors] {
      _ = @send("REPORT {market} {vendor} {item.name} {price} USD {item.unit} {date}")
    }
  }
}

// ## Reports and withdrawals

test "a market's price is the median of its converted quotes, without the slips" {
  var desk = desk_after(["hola amina maize 130 KES tin", "hola baraka maize 30 USD sack"])
  expect desk.send("REPORT hola chege maize 1300 KES tin")
    == "OK slip week=2027-01-04 price=5 unit=USD/kg"
  expect desk.lines("PRICES hola") == [
    "OK 3 week=2027-01-04",
    "maize price=0.55 unit=USD/kg vendors=2 aside=1 change=none",
    "beans price=none unit=USD/kg vendors=0 aside=0 change=none",
    "oil price=none unit=USD/litre vendors=0 aside=0 change=none",
  ]
  expect desk.lines("QUOTES hola maize") == [
    "OK 3 week=2027-01-04 unit=USD/kg",
    "amina counted price=0.5 asked=130 per=KES/tin date=2027-01-07",
    "baraka counted price=0.6 asked=30 per=USD/sack date=2027-01-07",
    "chege slip price=5 asked=1300 per=KES/tin date=2027-01-07",
  ]
}

test "a vendor who's quoted many times, in any measure, counts once" {
  var desk = desk_after(["hola baraka maize 1 USD kg", "hola chege maize 1.2 USD kg"])
  for report in [
    "amina maize 2 USD kg 2027-01-04",
    "Amina maize 4 USD tin",
    "AMINA maize 260 KES kg",
  ] {
    expect desk.send("REPORT hola {report}").starts_with("OK counted ")
  }

  expect desk.lines("PRICES hola")[1] == "maize price=1.2 unit=USD/kg vendors=3 aside=0 change=none"
}

test "sending a report again corrects a slip" {
  var desk = desk_after(["hola amina maize 1 USD kg", "hola baraka maize 12 USD kg"])
  expect desk.lines("PRICES hola")[1]
    == "maize price=none unit=USD/kg vendors=0 aside=2 change=none"
  expect desk.send("REPORT hola baraka maize 1.2 USD kg").starts_with("OK counted ")
  expect desk.lines("PRICES hola")[1] == "maize price=1.1 unit=USD/kg vendors=2 aside=0 change=none"
}

test "a line that's sent again undoes a correction, and withdrawing it brings nothing back" {
  var desk = desk_after([])
  for price in [20, 2, 20] {
    expect desk.send("REPORT hola amina oil {price} USD litre {now}").starts_with("OK counted ")
  }

  expect desk.lines("QUOTES hola oil {now}")[1..]
    == ["amina counted price=20 asked=20 per=USD/litre date=2027-01-04"]
  expect desk.send("WITHDRAW hola amina oil {now}") == "OK withdrawn week=2027-01-04"
  expect desk.send("QUOTES hola oil {now}") == "OK 0 week=2027-01-04 unit=USD/litre"
}

test "a quote under a misspelled vendor can be withdrawn, from its own week only" {
  var desk = desk_after([
    "hola amina maize 1 USD kg",
    "hola amna maize 2 USD kg",
    "hola amna maize 2 USD kg 2027-01-01",
  ])
  expect desk.send("WITHDRAW hola amna maize 2027-01-05") == "OK withdrawn week=2027-01-04"
  expect desk.send("WITHDRAW hola amna maize") fails :missing
  expect desk.lines("PRICES hola")[1] == "maize price=1 unit=USD/kg vendors=1 aside=0 change=-50.0%"
}

test "a corrected table corrects old quotes, and leaves out those that it no longer covers" {
  var desk = desk_after(["hola amina maize 25 USD sack", "hola baraka maize 1 USD tin"])
  measures = "item,measure,market,size\nmaize,tin,,2.5"
  desk.tables = tables.read(Sources { ..sample_sources(), measures })
  expect desk.lines("QUOTES hola maize")[1..] == [
    "amina unconverted price=none asked=25 per=USD/sack date=2027-01-07",
    "baraka counted price=0.4 asked=1 per=USD/tin date=2027-01-07",
  ]
}

test "a query about an unknown market or item is refused" {
  var desk = desk_after([])
  expect desk.send(each("PRICES lamu", "QUOTES lamu maize")) fails :market
  expect desk.send("QUOTES hola rice") fails :item
}

// ## Slips

// At 125 shillings to the dollar these prices convert exactly, and at 130 they're rounded.
test "vendors who are just three times apart both count, at either rate" {
  date = each("2027-01-03", "2027-01-04")
  var desk = desk_after(["hola amina maize 50 KES kg {date}"])
  expect desk.send("REPORT hola baraka maize 150 KES kg {date}").starts_with("OK counted ")
  expect desk.lines("PRICES hola {date}")[1].contains(" vendors=2 aside=0 ")
}

test "a lone vendor who's just five times dearer than the other markets counts, at either rate" {
  date = each("2027-01-03", "2027-01-04")
  var desk = desk_after(["garsen amina maize 50 KES kg {date}"])
  expect desk.send("REPORT hola baraka maize 250 KES kg {date}").starts_with("OK counted ")
}

test "a lone price ten times the other markets' is set aside until a second vendor backs it" {
  var desk = desk_after(["garissa amina maize 1 USD kg", "garsen amina maize 1.2 USD kg"])
  expect desk.send("REPORT hola amina maize 10 USD kg").starts_with("OK slip ")
  expect desk.lines("PRICES garsen")[1]
    == "maize price=1.2 unit=USD/kg vendors=1 aside=0 change=none"
  expect desk.send("REPORT hola baraka maize 11 USD kg").starts_with("OK counted ")
  expect desk.lines("PRICES hola")[1]
    == "maize price=10.5 unit=USD/kg vendors=2 aside=0 change=none far=high"
}

test "a lone vendor isn't judged by a market that has left the tables" {
  var desk = desk_after(["garsen amina maize 1 USD kg", "garsen baraka maize 1 USD kg"])
  expect desk.send("REPORT hola chege maize 10 USD kg").starts_with("OK slip ")

  desk.tables = tables.read(Sources { ..sample_sources(), markets: "market\ngarissa\nhola" })
  expect desk.lines("PRICES hola")[1] == "maize price=10 unit=USD/kg vendors=1 aside=0 change=none"
  expect desk.lines("BASKETS")[1..].map(line => line.cut(' ').0) == ["garissa", "hola"]

  // Nor can that market vouch for one.
  desk = desk_after(["garsen amina maize 10 USD kg", "garissa baraka maize 1 USD kg"])
  expect desk.send("REPORT hola chege maize 10 USD kg").starts_with("OK counted ")
  desk.tables = tables.read(Sources { ..sample_sources(), markets: "market\ngarissa\nhola" })
  expect desk.lines("QUOTES hola maize")[1].starts_with("chege slip ")
}

test "a vendor whose only neighbor is unconverted is alone, and is judged by the other markets" {
  (price, verdict, shown) = each(
    ("5", "counted", "price=5 unit=USD/kg vendors=1 aside=1"),
    ("5.0001", "slip", "price=none unit=USD/kg vendors=0 aside=2"),
  )
  neighbor = each("amina", "chege")
  var desk = desk_after([
    "garissa dida maize 1 USD kg",
    "garsen dida maize 1 USD kg",
    "hola {neighbor} maize 250 USD sack",
  ])
  expect desk.send("REPORT hola baraka maize {price} USD kg").starts_with("OK counted ")

  desk.tables = tables.read(Sources { ..sample_sources(), measures: "item,measure,market,size" })
  expect desk.lines("PRICES hola")[1] == "maize {shown} change=none"
  expect desk.send("QUOTES hola maize").contains("\nbaraka {verdict} price={price} ")
  expect desk.send("QUOTES hola maize").contains("\n{neighbor} unconverted price=none ")
}

test "a lone vendor is judged only by the same item in the same week" {
  var desk = desk_after([
    "garsen amina maize 1 USD kg 2027-01-03",
    "garsen amina beans 1 USD kg",
    "garsen amina maize 10 USD kg",
    "hola chege maize 10 USD kg",
    "hola chege maize 1 USD kg 2027-01-03",
    "hola chege beans 1 USD kg",
  ])
  expect desk.lines("PRICES hola")[1..3] == [
    "maize price=10 unit=USD/kg vendors=1 aside=0 change=+900.0%",
    "beans price=1 unit=USD/kg vendors=1 aside=0 change=none",
  ]
}

test "two lone slips outvote one good price" {
  var desk = desk_after([
    "garissa amina maize 5 USD kg",
    "garsen amina maize 5 USD kg",
    "hola amina maize 0.5 USD kg",
  ])
  expect desk.lines("BASKETS {now}") == [
    "OK 3 week=2027-01-04 currency=USD {no_change}",
    "garissa rank=none cost=none {no_change} partial=250.00 missing=beans,oil lone=maize",
    "garsen rank=none cost=none {no_change} partial=250.00 missing=beans,oil lone=maize",
    "hola rank=none cost=none {no_change} partial=0.00 missing=maize,beans,oil aside=maize:low",
  ]
}

test "a real jump since last week isn't taken for a slip" {
  var desk = desk_after(["hola amina maize 1 USD kg 2027-01-03", "hola amina maize 20 USD kg"])
  expect desk.lines("PRICES hola")[1].ends_with(" change=+1900.0%")
}

// ## Baskets and their ranks

test "a market that lacks an item, or has only slips for it, comes after every complete one" {
  var desk = desk_after([
    "garissa amina maize 0.5 USD kg",
    "garissa amina beans 1 USD kg",
    "garissa amina oil 2 USD litre",
    "garissa baraka oil 2 USD jerrycan",
    "hola chege maize 260 KES tin",
    "hola chege beans 520 KES tin",
    "hola chege oil 195 KES bottle",
  ])
  expect desk.lines("BASKETS") == [
    "OK 3 week=2027-01-04 currency=USD change=none compared=0",
    "hola rank=1 cost=82.00 change=none compared=0 lone=maize,beans,oil",
    "garissa rank=none cost=none change=none compared=0 partial=35.00 missing=oil lone=maize,beans aside=oil:split",
    "garsen rank=none cost=none change=none compared=0 partial=0.00 missing=maize,beans,oil",
  ]

  _ = desk.send("REPORT garissa baraka oil 40 USD jerrycan")
  expect desk.lines("BASKETS")[1..3] == [
    "garissa rank=1 cost=43.00 change=none compared=0 lone=maize,beans",
    "hola rank=2 cost=82.00 change=none compared=0 lone=maize,beans,oil",
  ]
}

test "baskets that cost the same in shillings share a rank" {
  var desk = desk_after([
    "hola amina maize 60 KES kg",
    "garsen amina maize 50 KES kg",
    "garsen baraka maize 70 KES kg",
    "garissa amina maize 61 KES kg",
  ])
  for market in markets { desk.quote(market, now, ["-", "1", "2"]) }
  expect desk.lines("BASKETS")[1..] == [
    "garsen rank=1 cost=41.08 {no_change} lone=beans,oil",
    "hola rank=1 cost=41.08 {no_change} lone=maize,beans,oil",
    "garissa rank=3 cost=41.46 {no_change} lone=maize,beans,oil",
  ]
}

test "baskets that show the same cost tie, and those on either side of half a cent don't" {
  var desk = desk_after([])
  desk.quote("garissa", now, ["0.5", "1", "2.001"])
  desk.quote("garsen", now, ["0.5", "1", "2.0013"])
  desk.quote("hola", now, usual)
  expect desk.lines("BASKETS")[1..] == [
    "garissa rank=1 cost=43.00 {no_change} lone=maize,beans,oil",
    "hola rank=1 cost=43.00 {no_change} lone=maize,beans,oil",
    "garsen rank=3 cost=43.01 {no_change} lone=maize,beans,oil",
  ]
}

type Nudge = Int where 0 <= it <= 50

// Each ten-thousandth on the price of oil adds a 25th of a cent, so the baskets are within two
// cents. This goes by just what a buyer reads.
test "each basket's rank and place follow from the costs that are shown" (nudges: [Nudge; 3]) {
  var desk = desk_after([])
  for at, market in markets {
    desk.quote(market, now, ["0.5", "1", "2.{nudges[at].zero_pad(4)}"])
  }

  // The costs all have four digits, so they compare as text.
  listed = desk.lines("BASKETS")[1..].map(line => line.words().map(word => Text(word)))
  for words in listed {
    expect words[1] == "rank={1 + listed.count(other => other[2] < words[2])}"
  }

  expect listed
    .map(words => (words[2], markets.find(words[0]) else panic("it's a market")))
    .is_sorted()
}

// ## The weekly change

test "markets and items that drop in or out don't move the weekly change" {
  var desk = desk_after([
    "garissa amina maize 1 USD kg 2027-01-03",
    "garissa amina beans 2 USD kg 2026-12-28",
    "garissa amina maize 1.1 USD kg",
    "garissa amina oil 3 USD litre",
    "garsen baraka maize 0.5 USD kg 2027-01-03",
    "hola chege maize 3 USD kg",
    "hola chege beans 2 USD kg 2027-01-03",
    "hola chege beans 3 USD kg",
  ])
  expect desk.lines("BASKETS") == [
    "OK 3 week=2027-01-04 currency=USD change=+21.4% compared=2",
    "garissa rank=none cost=none change=+10.0% compared=1 partial=67.00 missing=beans lone=maize,oil",
    "garsen rank=none cost=none change=none compared=0 partial=0.00 missing=maize,beans,oil",
    "hola rank=none cost=none change=+50.0% compared=1 partial=180.00 missing=oil lone=maize,beans",
  ]
  expect desk.lines("PRICES hola")[2] == "beans price=3 unit=USD/kg vendors=1 aside=0 change=+50.0%"
}

test "a market that missed last week isn't compared with an older one" {
  var desk = desk_after(["hola amina maize 1 USD kg 2026-12-27", "hola amina maize 2 USD kg"])
  expect desk.lines("BASKETS")[0].ends_with(" change=none compared=0")
  expect desk.lines("PRICES hola 2026-12-21")[1].starts_with("maize price=1 ")
  expect desk.send("BASKETS 0000-01-01") fails :date
}

test "a change comes from the exact sums, even where the shown cost hasn't moved" {
  var desk =
    desk_after(["hola amina maize 0.0002 USD kg 2027-01-03", "hola amina maize 0.0001 USD kg"])
  expect desk.lines("BASKETS 2027-01-03")[3].contains(" partial=0.01 ")
  expect desk.lines("BASKETS")[3].contains(" change=-50.0% compared=1 partial=0.01 ")
}

// ## Estimates

test "a market that lacks an item gets an estimate, until the item is quoted" {
  var desk = desk_after([])
  desk.quote("garsen", last_week, usual)
  desk.quote("garissa", now, usual)
  desk.quote("garsen", now, ["0.6", "1.5"])
  expect desk.lines("ESTIMATES {now}") == [
    "OK 3 week=2027-01-04 currency=USD change=+28.6% compared=2",
    "garissa rank=1 cost=43.00 {no_change} lone=maize,beans,oil",
    "garsen rank=2 estimate=53.00 change=+28.6% compared=2 partial=45.00 missing=oil lone=maize,beans,oil",
    "hola rank=none cost=none {no_change} partial=0.00 missing=maize,beans,oil",
  ]
  expect desk.lines("BASKETS {now}")[2]
    == "garsen rank=none cost=none change=+28.6% compared=2 partial=45.00 missing=oil lone=maize,beans"

  _ = desk.send("REPORT garsen amina oil 3 USD litre {now}")
  reply = desk.lines("ESTIMATES {now}")
  expect reply == desk.lines("BASKETS {now}")
  expect reply[2] == "garsen rank=2 cost=57.00 change=+32.6% compared=3 lone=maize,beans,oil"
}

test "estimates that show the same share a rank, whichever items they lack" {
  var desk = desk_after([
    "garsen amina maize 0.6 USD kg",
    "garsen amina oil 2 USD litre",
    "hola amina beans 1.5 USD kg",
    "hola amina oil 2 USD litre",
  ])
  for market in markets { desk.quote(market, last_week, usual) }
  desk.quote("garissa", now, ["0.7", "1"])
  expect desk.lines("ESTIMATES {now}") == [
    "OK 3 week=2027-01-04 currency=USD change=+23.3% compared=6",
    "garsen rank=1 estimate=48.00 change=+15.2% compared=2 partial=38.00 missing=beans lone=maize,beans,oil",
    "hola rank=1 estimate=48.00 change=+27.8% compared=2 partial=23.00 missing=maize lone=maize,beans,oil",
    "garissa rank=3 estimate=53.00 change=+28.6% compared=2 partial=45.00 missing=oil lone=maize,beans,oil",
  ]
}

test "there's no estimate from under half of the items, an older week or another market" {
  var desk = desk_after(["hola amina oil 2 USD litre 2026-12-21"])
  for market in ["garissa", "garsen"] { desk.quote(market, last_week, usual) }
  desk.quote("garsen", now, ["0.5"])
  desk.quote("hola", now, ["0.5", "1"])
  expect desk.lines("ESTIMATES {now}") == [
    "OK 3 week=2027-01-04 currency=USD change=0.0% compared=1",
    "garissa rank=none cost=none {no_change} partial=0.00 missing=maize,beans,oil",
    "garsen rank=none cost=none change=0.0% compared=1 partial=25.00 missing=beans,oil lone=maize",
    "hola rank=none cost=none {no_change} partial=35.00 missing=oil lone=maize,beans",
  ]
}

test "an item that was set aside in either week isn't filled" {
  var desk = desk_after([
    "hola amina oil 2 USD litre {last_week}",
    "hola amina oil 2 USD litre",
    "hola baraka oil 20 USD litre",
  ])
  desk.quote("hola", now, ["0.5", "1"])
  expect desk.lines("ESTIMATES {now}")[3]
    == "hola rank=none cost=none {without_oil} lone=maize,beans aside=oil:split"

  for vendor in both { _ = desk.send("WITHDRAW hola {vendor} oil {now}") }
  expect desk.lines("ESTIMATES {now}")[1]
    == "hola rank=1 estimate=43.00 {without_oil} lone=maize,beans,oil"

  _ = desk.send("REPORT hola baraka oil 20 USD litre {last_week}")
  expect desk.lines("ESTIMATES {now}")[3]
    == "hola rank=none cost=none {without_oil} lone=maize,beans"
}

test "last week's price is screened, and converted at last week's rate" {
  var desk = desk_after([
    "hola amina oil 125 KES bottle {last_week}",
    "hola baraka oil 150 KES bottle {last_week}",
    "hola chege oil 1500 KES bottle {last_week}",
    "hola amina maize 130 KES tin {now}",
    "hola amina beans 260 KES tin {now}",
  ])
  expect desk.lines("ESTIMATES {now}")[1]
    == "hola rank=1 estimate=43.80 {without_oil} lone=maize,beans"
}

test "an estimate comes from the exact sum, and not from the partial cost that's shown" {
  var desk = desk_after(["hola amina oil 2.001 USD litre {last_week}"])
  desk.quote("hola", now, ["0.5", "1.0004"])
  expect desk.lines("ESTIMATES {now}")[1]
    == "hola rank=1 estimate=43.01 {without_oil} lone=maize,beans,oil"
}

// Each market has these prices now, and had the usual ones last week. Returns how its line begins.
fn ranks_with(garissa: [Str], garsen: [Str], hola: [Str]) -> List<Text> {
  var desk = desk_after([])
  for at, prices in [garissa, garsen, hola] {
    desk.quote(markets[at], last_week, usual)
    desk.quote(markets[at], now, prices)
  }

  desk.lines("ESTIMATES {now}")[1..].map(line => line.words().list()[..3].join(" "))
}

test "an estimate is never ranked as cheaper than a complete basket" {
  expect ranks_with(["0.44", "1"], usual, ["0.6", "1", "2"])
    == ["garsen rank=1 cost=43.00", "hola rank=2 cost=48.00", "garissa rank=3 estimate=40.00"]
  expect ranks_with(["0.54", "1"], usual, ["0.6", "1", "2"])
    == ["garsen rank=1 cost=43.00", "hola rank=2 cost=48.00", "garissa rank=3 estimate=45.00"]

  // To share garsen's rank would put it above hola.
  expect ranks_with(["0.5", "1"], usual, ["0.6", "1", "2"])
    == ["garsen rank=1 cost=43.00", "hola rank=2 cost=48.00", "garissa rank=3 estimate=43.00"]
}

test "an estimate shares the rank of the dearest complete basket, unless another is lower" {
  expect ranks_with(["0.5", "1"], ["0.6", "1"], usual)
    == ["garissa rank=1 estimate=43.00", "hola rank=1 cost=43.00", "garsen rank=3 estimate=48.00"]
  expect ranks_with(["0.5", "1"], ["0.44", "1"], usual)
    == ["hola rank=1 cost=43.00", "garsen rank=2 estimate=40.00", "garissa rank=3 estimate=43.00"]
}

// ## Rises

test "a market that lacks an item is ranked by the rise in those that it has" {
  var desk = desk_after([])
  for market in markets { desk.quote(market, then, usual) }
  desk.quote("garissa", now, ["0.45", "1", "2"])
  desk.quote("garsen", now, ["0.6", "1", "3"])
  desk.quote("hola", now, ["1", "1.5"])
  expect desk.lines("RISES {then} {now}") == [
    "OK 3 since=2026-12-07 week=2027-01-04 rise=+30.2% compared=8",
    "hola rank=1 rise=+85.7% compared=2 driver=maize missing=oil lone=maize,beans",
    "garsen rank=2 rise=+20.9% compared=3 driver=maize lone=maize,beans,oil",
    "garissa rank=3 rise=-5.8% compared=3 lone=maize,beans,oil",
  ]
}

test "a baseline is the median of the normal week and the three before" {
  var desk = desk_after([])
  desk.quote("hola", "2026-11-09", ["0.1"])
  desk.quote("hola", "2026-11-16", ["0.4"])
  desk.quote("hola", "2026-11-23", ["0.5"])
  desk.quote("hola", "2026-11-30", ["0.9"])
  desk.quote("hola", now, ["1"])
  expect desk.lines("ITEM maize {then} {now}")[1]
    == "hola rank=1 rise=+100.0% baseline=0.5 price=1 week=2027-01-04 vendors=1"

  desk.quote("hola", then, ["0.6"])
  expect desk.lines("ITEM maize {then} {now}")[1]
    == "hola rank=1 rise=+81.8% baseline=0.55 price=1 week=2027-01-04 vendors=1"
}

test "a price from an earlier week is marked, and one that's three weeks old isn't used" {
  var desk = desk_after(["hola amina oil 4 USD litre 2026-12-14"])
  desk.quote("hola", then, usual)
  desk.quote("hola", "2026-12-21", ["0.9", "2"])
  desk.quote("hola", "2026-12-28", ["0.6"])
  expect desk.lines("RISES {then} {now}")[1]
    == "hola rank=1 rise=+42.9% compared=2 driver=beans missing=oil stale=maize:1,beans:2 lone=maize,beans"
  expect desk.lines("RISES 2026-12-28 {now}")[0].ends_with(" rise=none compared=0")
  expect desk.lines("ITEM beans {then} {now}")[1]
    == "hola rank=1 rise=+100.0% baseline=1 price=2 week=2026-12-21 vendors=1"
  expect desk.lines("ITEM oil {then} {now}")[3]
    == "hola rank=none rise=none baseline=2 price=none week=none vendors=0"
}

test "last week's price doesn't hide a jump that was set aside" {
  var desk = desk_after([])
  for market in markets {
    for date in [then, "2026-12-28", now] { desk.quote(market, date, ["0.5"]) }
  }

  desk.quote("hola", now, ["3"])
  expect desk.lines("ITEM maize {then} {now}")[3]
    == "hola rank=none rise=none baseline=0.5 price=none week=2027-01-04 vendors=0 aside=high"
  expect desk.lines("RISES {then} {now}") == [
    "OK 3 since=2026-12-07 week=2027-01-04 rise=0.0% compared=2",
    "garissa rank=1 rise=0.0% compared=1 missing=beans,oil lone=maize",
    "garsen rank=1 rise=0.0% compared=1 missing=beans,oil lone=maize",
    "hola rank=none rise=none compared=0 missing=maize,beans,oil aside=maize:high",
  ]

  _ = desk.send("REPORT hola baraka maize 3.2 USD kg {now}")
  expect desk.lines("RISES {then} {now}")[1..] == [
    "hola rank=1 rise=+520.0% compared=1 driver=maize missing=beans,oil far=maize:high",
    "garissa rank=2 rise=0.0% compared=1 missing=beans,oil lone=maize",
    "garsen rank=2 rise=0.0% compared=1 missing=beans,oil lone=maize",
  ]

  for vendor in both { _ = desk.send("WITHDRAW hola {vendor} maize {now}") }
  expect desk.lines("RISES {then} {now}")[3]
    == "hola rank=1 rise=0.0% compared=1 missing=beans,oil stale=maize:1 lone=maize"
}

test "rises that show the same share a rank, but the driver goes by exact sums" {
  var desk = desk_after([])
  for market in markets { desk.quote(market, then, ["0.5", "1"]) }
  desk.quote("garissa", now, ["0.5", "1"])
  desk.quote("garsen", now, ["0.6", "1.5"])
  desk.quote("hola", now, ["0.6", "1.501"])
  expect desk.lines("RISES {then} {now}") == [
    "OK 3 since=2026-12-07 week=2027-01-04 rise=+19.1% compared=6",
    "garsen rank=1 rise=+28.6% compared=2 driver=maize missing=oil lone=maize,beans",
    "hola rank=1 rise=+28.6% compared=2 driver=beans missing=oil lone=maize,beans",
    "garissa rank=3 rise=0.0% compared=2 missing=oil lone=maize,beans",
  ]
}

test "a basket that fell has a driver if an item rose, and only compared items are stale or lone" {
  var desk = desk_after(["hola amina oil 9 USD litre 2026-12-28"])
  desk.quote("hola", then, ["1", "1"])
  desk.quote("hola", now, ["0.5", "2"])
  expect desk.lines("RISES {then} {now}")[1]
    == "hola rank=1 rise=-25.0% compared=2 driver=beans missing=oil lone=maize,beans"
}

test "an earlier week's reason is given, even for an item with no baseline" {
  var desk =
    desk_after(["hola amina oil 2 USD litre 2026-12-21", "hola baraka oil 9 USD litre 2026-12-21"])
  expect desk.lines("RISES {then} {now}")[3]
    == "hola rank=none rise=none compared=0 missing=maize,beans,oil aside=oil:split"
  expect desk.lines("ITEM oil {then} {now}")[3]
    == "hola rank=none rise=none baseline=none price=none week=2026-12-21 vendors=0 aside=split"
}

// ## Warnings

test "a flooded market's last vendor shows as set aside, until a second one agrees" {
  var desk = desk_after([])
  for market in ["garissa", "garsen"] { desk.quote(market, now, usual) }
  desk.quote("hola", now, ["3", "1", "2"])
  expect desk.lines("BASKETS")[1..] == [
    "garissa rank=1 cost=43.00 {no_change} lone=maize,beans,oil",
    "garsen rank=1 cost=43.00 {no_change} lone=maize,beans,oil",
    "hola rank=none cost=none {no_change} partial=18.00 missing=maize lone=beans,oil aside=maize:high",
  ]

  _ = desk.send("REPORT hola baraka maize 3.2 USD kg")
  expect desk.lines("BASKETS")[3]
    == "hola rank=3 cost=173.00 {no_change} lone=beans,oil far=maize:high"
}

test "a dropped digit that no other market can contradict shows as a lone price" {
  var desk = desk_after(["hola amina maize 0.05 USD kg"])
  for market in markets { desk.quote(market, now, ["-", "1", "2"]) }
  expect desk.lines("BASKETS")[1] == "hola rank=1 cost=20.50 {no_change} lone=maize,beans,oil"
}

test "a price that two vendors back isn't lone, even if one of them may be the slip" {
  var desk = desk_after([
    "hola amina maize 100 USD kg",
    "hola baraka maize 400 USD kg",
    "hola chege maize 1000 USD kg",
  ])
  expect desk.lines("PRICES hola")[1] == "maize price=700 unit=USD/kg vendors=2 aside=1 change=none"
  expect desk.lines("BASKETS")[3]
    == "hola rank=none cost=none {no_change} partial=35000.00 missing=beans,oil"
}

test "each item that's set aside has its reason, and a price that's left with one vendor is lone" {
  var desk = desk_after([
    "garsen amina maize 0.5 USD kg",
    "hola amina maize 0.05 USD kg",
    "hola amina beans 1 USD kg",
    "hola baraka beans 10 USD kg",
    "hola amina oil 0.2 USD litre",
    "hola baraka oil 2 USD litre",
    "hola chege oil 20 USD litre",
  ])
  expect desk.lines("BASKETS")[1..] == [
    "garissa rank=none cost=none {no_change} partial=0.00 missing=maize,beans,oil",
    "garsen rank=none cost=none {no_change} partial=0.00 missing=maize,beans,oil aside=maize:high",
    "hola rank=none cost=none {no_change} partial=8.00 missing=maize,beans lone=oil aside=maize:low,beans:split",
  ]
}

test "two markets that are over five times apart are both far, until a third sides with one" {
  var desk = desk_after([])
  desk.quote("garissa", now, ["0.5"], vendors: 2)
  desk.quote("hola", now, ["2.5"], vendors: 2)
  expect not desk.send("BASKETS {now}").contains("far=")

  desk.quote("hola", now, ["2.51"], vendors: 2)
  expect desk.lines("BASKETS {now}")[1].ends_with(" far=maize:low")
  expect desk.lines("BASKETS {now}")[3].ends_with(" far=maize:high")

  desk.quote("garsen", now, ["0.5"])
  expect desk.lines("BASKETS {now}") == [
    "OK 3 week=2027-01-04 currency=USD {no_change}",
    "garissa rank=none cost=none {no_change} partial=25.00 missing=beans,oil",
    "garsen rank=none cost=none {no_change} partial=25.00 missing=beans,oil lone=maize",
    "hola rank=none cost=none {no_change} partial=125.50 missing=beans,oil far=maize:high",
  ]
}

// Two vendors in every market ask the usual prices, last week and now, but for hola's maize now.
fn desk_without_holas_maize() -> Desk {
  var desk = desk_after([])
  for market in markets {
    desk.quote(market, last_week, usual, vendors: 2)
    desk.quote(market, now, [if market == "hola" { "-" } else { "0.5" }, "1", "2"], vendors: 2)
  }

  desk
}

test "the same slip for every vendor in a market counts, and is marked as far" {
  var desk = desk_without_holas_maize()
  _ = desk.send("REPORT hola amina maize 65 KES sack {now}")
  expect desk.send("REPORT hola baraka maize 65 KES sack {now}")
    == "OK counted week=2027-01-04 price=0.01 unit=USD/kg"
  expect desk.lines("{each("BASKETS", "ESTIMATES")} {now}") == [
    "OK 3 week=2027-01-04 currency=USD change=-19.0% compared=9",
    "hola rank=1 cost=18.50 change=-57.0% compared=3 far=maize:low",
    "garissa rank=2 cost=43.00 change=0.0% compared=3",
    "garsen rank=2 cost=43.00 change=0.0% compared=3",
  ]
  expect desk.lines("PRICES hola {now}")[1]
    == "maize price=0.01 unit=USD/kg vendors=2 aside=0 change=-98.0% far=low"
}

test "a rise to a far price is marked, and correcting the quotes removes the mark" {
  var desk = desk_without_holas_maize()
  for vendor in both {
    _ = desk.send("REPORT hola {vendor} maize 65 KES sack {now}")
  }

  desk.quote("hola", now, ["65"], vendors: 2)
  expect desk.lines("RISES {last_week} {now}")[1]
    == "hola rank=1 rise=+7500.0% compared=3 driver=maize far=maize:high"
  expect desk.lines("ITEM maize {last_week} {now}")[1]
    == "hola rank=1 rise=+12900.0% baseline=0.5 price=65 week=2027-01-04 vendors=2 far=high"

  for vendor in both { _ = desk.send("REPORT hola {vendor} maize 65 KES kg {now}") }
  expect desk.lines("BASKETS {now}")[3] == "hola rank=1 cost=43.00 change=0.0% compared=3"
}

test "nothing marks the earlier price behind a change or a rise" {
  var desk = desk_without_holas_maize()
  desk.quote("hola", now, ["0.5"], vendors: 2)
  desk.quote("hola", last_week, ["0.01"], vendors: 2)
  expect desk.lines("BASKETS {now}")[3] == "hola rank=1 cost=43.00 change=+132.4% compared=3"
  expect desk.lines("RISES {last_week} {now}")[1]
    == "hola rank=1 rise=+132.4% compared=3 driver=maize"
}

fn desk_with_every_warning() -> Desk {
  var desk = desk_after([
    "hola amina maize 0.6 USD kg",
    "hola baraka maize 6 USD kg",
    "hola chege maize 60 USD kg",
    "hola amina beans 1 USD kg",
    "hola baraka beans 10 USD kg",
    "hola amina oil 0.2 USD litre",
    "hola baraka oil 0.2 USD litre",
  ])
  for market in ["garissa", "garsen"] { desk.quote(market, now, usual, vendors: 2) }
  desk
}

test "one line can have all three warnings, and one item can be both lone and far" {
  var desk = desk_with_every_warning()
  expect desk.lines("BASKETS {now}")[3]
    == "hola rank=none cost=none {no_change} partial=300.80 missing=beans lone=maize aside=beans:split far=maize:high,oil:low"
  expect desk.lines("PRICES hola {now}") == [
    "OK 3 week=2027-01-04",
    "maize price=6 unit=USD/kg vendors=1 aside=2 change=none far=high",
    "beans price=none unit=USD/kg vendors=0 aside=2 change=none",
    "oil price=0.2 unit=USD/litre vendors=2 aside=0 change=none far=low",
  ]
}

test "a far price with no baseline is marked in ITEM, and not in RISES" {
  var desk = desk_with_every_warning()
  expect desk.lines("ITEM maize {last_week} {now}")[3]
    == "hola rank=none rise=none baseline=none price=6 week=2027-01-04 vendors=1 far=high"
  expect desk.lines("RISES {last_week} {now}")[3]
    == "hola rank=none rise=none compared=0 missing=maize,beans,oil aside=beans:split"
}

// Hola lacks oil now, and one vendor there asked 20 for it last week.
fn desk_with_mistyped_oil() -> Desk {
  var desk = desk_after(["hola amina oil 20 USD litre {last_week}"])
  desk.quote("hola", now, ["0.5", "1"], vendors: 2)
  desk
}

test "an estimate shows that a filled price was one vendor's, and BASKETS doesn't" {
  var desk = desk_with_mistyped_oil()
  expect desk.lines("ESTIMATES {now}")[1] == "hola rank=1 estimate=115.00 {without_oil} lone=oil"
  expect desk.lines("BASKETS {now}")[3] == "hola rank=none cost=none {without_oil}"
}

test "a price that was far last week is marked in an estimate and a rise, but not in BASKETS" {
  var desk = desk_with_mistyped_oil()
  _ = desk.send("REPORT hola baraka oil 20 USD litre {last_week}")
  for market in ["garissa", "garsen"] { desk.quote(market, last_week, ["-", "-", "2"], vendors: 2) }
  desk.quote("hola", "2026-12-21", ["-", "-", "2"], vendors: 2)
  expect desk.lines("BASKETS {now}")[3] == "hola rank=none cost=none {without_oil}"
  expect desk.lines("ESTIMATES {now}")[1]
    == "hola rank=1 estimate=115.00 {without_oil} far=oil:high"
  expect desk.lines("RISES 2026-12-21 {now}")[1]
    == "hola rank=1 rise=+900.0% compared=1 driver=oil missing=maize,beans stale=oil:1 far=oil:high"
}

// ## README.md's examples

fn readme_desk() -> Desk {
  desk_after([
    "hola amina maize 125 KES tin 2026-12-30",
    "hola amina maize 156 KES tin 2027-01-05",
    "hola baraka maize 30 USD sack 2027-01-05",
    "hola chege maize 1560 KES tin 2027-01-05",
    "hola amina beans 260 KES tin 2027-01-05",
    "hola amina oil 130 KES bottle 2027-01-05",
    "garsen dida maize 65 KES kg 2027-01-06",
  ])
}

test "BASKETS ranks the one complete basket, and shows what it has of the others" {
  var desk = readme_desk()
  expect desk.lines("BASKETS 2027-01-06") == [
    "OK 3 week=2027-01-04 currency=USD change=+20.0% compared=1",
    "hola rank=1 cost=48.00 change=+20.0% compared=1 lone=beans,oil",
    "garissa rank=none cost=none {no_change} partial=0.00 missing=maize,beans,oil",
    "garsen rank=none cost=none {no_change} partial=25.00 missing=beans,oil lone=maize",
  ]
}

test "ESTIMATES fills a gap, and the reports for that don't alter the examples after it" {
  var desk = readme_desk(), before = readme_desk()
  _ = desk.send("REPORT garsen dida beans 260 KES kg 2027-01-06")
  _ = desk.send("REPORT garsen dida oil 250 KES litre 2026-12-30")
  expect desk.lines("ESTIMATES 2027-01-06") == [
    "OK 3 week=2027-01-04 currency=USD change=+20.0% compared=1",
    "hola rank=1 cost=48.00 change=+20.0% compared=1 lone=beans,oil",
    "garsen rank=2 estimate=53.00 {no_change} partial=45.00 missing=oil lone=maize,beans,oil",
    "garissa rank=none cost=none {no_change} partial=0.00 missing=maize,beans,oil",
  ]

  query = "{each("RISES", "ITEM maize")} 2026-12-30 2027-01-06"
  expect desk.send(query) == before.send(query)
}

test "RISES and ITEM show what they have of each market, even one that they can't compare" {
  var desk = readme_desk()
  expect desk.lines("RISES 2026-12-30 2027-01-06") == [
    "OK 3 since=2026-12-28 week=2027-01-04 rise=+20.0% compared=1",
    "hola rank=1 rise=+20.0% compared=1 driver=maize missing=beans,oil",
    "garissa rank=none rise=none compared=0 missing=maize,beans,oil",
    "garsen rank=none rise=none compared=0 missing=maize,beans,oil",
  ]
  expect desk.lines("ITEM maize 2026-12-30 2027-01-06") == [
    "OK 3 since=2026-12-28 week=2027-01-04 rise=+20.0% compared=1 unit=USD/kg",
    "hola rank=1 rise=+20.0% baseline=0.5 price=0.6 week=2027-01-04 vendors=2",
    "garissa rank=none rise=none baseline=none price=none week=none vendors=0",
    "garsen rank=none rise=none baseline=none price=0.5 week=2027-01-04 vendors=1",
  ]
}

import ./amounts { AskedPrice }
import ./fixtures { january, sample_sources, sample_tables }

fn quote(price: AskedPrice, currency: Name, measure: Name) -> Quote {
  Quote { day: january(7), price, currency, measure }
}

test "the same real price comes out the same in any measure and currency" {
  same = each(
    quote(0.5, "usd", "kg"),
    quote(65, "kes", "kg"),
    quote(130, "kes", "tin"),
    quote(45, "usd", "sack"),
  )
  expect sample_tables().unit_price("garissa", "maize", same) == 500_000
}

test "a market's own measure comes before the general one" {
  expect sample_tables().unit_price("hola", "maize", quote(45, "usd", "sack")) == 900_000
}

test "a quote is converted at the rate of its own day, whatever the order of the rows" {
  (earlier, later) = ("KES,2027-01-02,100\n", "KES,2027-01-04,200\n")
  rates = "currency,from,rate\nUSD,2027-01-01,1\n{each(earlier + later, later + earlier)}"
  supplied = read(Sources { ..sample_sources(), rates })
  asked = quote(100, "kes", "kg")
  expect supplied.unit_price("hola", "maize", Quote { ..asked, day: january(1) }) fails :rate
  expect supplied.unit_price("hola", "maize", Quote { ..asked, day: january(3) }) == 1_000_000
  expect supplied.unit_price("hola", "maize", Quote { ..asked, day: january(4) }) == 500_000
}

test "what the tables don't cover is refused, and never guessed" {
  supplied = sample_tables()
  expect supplied.unit_price("hola", "beans", quote(1, "usd", "sack")) fails :measure
  expect supplied.unit_price("hola", "oil", quote(1, "usd", "kg")) fails :measure
  expect supplied.unit_price("hola", "maize", quote(1, "eur", "kg")) fails :currency
  expect supplied.unit_price("hola", "maize", quote(0.0001, "kes", "sack")) fails :range
}

fn problem_with(sources: Sources) -> Text {
  _ = read(sources) catch e { return "{e.file}: {e.problem}" }
  "none"
}

test "markets and a basket that are empty or repeat themselves are refused" {
  for (rows, problem) in [
    ("", "it has no markets"),
    ("hola\nHola", "hola is listed twice"),
    ("new town", "'new town' isn't a name"),
  ] {
    expect problem_with(Sources { ..sample_sources(), markets: "market\n{rows}" })
      == "markets.csv: {problem}"
  }

  for (rows, problem) in [("", "it has no items"), ("oil,1,kg\noil,2,kg", "oil is listed twice")] {
    expect problem_with(Sources { ..sample_sources(), basket: "item,quantity,unit\n{rows}" })
      == "basket.csv: {problem}"
  }
}

test "a measure that's ambiguous or belongs to nothing is refused" {
  for (rows, problem) in [
    ("rice,tin,,2", "rice isn't in basket.csv"),
    ("maize,tin,lamu,2", "lamu isn't in markets.csv"),
    ("maize,tin,,2\nmaize,tin,,3", "a tin of maize already has a size"),
    ("maize,kg,hola,2", "a kg of maize already has a size"),
  ] {
    expect problem_with(Sources {
      ..sample_sources(),
      measures: "item,measure,market,size\n{rows}",
    }) == "measures.csv: {problem}"
  }
}

test "rates that are ambiguous or have no base are refused" {
  for (rows, problem) in [
    ("", "it has no rates"),
    ("KES,2027-01-01,130", "kes comes first, so its rate has to be 1"),
    ("USD,2027-01-01,1\nUSD,2027-01-01,1", "usd has two rates from 2027-01-01"),
  ] {
    expect problem_with(Sources { ..sample_sources(), rates: "currency,from,rate\n{rows}" })
      == "rates.csv: {problem}"
  }
}

test "a number that's out of range, or has a comma, is refused with its line" {
  rate = each("0", "-1", "1,300", "")
  rates = "currency,from,rate\nUSD,2027-01-01,1\nKES,2027-01-01,{rate}"
  expect problem_with(Sources { ..sample_sources(), rates }).contains("line 3")
}

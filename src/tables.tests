import sim
import ./amounts { AskedPrice }
import ./fixtures { january, sample_sources, sample_tables }

fn quote(price: AskedPrice, currency: Name, measure: Name) -> Quote {
  Quote { day: january(7), price, currency, measure }
}

test "the same real price comes out the same in any measure and currency" {
  same = each(
    quote(0.5, "usd", "kg"),
    quote(65, "kes", "kg"),
    quote(130, "kes", "tin"),
    quote(45, "usd", "sack"),
  )
  expect sample_tables().unit_price("garissa", "maize", same) == 500_000
}

test "a market's own measure comes before the general one" {
  expect sample_tables().unit_price("hola", "maize", quote(45, "usd", "sack")) == 900_000
}

test "a quote is converted at the rate of its own day, whatever the order of the rows" {
  (earlier, later) = ("KES,2027-01-02,100\n", "KES,2027-01-04,200\n")
  rates = "currency,from,rate\nUSD,2027-01-01,1\n{each(earlier + later, later + earlier)}"
  supplied = read(Sources { ..sample_sources(), rates })
  asked = quote(100, "kes", "kg")
  expect supplied.unit_price("hola", "maize", Quote { ..asked, day: january(1) }) fails :rate
  expect supplied.unit_price("hola", "maize", Quote { ..asked, day: january(3) }) == 1_000_000
  expect supplied.unit_price("hola", "maize", Quote { ..asked, day: january(4) }) == 500_000
}

test "what the tables don't cover is refused, and never guessed" {
  supplied = sample_tables()
  expect supplied.unit_price("hola", "beans", quote(1, "usd", "sack")) fails :measure
  expect supplied.unit_price("hola", "oil", quote(1, "usd", "kg")) fails :measure
  expect supplied.unit_price("hola", "maize", quote(1, "eur", "kg")) fails :currency
  expect supplied.unit_price("hola", "maize", quote(0.0001, "kes", "sack")) fails :range
}

fn problem_with(sources: Sources) -> Text {
  _ = read(sources) catch e { return "{e.file}: {e.problem}" }
  "none"
}

test "markets and a basket that are empty or repeat themselves are refused" {
  for (rows, problem) in [
    ("", "it has no markets"),
    ("hola\nHola", "hola is listed twice"),
    ("new town", "'new town' isn't a name"),
  ] {
    expect problem_with(Sources { ..sample_sources(), markets: "market\n{rows}" })
      == "markets.csv: {problem}"
  }

  for (rows, problem) in [("", "it has no items"), ("oil,1,kg\noil,2,kg", "oil is listed twice")] {
    expect problem_with(Sources { ..sample_sources(), basket: "item,quantity,unit\n{rows}" })
      == "basket.csv: {problem}"
  }
}

test "a measure that's ambiguous or belongs to nothing is refused" {
  for (rows, problem) in [
    ("rice,tin,,2", "rice isn't in basket.csv"),
    ("maize,tin,lamu,2", "lamu isn't in markets.csv"),
    ("maize,tin,,2\nmaize,tin,,3", "a tin of maize already has a size"),
    ("maize,kg,hola,2", "a kg of maize already has a size"),
  ] {
    expect problem_with(Sources {
      ..sample_sources(),
      measures: "item,measure,market,size\n{rows}",
    }) == "measures.csv: {problem}"
  }
}

test "rates that are ambiguous or have no base are refused" {
  for (rows, problem) in [
    ("", "it has no rates"),
    ("KES,2027-01-01,130", "kes comes first, so its rate has to be 1"),
    ("USD,2027-01-01,1\nUSD,2027-01-01,1", "usd has two rates from 2027-01-01"),
  ] {
    expect problem_with(Sources { ..sample_sources(), rates: "currency,from,rate\n{rows}" })
      == "rates.csv: {problem}"
  }
}

test "a number that's out of range, or has a comma, is refused with its line" {
  rate = each("0", "-1", "1,300", "")
  rates = "currency,from,rate\nUSD,2027-01-01,1\nKES,2027-01-01,{rate}"
  expect problem_with(Sources { ..sample_sources(), rates }).contains("line 3")
}

// ## Commas in numbers

test "each column that isn't a table's own is named, even if there are no rows" {
  expect problem_with(Sources { ..sample_sources(), rates: "note,currency,from,rate,, rate" })
    == "rates.csv: it may only have the columns currency,from,rate,"
      + " but also has 'note' and one with no heading and 'rate'"
}

test "a table's own headings may have a byte-order mark, a blank line, quotes and spaces" {
  rates = "\u{feff}\r\n\"currency\", from ,\trate\r\nUSD, 2026-01-01, 1\r\n"
  expect problem_with(Sources { ..sample_sources(), rates }) == "none"
}

// Each column's heading, and its cell in a row, where # stands for the number.
table NumberTable | columns: [(Str, Str)] {
  basket          | [("item", "maize"), ("quantity", "#"), ("unit", "kg")]
  measures        | [("item", "maize"), ("measure", "tin"), ("market", ""), ("size", "#")]
  rates           | [("currency", "USD"), ("from", "2026-01-01"), ("rate", "#")]
}

// The table has one row. A cell that's none is left off, as a blank one often is by hand.
fn problem_with_row(kind: NumberTable, columns: [(Str, Str?)], number: Str) -> Text {
  row = columns.filter_map(column => column.1).join(",").replace("#", number)
  text = "{columns.map(column => column.0).join(",")}\n{row}"
  others = Sources { ..sample_sources(), measures: "item,measure,market,size" }
  problem_with(match kind {
    :basket => Sources { ..others, basket: text }
    :measures => Sources { ..others, measures: text }
    :rates => Sources { ..others, rates: text }
  })
}

// Each part of these numbers is 1, which any of the tables would take by itself.
test "a number is read without a comma and refused with one, whatever the table's columns are" {
  kind = each(NumberTable.all)
  simulate(() => {
    var columns = List<(Str, Str?)>()
    for (heading, cell) in kind.columns {
      columns.insert(Sim.below(columns.size + 1), (heading, cell))
    }

    expect problem_with_row(kind, columns, "1") == "none"

    for _ in 0..Sim.below(3) {
      heading = sim.one_of<Str>(["note", "", " ", "Rate", "rate", " rate", "size ", " quantity"])
      columns.insert(Sim.below(columns.size + 1), (heading, sim.one_of<Str?>([none, ""])))
    }

    for number in ["1,1", "1,001", "1,001,001", "1, 1", "\"1,000\""] {
      expect problem_with_row(kind, columns, number).starts_with("{kind.name}.csv: ")
    }
  })
}

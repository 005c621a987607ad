const today = Date { year: 2027, month: 1, day: 7 }

fn read(line: Str) -> Request { parse(line, today.start_of_day()) }

test "a report may have any case and spacing, and is for today unless it has a date" {
  expect read(
    each(
      "REPORT hola amina maize 120.5 kes tin 2027-01-07",
      " report\tHola  AMINA Maize 120.50 KES Tin ",
    )
  )
    == :command(
      :report(
        Stall { market: "hola", vendor: "amina", item: "maize" },
        Quote { day: today, price: 120.5, currency: "kes", measure: "tin" },
      )
    )
}

test "a price that could be misread is refused" {
  price = each("0", "-5", "1,200", "12O", "1e3", "0.00001", "1000000000.0001", "9".repeat(30))
  expect read("REPORT hola amina maize {price} kes tin") fails :price
}

// STAFF_TOKENS takes any token that has no line breaks, and no spaces around it.
test "any token is passed on just as it was sent" (pieces: List<Text>) {
  token = Text(pieces.join(each(" ", "  ", "\t")).replace("\n", "").replace("\r", "").trim())
  line = each("LOGIN {token}", " login\t {token} ")
  if token.is_empty() { expect read(line) fails :usage } else { expect read(line) == :login(token) }
}

test "a malformed line is told what's wrong" {
  expect read("HELLO") fails :command
  expect read("REPORT hola amina maize 120 kes") fails :usage
  expect read("REPORT hola amina maize 120 kes tin 2027-01-07 extra") fails :usage
  expect read("REPORT hola am/na maize 120 kes tin") fails :name
  expect read("REPORT hola amina maize 120 kes tin 2026-02-30") fails :date
  expect read("REPORT hola amina maize 120 kes tin 2027-01-08") fails :future
}

test "no line makes the parser panic" (line: [u8]) {
  _ = parse(line, today.start_of_day()) catch _ { return }
}

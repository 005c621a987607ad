// Why a request was rejected. The client gets "ERR", the case's name and its hint.
pub table Rejection | hint: Str {
  command           | "there's no such command"
  token             | "that isn't a staff token"
  login             | "only staff may do that, after LOGIN"
  usage             | "the command has too few or too many words"
  name              | "a name has up to 64 letters, digits and hyphens"
  price             | "a price is like 1250.50, above 0 and up to 1000000000, with up to 4 decimals"
  date              | "a date is like 2027-01-07"
  future            | "that day hasn't begun"
  since             | "the week of since has to be before the week that's asked for"
  market            | "that market isn't in the tables"
  item              | "that item isn't in the basket"
  measure           | "the tables have no such measure of that item in that market"
  currency          | "that currency isn't in the tables"
  rate              | "that currency has no rate for that day"
  range             | "the price of one unit would be too small or too large"
  missing           | "that vendor has no quote for that item in that week"
  quota             | "there's no room for another vendor in that week"
  busy              | "try again later"
}

// Parses a line into a request. README.md lists the commands.
import time { Date }
import ./amounts { AskedPrice, Money }
import ./names { Name }
import ./rejection { Rejection }
import ./state { Quote, Stall }
import ./trends { Period }
import ./weeks { Week }

pub type Request = login(token: Text) | command(Command) | query(Query)

pub type Command = report(stall: Stall, quote: Quote) | withdraw(stall: Stall, week: Week)

pub type Query =
  | baskets(week: Week)
  | estimates(week: Week)
  | prices(market: Name, week: Week)
  | rises(period: Period)
  | item(item: Name, period: Period)
  | quotes(market: Name, item: Name, week: Week)

// Anyone may read prices, but only staff may write, or see which vendor asks what.
pub fn Request.is_for_staff(self) -> Bool {
  match self {
    :command(_) | :query(:quotes(_, _, _)) => true
    :login(_) | :query(:baskets(_) | :estimates(_) | :prices(_, _) | :rises(_) | :item(_, _)) =>
      false
  }
}

pub fn parse(line: [u8], now: Moment) -> Request {
  text = line.utf8_lossy()
  words = text.words().list()
  command = words.first() else fail Rejection.command
  match (command.upper_ascii()[..], words[1..]) {
    // A token may have spaces in it, so it's the rest of the line.
    ("LOGIN", [_, ..]) => :login(text.trim().trim_prefix(command).trim())
    ("REPORT", [market, vendor, item, price, currency, measure, ..]) => {
      stall = parse_stall(market, vendor, item)
      quote = Quote {
        price: parse_price(price),
        currency: parse_name(currency),
        measure: parse_name(measure),
        day: parse_day(words[7..], now),
      }

      :command(:report(stall, quote))
    }
    ("WITHDRAW", [market, vendor, item, ..]) =>
      :command(:withdraw(parse_stall(market, vendor, item), parse_week(words[4..], now)))
    ("BASKETS", rest) => :query(:baskets(parse_week(rest, now)))
    ("ESTIMATES", rest) => :query(:estimates(parse_week(rest, now)))
    ("PRICES", [market, ..]) => :query(:prices(parse_name(market), parse_week(words[2..], now)))
    ("RISES", [since, ..]) => :query(:rises(parse_period(since, words[2..], now)))
    ("ITEM", [item, since, ..]) =>
      :query(:item(parse_name(item), parse_period(since, words[3..], now)))
    ("QUOTES", [market, item, ..]) =>
      :query(:quotes(parse_name(market), parse_name(item), parse_week(words[3..], now)))
    ("LOGIN" | "REPORT" | "WITHDRAW" | "PRICES" | "RISES" | "ITEM" | "QUOTES", _) =>
      fail Rejection.usage
    else => fail Rejection.command
  }
}

fn parse_week(rest: [Str], now: Moment) -> Week { weeks.of(parse_day(rest, now)) }

fn parse_period(since: Str, rest: [Str], now: Moment) -> Period {
  Period { since: parse_week([since], now), week: parse_week(rest, now) }
}

fn parse_stall(market: Str, vendor: Str, item: Str) -> Stall {
  Stall { market: parse_name(market), vendor: parse_name(vendor), item: parse_name(item) }
}

fn parse_name(word: Str) -> Name { names.read(word) else fail Rejection.name }

fn parse_price(word: Str) -> AskedPrice {
  // Money.read would take the mistyped 1e3 for 1000.
  if not word.bytes.all(c => c is '0'..='9' | '.') { fail Rejection.price }
  AskedPrice.of(Money.read(word) else fail Rejection.price) else fail Rejection.price
}

// Reads the date that may end a command. Without one, it's today in UTC.
fn parse_day(rest: [Str], now: Moment) -> Date {
  match rest {
    [] => time.date(now)
    [word] => {
      day = Date.read(word) else fail Rejection.date
      if not weeks.has_begun_somewhere(day, now) { fail Rejection.future }
      day
    }
    else => fail Rejection.usage
  }
}

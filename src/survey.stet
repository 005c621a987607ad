// One week's prices, worked out from the stored quotes. Nothing here is saved, so a correction to
// a table also corrects the weeks before it.
part proofs/survey

import ./amounts { UnitPrice }
import ./names { Name }
import ./screening { Far, Middle, Reason, Screened }
import ./state { Quote, State }
import ./tables { Tables }
import ./weeks { Week }

// A quote is unconverted if the tables have changed since it arrived, and no longer cover it.
pub type Verdict = counted(UnitPrice) | slip(UnitPrice) | unconverted

pub fn Verdict.word(self) -> Str {
  match self {
    :counted(_) => "counted"
    :slip(_) => "slip"
    :unconverted => "unconverted"
  }
}

pub data Finding { vendor: Name, quote: Quote, verdict: Verdict }

// What one week says of one item in one market. The defaults are for an item that nobody quoted.
pub data Summary {
  price: UnitPrice? = none,
  quoted: Size = 0,       // how many vendors there were
  counted: Size = 0,      // and how many of them count
  aside: Reason? = none,  // if there are quotes, but no price
  far: Far? = none,       // beside the markets' prices in that week
}

pub fn Summary.is_lone(self) -> Bool { @counted == 1 }

pub type Survey {
  pub readonly state: read State,
  pub readonly tables: read Tables,
  pub readonly week: Week,
  across_markets: Map<Name, Middle?> = Map(),  // A cache, which is filled as it's needed.
}
  claim every item, middle in @across_markets {
    screening.stands_for(middle, market_prices(@state, @tables, @week, item))
  }

pub fn Survey.new(state: State, tables: Tables, week: Week) -> Survey {
  claim result.is_of(state, tables, week)

  Survey { state, tables, week }
}

// To tell whether a price is far, this reads every market's quotes of the item. `price` and
// `findings` only do that for a lone vendor, so use those where they're enough.
pub fn Survey.summary(edit self, market: Name, item: Name) -> Summary {
  spec state = old @state
  spec tables = old @tables
  spec week = old @week
  claim @is_of(state, tables, week)
  claim result == summary_of(state, tables, week, market, item)

  quotes = @state.quotes_for(@week, market, item)
  if quotes.is_empty() { return Summary {} }

  asked = converted_prices(@tables, market, item, quotes)
  screened = @screen(item, asked)
  price = screened.median else {
    aside = screening.reason_for_no_price(asked, @middle_for(item, asked))
    return Summary { quoted: quotes.size, aside }
  }

  Summary {
    price,
    quoted: quotes.size,
    counted: asked.count(each_price => screened.is_counted(each_price)),
    far: screening.far(price, @middle_across_markets(item)),
  }
}

pub fn Survey.price(edit self, market: Name, item: Name) -> UnitPrice? {
  claim @is_of(old @state, old @tables, old @week)
  claim result == price_of(@state, @tables, @week, market, item)

  quotes = @state.quotes_for(@week, market, item)
  @screen(item, converted_prices(@tables, market, item, quotes)).median
}

pub fn Survey.findings(edit self, market: Name, item: Name) -> List<Finding> {
  spec state = old @state
  spec tables = old @tables
  spec week = old @week
  spec prices = asked_prices(state, tables, week, market, item)
  spec markets = market_prices(state, tables, week, item)
  claim @is_of(state, tables, week)

  // There's one finding for each vendor who was quoted here that week, and the market's price is
  // the median of just those that are shown as counted.
  claim state.are_its_quotes(
    result.map(finding => (finding.vendor, finding.quote)),
    week,
    market,
    item,
  )
  claim price_of(state, tables, week, market, item)
    == screening.exact_median(counted_prices(result))

  // Those are the quotes that can be converted, and aren't slips.
  claim every finding in result {
    finding.verdict == verdict_on(convert(tables, market, item, finding.quote), prices, markets)
  }

  claim counted_prices(result) == prices_that_count(state, tables, week, market, item)
  claim result.size == state.quotes_for(week, market, item).size

  quotes = @state.quotes_for(@week, market, item)
  converted = quotes.map(((_, quote)) => convert(@tables, market, item, quote))
  asked = converted.filter_map(price => price)
  prove asked == prices by {
    converted_once(quotes, ((_, each)) => convert(tables, market, item, each))
  }

  screened = @screen(item, asked)
  var findings = List<Finding>()
  for at, (vendor, quote) in quotes {
    invariant findings.map(finding => (finding.vendor, finding.quote)) == quotes[..at]
    invariant every finding in findings {
      finding.verdict == verdict_on(convert(tables, market, item, finding.quote), prices, markets)
    }

    invariant counted_prices(findings) == convertible(tables, market, item, quotes[..at])
      .filter(price => screening.counts(price, prices, markets))

    verdict: Verdict = match converted[at] {
      some(price) if screened.is_counted(price) => :counted(price)
      some(price) => :slip(price)
      none => :unconverted
    }

    prove verdict == verdict_on(convert(tables, market, item, quote), prices, markets)
    findings.push(Finding { vendor, quote, verdict })
  }

  findings
}

fn Survey.screen(edit self, item: Name, asked: [UnitPrice]) -> Screened {
  spec markets = market_prices(old @state, old @tables, old @week, item)
  claim @is_of(old @state, old @tables, old @week)
  claim every price in asked {
    result.is_counted(price) == screening.counts(price, asked, markets)
  }

  claim result.median == screening.exact_median(without_slips(asked, markets))

  screening.screen(asked, @middle_for(item, asked))
}

// Only a lone vendor is judged by the markets' prices.
fn Survey.middle_for(edit self, item: Name, asked: [UnitPrice]) -> Middle? {
  if asked.size == 1 { @middle_across_markets(item) } else { none }
}

fn converted_prices(
  tables: Tables,
  market: Name,
  item: Name,
  quotes: [(Name, Quote)],
) -> List<UnitPrice> {
  quotes.filter_map(((_, quote)) => convert(tables, market, item, quote))
}

fn convert(tables: Tables, market: Name, item: Name, quote: Quote) -> UnitPrice? {
  // The other claims share this function with the code, so it has one of its own.
  claim if tables.unit_price(market, item, quote) returns price { result == price }
  claim if tables.unit_price(market, item, quote) fails _ { result is none }

  tables.unit_price(market, item, quote) catch _ { none }
}

// Each market takes part with the price that its own vendors give it.
fn Survey.middle_across_markets(edit self, item: Name) -> Middle? {
  claim @is_of(old @state, old @tables, old @week)
  claim screening.stands_for(result, market_prices(@state, @tables, @week, item))

  if @across_markets.get(item) is some(known) { return known }

  medians =
    @tables.markets.keys().filter_map(market => own_median(@state, @tables, @week, market, item))
  middle = screening.middle_of(medians)
  @across_markets[item] = middle
  middle
}

fn own_median(state: State, tables: Tables, week: Week, market: Name, item: Name) -> UnitPrice? {
  claim result == own_price(state, tables, week, market, item)

  quotes = state.quotes_for(week, market, item)
  screening.screen(converted_prices(tables, market, item, quotes)).median
}

// ## What the claims mean by a price

pub spec fn Survey.is_of(self, state: State, tables: Tables, week: Week) -> Bool {
  identical(@state, state) and identical(@tables, tables) and @week == week
}

pub spec fn summary_of(
  state: State,
  tables: Tables,
  week: Week,
  market: Name,
  item: Name,
) -> Summary {
  Summary {
    price: price_of(state, tables, week, market, item),
    quoted: state.quotes_for(week, market, item).size,
    counted: prices_that_count(state, tables, week, market, item).size,
    aside: reason_of(state, tables, week, market, item),
    far: far_of(state, tables, week, market, item),
  }
}

pub spec fn price_of(
  state: State,
  tables: Tables,
  week: Week,
  market: Name,
  item: Name,
) -> UnitPrice? {
  screening.exact_median(prices_that_count(state, tables, week, market, item))
}

pub spec fn reason_of(
  state: State,
  tables: Tables,
  week: Week,
  market: Name,
  item: Name,
) -> Reason? {
  if state.quotes_for(week, market, item).size == 0 { return none }
  if price_of(state, tables, week, market, item) is not none { return none }
  screening.reason_among(
    asked_prices(state, tables, week, market, item),
    market_prices(state, tables, week, item),
  )
}

pub spec fn far_of(state: State, tables: Tables, week: Week, market: Name, item: Name) -> Far? {
  price = try price_of(state, tables, week, market, item)
  screening.far_among(price, market_prices(state, tables, week, item))
}

pub spec fn prices_that_count(
  state: State,
  tables: Tables,
  week: Week,
  market: Name,
  item: Name,
) -> [UnitPrice] {
  without_slips(
    asked_prices(state, tables, week, market, item),
    market_prices(state, tables, week, item),
  )
}

spec fn asked_prices(
  state: State,
  tables: Tables,
  week: Week,
  market: Name,
  item: Name,
) -> [UnitPrice] {
  convertible(tables, market, item, state.quotes_for(week, market, item))
}

spec fn convertible(
  tables: Tables,
  market: Name,
  item: Name,
  quotes: [(Name, Quote)],
) -> [UnitPrice] {
  quotes.filter_map(((_, quote)) => convert(tables, market, item, quote))
}

spec fn market_prices(state: State, tables: Tables, week: Week, item: Name) -> [UnitPrice] {
  tables.markets.keys().filter_map(market => own_price(state, tables, week, market, item))
}

spec fn own_price(
  state: State,
  tables: Tables,
  week: Week,
  market: Name,
  item: Name,
) -> UnitPrice? {
  screening.exact_median(without_slips(asked_prices(state, tables, week, market, item), []))
}

spec fn without_slips(asked: [UnitPrice], markets: [UnitPrice]) -> [UnitPrice] {
  asked.filter(price => screening.counts(price, asked, markets))
}

spec fn verdict_on(converted: UnitPrice?, asked: [UnitPrice], markets: [UnitPrice]) -> Verdict {
  price = converted else return :unconverted
  if screening.counts(price, asked, markets) { :counted(price) } else { :slip(price) }
}

spec fn counted_prices(findings: [Finding]) -> [UnitPrice] {
  findings.filter_map(finding => if finding.verdict is :counted(price) { price } else { none })
}

// No price is carried over from another week, or borrowed from another market or item.
pub proof fn price_needs_a_quote(
  state: State,
  tables: Tables,
  week: Week,
  market: Name,
  item: Name,
) {
  claim if price_of(state, tables, week, market, item) is not none {
    any vendor: Name { state.quote_of(week, market, item, vendor) is not none }
  }
}

// A market where somebody was quoted never looks like one that nobody went to, or the other way
// around.
pub proof fn quoted_is_priced_or_aside(
  state: State,
  tables: Tables,
  week: Week,
  market: Name,
  item: Name,
) {
  spec is_quoted = any vendor: Name { state.quote_of(week, market, item, vendor) is not none }
  claim (reason_of(state, tables, week, market, item) is not none)
    == (is_quoted and price_of(state, tables, week, market, item) is none)
}

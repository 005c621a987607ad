// One week's prices, worked out from the stored quotes. Nothing here is saved, so a correction to
// a table also corrects the weeks before it.
import ./amounts { UnitPrice }
import ./names { Name }
import ./screening { Middle }
import ./state { Quote, State }
import ./tables { Tables }
import ./weeks { Week }

// A quote is unconverted if the tables have changed since it arrived, and no longer cover it.
pub type Verdict = counted(UnitPrice) | slip(UnitPrice) | unconverted

pub fn Verdict.word(self) -> Str {
  match self {
    :counted(_) => "counted"
    :slip(_) => "slip"
    :unconverted => "unconverted"
  }
}

pub data Finding { vendor: Name, quote: Quote, verdict: Verdict }

// What's known of one item in one market.
pub data MarketPrice { findings: List<Finding>, median: UnitPrice? }

pub type Survey {
  state: read State,
  tables: read Tables,
  week: Week,
  across_markets: Map<Name, Middle?> = Map(),  // A cache, for the items that have a lone vendor.
}

pub fn Survey.new(state: State, tables: Tables, week: Week) -> Survey {
  Survey { state, tables, week }
}

pub fn Survey.price(edit self, market: Name, item: Name) -> MarketPrice {
  quotes = @state.quotes_for(@week, market, item)
  asked = quotes.filter_map(((_, quote)) => @convert(market, item, quote))
  across_markets = if asked.size == 1 { @middle_across_markets(item) } else { none }
  screened = screening.screen(asked, across_markets)

  var findings = List<Finding>(), converted_so_far = 0
  for (vendor, quote) in quotes {
    var verdict = Verdict.unconverted
    if @convert(market, item, quote) is some(price) {
      verdict = if screened.is_counted[converted_so_far] { :counted(price) } else { :slip(price) }
      converted_so_far += 1
    }

    findings.push(Finding { vendor, quote, verdict })
  }

  MarketPrice { findings, median: screened.median }
}

fn Survey.convert(self, market: Name, item: Name, quote: Quote) -> UnitPrice? {
  @tables.unit_price(market, item, quote) catch _ { none }
}

// Each market takes part with the price that its own vendors give it.
fn Survey.middle_across_markets(edit self, item: Name) -> Middle? {
  if @across_markets.get(item) is some(known) { return known }

  var medians = List<UnitPrice>()
  for market in @tables.markets {
    quotes = @state.quotes_for(@week, market, item)
    asked = quotes.filter_map(((_, quote)) => @convert(market, item, quote))
    if screening.screen(asked).median is some(median) { medians.push(median) }
  }

  middle = screening.middle_of(medians)
  @across_markets[item] = middle
  middle
}

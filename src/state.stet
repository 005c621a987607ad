// The stored quotes. A quote is kept as it was sent, in the vendor's own currency and measure.
import time { Date }
import server/saved_state
import server/store
import ./amounts { AskedPrice }
import ./names { Name }
import ./rejection { Rejection }
import ./weeks { Week }

// These quotas bound the work of one query.
const max_vendors = 200  // for one item in one market in one week
const max_quotes_per_week = 200_000

pub data Quote { day: Date, price: AskedPrice, currency: Name, measure: Name }

// One vendor's offer of one item.
pub data Stall { market: Name, vendor: Name, item: Name }

// The week's Monday, the item, the market and the vendor. So a vendor has room for only one quote
// for an item in a week.
type QuoteKey = (Date, Name, Name, Name)

pub type State { quotes: store.Table<QuoteKey, Quote> = store.Table() }

pub State is store.Tables

pub fn State.new() -> State { State {} }

pub const database = saved_state.Database<State>.new()

pub State is saved_state.Stored {
  // This runs after every change, and nothing is saved if a rule is broken.
  fn rules(before: State, after: State, edit tx: saved_state.Tx) {
    is_in_its_week = after.quotes.all_changes(
      before.quotes,
      (key, _, new_quote) => if new_quote is some(quote) {
        quote.day.monday() == key.0
      } else {
        true
      },
    )
    kept_in_its_week = tx.keeps_rule("a quote is filed under the week of its day", is_in_its_week)
    proved require kept_in_its_week
  }
}

fn key_of(stall: Stall, week: Week) -> QuoteKey {
  (week.value, stall.item, stall.market, stall.vendor)
}

// Keeps the vendor's latest quote of the week. Of two on the same day, that's the one that arrived
// last. Returns false if the vendor already has a quote from a later day.
pub fn State.record(edit self, stall: Stall, quote: Quote) -> Bool fails Rejection {
  spec own_key = (quote.day.monday(), stall.item, stall.market, stall.vendor)
  spec earlier = (old @quotes).row(own_key)

  // Quoting a vendor again never adds a quote, and nobody else's is touched.
  claim @quotes.differs_only_at(old @quotes, own_key)
  claim if earlier is some(known) {
    succeeds
      and result == (known.day <= quote.day)
      and @quotes.row(own_key) == if result { quote } else { known }
  } else if succeeds {
    result and @quotes.row(own_key) == quote
  }

  // A new vendor is taken just while there's room, and a refusal changes nothing.
  claim if earlier is none {
    succeeds == (old self).is_under_quota(stall, quote.day.monday())
  }

  claim if fails { fails :quota and identical(self, old self) }

  key = key_of(stall, weeks.of(quote.day))
  if @quotes.get(key) is some(known) {
    if known.day > quote.day { return false }
  } else if not @has_room_for(key) {
    fail Rejection.quota
  }

  @quotes.put(key, quote)
  true
}

// Removes a quote that sending it again can't correct, such as one under a misspelled vendor.
pub fn State.withdraw(edit self, stall: Stall, week: Week) fails Rejection {
  spec own_key = (week.value, stall.item, stall.market, stall.vendor)

  // That quote goes, and no other. It's only refused if there's no such quote.
  claim @quotes.differs_only_at(old @quotes, own_key) and @quotes.row(own_key) is none
  claim if (old @quotes).row(own_key) is none { fails :missing } else { succeeds }

  key = key_of(stall, week)
  if not @quotes.has(key) { fail Rejection.missing }
  @quotes.remove(key)
}

fn State.has_room_for(self, key: QuoteKey) -> Bool {
  (monday, item, market, _) = key
  @quotes.count_under((monday, item, market)) < max_vendors
    and @quotes.count_under(monday) < max_quotes_per_week
}

// This has the limits from README.md, and not the constants that it checks.
pub spec fn State.is_under_quota(self, stall: Stall, monday: Date) -> Bool {
  @quotes.count_in(:under((monday, stall.item, stall.market))) < 200
    and @quotes.count_in(:under(monday)) < 200_000
}

// Returns each vendor's quote, in the order of their names.
pub fn State.quotes_for(self, week: Week, market: Name, item: Name) -> List<(Name, Quote)> {
  claim @are_its_quotes(result, week, market, item)

  rows = @quotes.all().under((week.value, item, market)).to_list()
  prove every (key, _) in rows { prefix_of(week, market, item).covers(key) }
  prove every (key, _) in rows { key == (week.value, item, market, key.3) } by {
    prefix_fixes_key(week, market, item, key)
  }

  prove rows.all_distinct(row => row.0)

  spec all_rows = rows
  var quotes = List<(Name, Quote)>()
  for at, ((_, _, _, vendor), quote) in take rows {
    invariant quotes == all_rows[..at].map(((key, value)) => (key.3, value))

    quotes.push((vendor, quote))
  }

  quotes
}

// No vendor comes twice, each quote is that vendor's for this week, market and item, and none is
// left out.
pub spec fn State.are_its_quotes(
  self,
  listed: [(Name, Quote)],
  week: Week,
  market: Name,
  item: Name,
) -> Bool {
  listed.all_distinct(((vendor, _)) => vendor)
    and (every (vendor, quote) in listed { @quote_of(week, market, item, vendor) == quote })
    and every vendor: Name {
      if @quote_of(week, market, item, vendor) is some(quote) { listed.has((vendor, quote)) }
    }
}

pub spec fn State.quote_of(self, week: Week, market: Name, item: Name, vendor: Name) -> Quote? {
  @quotes.row((week.value, item, market, vendor))
}

pub spec fn State.differs_only_at(self, was: State, stall: Stall, week: Week) -> Bool {
  @quotes.differs_only_at(was.quotes, (week.value, stall.item, stall.market, stall.vendor))
}

// Each market has the same quotes for each item in each week, whichever vendors they're under.
pub spec fn State.differs_only_in_names(self, other: State) -> Bool {
  every week: Week, market: Name, item: Name {
    is_permutation(@unnamed_quotes(week, market, item), other.unnamed_quotes(week, market, item))
  }
}

pub spec fn State.unnamed_quotes(self, week: Week, market: Name, item: Name) -> [Quote] {
  @quotes_for(week, market, item).map(((_, quote)) => quote)
}

// ## Lemmas

spec fn prefix_of(week: Week, market: Name, item: Name) -> store.Prefix<QuoteKey> {
  (week.value, item, market)
}

// The store compares dates by their day numbers.
proof fn prefix_fixes_key(week: Week, market: Name, item: Name, key: QuoteKey) {
  require prefix_of(week, market, item).covers(key)
  claim key == (week.value, item, market, key.3)

  time.epoch_day_round_trip(key.0)
  time.epoch_day_round_trip(week.value)
}

// The commands that write. Each edits a draft of the State, and returns the reply.
import ./amounts
import ./protocol { Command }
import ./rejection { Rejection }
import ./state { Quote, Stall, State }
import ./survey { Survey }
import ./tables { Tables }
import ./weeks

pub fn run(edit state: State, tables: Tables, command: Command) -> Text fails Rejection {
  claim if fails { identical(state, old state) }

  // A report that the tables cover is taken if there's room, and is then the vendor's one quote for
  // its week, unless they have a later one.
  claim if command is :report(stall, quote) {
    week = weeks.of(quote.day)
    earlier = held(old state, stall, week)
    state.differs_only_at(old state, stall, week)
      and succeeds
        == (is_covered(tables, stall, quote)
          and (earlier is not none or (old state).is_under_quota(stall, week.value)))
      and if succeeds {
        held(state, stall, week)
          == if earlier is some(known) and known.day > quote.day { known } else { quote }
      }
  }

  // A withdrawal needs nothing from the tables, so an unconverted quote can be removed too.
  claim if command is :withdraw(stall, week) {
    state.differs_only_at(old state, stall, week)
      and held(state, stall, week) is none
      and succeeds == (held(old state, stall, week) is not none)
  }

  match command {
    :report(stall, quote) => report(edit state, tables, stall, quote)
    :withdraw(stall, week) => {
      state.withdraw(stall, week)
      "OK withdrawn week={week}"
    }
  }
}

// The reply shows how the report was understood, so that staff can correct it while they're still
// at the market.
fn report(edit state: State, tables: Tables, stall: Stall, quote: Quote) -> Text {
  tables.check_market(stall.market)
  item = tables.item(stall.item)
  price = amounts.unit_price_text(tables.unit_price(stall.market, stall.item, quote))
  week = weeks.of(quote.day)

  is_latest = state.record(stall, quote)
  status = if is_latest { standing(state, tables, stall, week) } else { "superseded" }
  "OK {status} week={week} price={price} unit={tables.price_unit(item)}"
}

fn standing(state: State, tables: Tables, stall: Stall, week: weeks.Week) -> Str {
  var this_week = Survey(state, tables, week)
  findings = this_week.findings(stall.market, stall.item)
  own = findings.first_where(finding => finding.vendor == stall.vendor)
    else panic("the quote has just been recorded")
  own.verdict.word()
}

spec fn held(state: State, stall: Stall, week: weeks.Week) -> Quote? {
  state.quote_of(week, stall.market, stall.item, stall.vendor)
}

spec fn is_covered(tables: Tables, stall: Stall, quote: Quote) -> Bool {
  tables.markets.has(stall.market)
    and tables.basket.has(stall.item)
    and tables.unit_price(stall.market, stall.item, quote) succeeds
}

// The commands that write. Each edits a draft of the State, and returns the reply.
import ./amounts
import ./protocol { Command }
import ./state { Quote, Stall, State }
import ./survey { Survey }
import ./tables { Tables }
import ./weeks

pub fn run(edit state: State, tables: Tables, command: Command) -> Text {
  match command {
    :report(stall, quote) => report(edit state, tables, stall, quote)
    :withdraw(stall, week) => {
      state.withdraw(stall, week)
      "OK withdrawn week={week}"
    }
  }
}

// The reply shows how the report was understood, so that staff can correct it while they're still
// at the market.
fn report(edit state: State, tables: Tables, stall: Stall, quote: Quote) -> Text {
  tables.check_market(stall.market)
  item = tables.item(stall.item)
  price = amounts.unit_price_text(tables.unit_price(stall.market, stall.item, quote))
  week = weeks.of(quote.day)

  is_latest = state.record(stall, quote)
  status = if is_latest { standing(state, tables, stall, week) } else { "superseded" }
  "OK {status} week={week} price={price} unit={tables.price_unit(item)}"
}

fn standing(state: State, tables: Tables, stall: Stall, week: weeks.Week) -> Str {
  var this_week = Survey(state, tables, week)
  findings = this_week.price(stall.market, stall.item).findings
  own = findings.first_where(finding => finding.vendor == stall.vendor)
    else panic("the quote has just been recorded")
  own.verdict.word()
}

// Proves that a buyer's replies give away nothing about vendors' names. Nothing calls this code.
import ./comparison
import ./protocol { Query, Request }
import ./queries
import ./rejection { Rejection }
import ./state { State }
import ./tables { Tables }

type Outcome = replied(Text) | refused(Rejection)

fn outcome_of(state: State, tables: Tables, query: Query) -> Outcome {
  :replied(queries.run(state, tables, query) catch reason { return :refused(reason) })
}

// Whatever the vendors are called, and so in whatever order they're stored, any query that doesn't
// need a LOGIN gets the same reply, or the same refusal.
pub fn names_change_no_reply(a: State, b: State, tables: Tables, query: Query) -> Bool
    fails nothing {
  claim if a.differs_only_in_names(b) { result }

  if Request.query(query).is_for_staff() { return true }
  proof if a.differs_only_in_names(b) {
    match query {
      :baskets(week) => comparison.ranking_ignores_names(a, b, tables, week)
      :prices(market, week) => comparison.item_prices_ignore_names(a, b, tables, market, week)
      else => {}
    }
  }

  outcome_of(a, tables, query) == outcome_of(b, tables, query)
}

// Proves that a buyer's replies give away nothing about vendors' names.
import ./comparison
import ./names { Name }
import ./protocol { Query, Request }
import ./queries
import ./rejection { Rejection }
import ./state { State }
import ./tables { Tables }
import ./weeks { Week }

type Outcome = replied(Text) | refused(Rejection)

fn outcome_of(state: State, tables: Tables, query: Query) -> Outcome fails nothing {
  :replied(queries.run(state, tables, query) catch reason { return :refused(reason) })
}

// Whatever the vendors are called, and so in whatever order they're stored, any query that doesn't
// need a LOGIN gets the same reply, or the same refusal.
pub proof fn names_change_no_reply(a: State, b: State, tables: Tables, query: Query) {
  require a.differs_only_in_names(b), not Request.query(query).is_for_staff()
  claim outcome_of(a, tables, query) == outcome_of(b, tables, query)

  if query is :baskets(week) { baskets_ignore_names(a, b, tables, week) }
  if query is :prices(market, week) { prices_ignore_names(a, b, tables, market, week) }
}

proof fn baskets_ignore_names(a: State, b: State, tables: Tables, week: Week) {
  require a.differs_only_in_names(b)
  claim outcome_of(a, tables, :baskets(week)) == outcome_of(b, tables, :baskets(week))

  comparison.ranking_ignores_names(a, b, tables, week)
}

proof fn prices_ignore_names(a: State, b: State, tables: Tables, market: Name, week: Week) {
  require a.differs_only_in_names(b)
  claim outcome_of(a, tables, :prices(market, week)) == outcome_of(b, tables, :prices(market, week))

  comparison.item_prices_ignore_names(a, b, tables, market, week)
}

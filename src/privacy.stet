// Proves that a buyer's replies give away nothing about vendors' names.
import ./comparison
import ./names { Name }
import ./protocol { Query, Request }
import ./queries
import ./rejection { Rejection }
import ./rises
import ./state { State }
import ./tables { Tables }
import ./trends { Period }
import ./weeks { Week }

type Outcome = replied(Text) | refused(Rejection)

fn outcome_of(state: State, tables: Tables, query: Query) -> Outcome fails nothing {
  :replied(queries.run(state, tables, query) catch reason { return :refused(reason) })
}

// Whatever the vendors are called, and so in whatever order they're stored, any query that doesn't
// need a LOGIN gets the same reply, or the same refusal.
pub proof fn names_change_no_reply(a: State, b: State, tables: Tables, query: Query) {
  require a.differs_only_in_names(b), not Request.query(query).is_for_staff()
  claim if outcome_of(a, tables, query) returns first
      and outcome_of(b, tables, query) returns second {
    first == second
  }

  // Each open query has its lemma. The prover can do without some, but only by a longer search.
  if query is :baskets(week) { baskets_ignore_names(a, b, tables, week) }
  if query is :estimates(week) { estimates_ignore_names(a, b, tables, week) }
  if query is :prices(market, week) { prices_ignore_names(a, b, tables, market, week) }
  if query is :rises(period) { rises_ignore_names(a, b, tables, period) }
  if query is :item(name, period) { item_ignores_names(a, b, tables, name, period) }
}

proof fn baskets_ignore_names(a: State, b: State, tables: Tables, week: Week) {
  require a.differs_only_in_names(b)
  claim if outcome_of(a, tables, :baskets(week)) returns first
      and outcome_of(b, tables, :baskets(week)) returns second {
    first == second
  }

  comparison.ranking_ignores_names(a, b, tables, week, :left_open)
}

proof fn estimates_ignore_names(a: State, b: State, tables: Tables, week: Week) {
  require a.differs_only_in_names(b)
  claim if outcome_of(a, tables, :estimates(week)) returns first
      and outcome_of(b, tables, :estimates(week)) returns second {
    first == second
  }

  comparison.ranking_ignores_names(a, b, tables, week, :filled)
}

proof fn prices_ignore_names(a: State, b: State, tables: Tables, market: Name, week: Week) {
  require a.differs_only_in_names(b)
  claim if outcome_of(a, tables, :prices(market, week)) returns first
      and outcome_of(b, tables, :prices(market, week)) returns second {
    first == second
  }

  comparison.item_prices_ignore_names(a, b, tables, market, week)
}

proof fn rises_ignore_names(a: State, b: State, tables: Tables, period: Period) {
  require a.differs_only_in_names(b)
  claim if outcome_of(a, tables, :rises(period)) returns first
      and outcome_of(b, tables, :rises(period)) returns second {
    first == second
  }

  rises.ranking_ignores_names(a, b, tables, tables.basket.values(), period)
}

proof fn item_ignores_names(a: State, b: State, tables: Tables, name: Name, period: Period) {
  require a.differs_only_in_names(b)
  claim if outcome_of(a, tables, :item(name, period)) returns first
      and outcome_of(b, tables, :item(name, period)) returns second {
    first == second
  }

  if tables.basket.get(name) is some(item) {
    rises.ranking_ignores_names(a, b, tables, [item], period)
  }
}

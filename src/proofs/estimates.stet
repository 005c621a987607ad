// The lemmas of estimates.stet. The first is a step toward the claim in privacy.stet.
part of estimates

pub proof fn ranking_ignores_names(a: State, b: State, tables: Tables, week: Week) {
  require a.differs_only_in_names(b)
  claim if ranking(a, tables, week) returns first and ranking(b, tables, week) returns second {
    first == second
  }

  comparison.all_baskets_ignore_names(a, b, tables, week)
}

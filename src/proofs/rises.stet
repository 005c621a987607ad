// The lemmas of rises.stet. The first is a step toward the claim in privacy.stet.
part of rises

pub proof fn ranking_ignores_names(
  a: State,
  b: State,
  tables: Tables,
  items: [Item],
  period: Period,
) {
  require a.differs_only_in_names(b)
  claim if ranking(a, tables, items, period) returns first
      and ranking(b, tables, items, period) returns second {
    first == second
  }

  prove every market: Name {
    trends.trends_of(a, tables, period, market, items)
      == trends.trends_of(b, tables, period, market, items)
  } by {
    trends.trends_ignore_names(a, b, tables, period, market, items)
  }

  prove if all_rises(a, tables, items, period) returns first
      and all_rises(b, tables, items, period) returns second {
    (every at, rise in first { identical(rise, second[at]) }) and identical(first, second)
  }
}

proof fn pairs_of_all(all: [Rise]) {
  claim all.flat_map(rise => pairs_of(rise.trends))
    == pairs_of(all.flat_map(rise => rise.trends[..]))

  if all.size > 0 { pairs_of_all(all[..all.size - 1]) }
}

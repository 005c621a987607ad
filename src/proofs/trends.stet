// The lemmas of trends.stet. Most are steps toward the claim in privacy.stet.
part of trends

pub proof fn trends_ignore_names(
  a: State,
  b: State,
  tables: Tables,
  period: Period,
  market: Name,
  items: [Item],
) {
  require a.differs_only_in_names(b)
  claim trends_of(a, tables, period, market, items) == trends_of(b, tables, period, market, items)

  prove every item in items {
    baseline_of(a, tables, period, market, item.name)
        == baseline_of(b, tables, period, market, item.name)
      and newest_of(a, tables, period, market, item.name)
        == newest_of(b, tables, period, market, item.name)
  } by {
    both_prices_ignore_names(a, b, tables, period, market, item.name)
  }
}

proof fn both_prices_ignore_names(
  a: State,
  b: State,
  tables: Tables,
  period: Period,
  market: Name,
  item: Name,
) {
  require a.differs_only_in_names(b)
  claim baseline_of(a, tables, period, market, item) == baseline_of(b, tables, period, market, item)
  claim newest_of(a, tables, period, market, item) == newest_of(b, tables, period, market, item)

  prove every week: Week {
    survey.summary_of(a, tables, week, market, item)
      == survey.summary_of(b, tables, week, market, item)
  } by {
    survey.summary_ignores_names(a, b, tables, week, market, item)
  }
}

proof fn recent_weeks_have_no_gap(period: Period) {
  claim weeks_of_latest(period).size <= 3
  claim every back, week in weeks_of_latest(period) {
    time.epoch_day(week.value) == time.epoch_day(period.week.value) - 7 * back
  }
}

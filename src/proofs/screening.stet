// The lemmas of screening.stet.
part of screening

proof fn rounding_is_within_leeway(cheap: Offer, dear: Offer, least: Int, most: Int) {
  require dear.is_within(3, cheap), cheap.converted() == least, dear.converted() == most
  claim not is_over(most, 3, least)

  order_of_fractions(
    2 * most - 1,
    200_000_000_000_000 * dear.asked.units,
    dear.rate.units * dear.size.units,
    600_000_000_000_000 * cheap.asked.units,
    cheap.rate.units * cheap.size.units,
    3 * (2 * least + 1),
  )
}

// If low <= a/b <= c/d <= high, then low <= high.
proof fn order_of_fractions(low: Int, a: Int, b: Int, c: Int, d: Int, high: Int) {
  require b > 0, d > 0, low * b <= a, a * d <= c * b, c <= high * d
  claim low <= high
}

pub proof fn order_is_ignored(a: [UnitPrice], b: [UnitPrice], markets: [UnitPrice]) {
  require is_permutation(a, b)

  spec first = a.filter(price => counts(price, a, markets))
  spec second = b.filter(price => counts(price, b, markets))
  claim first.size == second.size and exact_median(first) == exact_median(second)

  prove every price in b { counts(price, a, markets) == counts(price, b, markets) }
  permutation_filter(a, b, price => counts(price, a, markets))
  prove is_permutation(first, second)
}

proof fn near_means_no_slip(asked: [UnitPrice], middle: Middle, price: UnitPrice) {
  require is_middle_of(middle, asked)
  claim middle.is_near(price, vendor_tolerance) == not is_slip(price, asked)
}

proof fn majority_has_no_slip(asked: [UnitPrice], least: Int, most: Int) {
  require asked.size <= Size.max_items(), not is_over(most, 3, least)
  claim if most_ask(asked, least, most) {
    every i, price in asked {
      if least <= price <= most { screen(asked).is_counted[i] }
    }
  }
}

// Both middles are among the majority's prices, so none of those is set aside.
proof fn majority_is_counted(asked: [UnitPrice], middle: Middle, least: Int, most: Int) {
  require is_middle_of(middle, asked)
  claim if most_agree(asked, least, most) {
    most_agree(asked.filter(price => middle.is_near(price, vendor_tolerance)), least, most)
  }

  counts_overlap(asked, price => least <= price <= most, price => price <= middle.low)
}

proof fn majority_holds_median(prices: [UnitPrice], median: Int, least: Int, most: Int) {
  require is_median_of(median, prices)
  claim if most_agree(prices, least, most) { least <= median <= most }
}

proof fn majority_holds_middles(asked: [UnitPrice], middle: Middle, least: Int, most: Int) {
  require is_middle_of(middle, asked)
  claim if most_ask(asked, least, most) { least <= middle.low and middle.high <= most }
}

proof fn median_is_near(counted: [UnitPrice], median: UnitPrice, middle: Middle) {
  require counted.size > 0, is_median_of(median, counted)
  require every price in counted { middle.is_near(price, vendor_tolerance) }
  claim middle.is_near(median, vendor_tolerance)
}

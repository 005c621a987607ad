// The lemmas of screening.stet.
part of screening

proof fn rounding_is_within_leeway(cheap: Offer, dear: Offer, least: Int, most: Int) {
  require dear.is_within(3, cheap), cheap.converted() == least, dear.converted() == most
  claim not is_over(most, 3, least)

  order_of_fractions(
    2 * most - 1,
    200_000_000_000_000 * dear.asked.units,
    dear.rate.units * dear.size.units,
    600_000_000_000_000 * cheap.asked.units,
    cheap.rate.units * cheap.size.units,
    3 * (2 * least + 1),
  )
}

// If low <= a/b <= c/d <= high, then low <= high.
proof fn order_of_fractions(low: Int, a: Int, b: Int, c: Int, d: Int, high: Int) {
  require b > 0, d > 0, low * b <= a, a * d <= c * b, c <= high * d
  claim low <= high
}

pub proof fn order_is_ignored(a: [UnitPrice], b: [UnitPrice], markets: [UnitPrice]) {
  require is_permutation(a, b)

  spec first = a.filter(price => counts(price, a, markets))
  spec second = b.filter(price => counts(price, b, markets))
  claim first.size == second.size and exact_median(first) == exact_median(second)

  prove every price in b { counts(price, a, markets) == counts(price, b, markets) }
  permutation_filter(a, b, price => counts(price, a, markets))
  prove is_permutation(first, second)
}

proof fn near_means_counted(asked: [UnitPrice], middle: Middle) {
  require is_middle_of(middle, asked)
  claim every markets: List<UnitPrice> {
    if asked.size != 1 or markets.size == 0 {
      (every price in asked {
        middle.is_near(price, vendor_tolerance) == counts(price, asked, markets)
      })
        and asked.filter(price => middle.is_near(price, vendor_tolerance))
          == asked.filter(price => counts(price, asked, markets))
    }
  }

  prove every price in asked {
    middle.is_near(price, vendor_tolerance) == not is_slip(price, asked)
  }
}

proof fn majority_has_no_slip(asked: [UnitPrice], least: Int, most: Int) {
  require asked.size <= Size.max_items(), not is_over(most, 3, least)
  claim if most_ask(asked, least, most) {
    every price in asked {
      if least <= price <= most { screen(asked).is_counted(price) }
    }
  }
}

proof fn majority_holds_price(asked: [UnitPrice], middle: Middle, median: UnitPrice?) {
  spec counted = asked.filter(price => middle.is_near(price, vendor_tolerance))

  require is_middle_of(middle, asked), (median is none) == (counted.size == 0)
  require if median is some(found) { is_median_of(found, counted) }

  claim every least: Int, most: Int {
    if most_agree(asked, least, most) { median is some(found) and least <= found <= most }
  } by {
    // The majority survives the screening, and is then still a majority.
    majority_is_counted(asked, middle, least, most)
    if median is some(found) { majority_holds_median(counted, found, least, most) }
  }

  claim every least: Int, most: Int {
    if median is some(found) and most_ask(asked, least, most) {
      not is_over(least, 3, found) and not is_over(found, 3, most)
    }
  } by {
    majority_holds_middles(asked, middle, least, most)
    if median is some(found) { median_is_near(counted, found, middle) }
  }
}

// Both middles are among the majority's prices, so none of those is set aside.
proof fn majority_is_counted(asked: [UnitPrice], middle: Middle, least: Int, most: Int) {
  require is_middle_of(middle, asked)
  claim if most_agree(asked, least, most) {
    most_agree(asked.filter(price => middle.is_near(price, vendor_tolerance)), least, most)
  }

  counts_overlap(asked, price => least <= price <= most, price => price <= middle.low)
}

proof fn majority_holds_median(prices: [UnitPrice], median: Int, least: Int, most: Int) {
  require is_median_of(median, prices)
  claim if most_agree(prices, least, most) { least <= median <= most }
}

proof fn majority_holds_middles(asked: [UnitPrice], middle: Middle, least: Int, most: Int) {
  require is_middle_of(middle, asked)
  claim if most_ask(asked, least, most) { least <= middle.low and middle.high <= most }
}

proof fn median_is_near(counted: [UnitPrice], median: UnitPrice, middle: Middle) {
  require counted.size > 0, is_median_of(median, counted)
  require every price in counted { middle.is_near(price, vendor_tolerance) }
  claim middle.is_near(median, vendor_tolerance)
}

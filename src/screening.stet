// Sets aside likely slips, and takes the median of the prices that are left.
must not panic

part proofs/screening

import ./amounts { AskedPrice, Quantity, Rate, UnitPrice }

// How many times dearer or cheaper than the rest a price may be. Both are well under the factor of
// 10 that a misplaced digit makes. Markets differ more than the vendors in one market do.
type Tolerance = Int where 1 <= it <= 9
const vendor_tolerance: Tolerance = 3
const market_tolerance: Tolerance = 5

// Prices and medians are rounded to millionths, which can take a price that's just at a limit this
// many millionths past it.
const leeway = 3

// The two middle prices of a list, which are the same one if its size is odd.
pub data Middle { low: UnitPrice, high: UnitPrice }

pub fn middle_of(prices: [UnitPrice]) -> Middle? {
  claim (result is none) == prices.is_empty()
  claim if result is some(middle) { is_middle_of(middle, prices) }

  if prices.is_empty() { return none }
  ascending = prices.sorted()
  Middle { low: ascending[(prices.size - 1) / 2], high: ascending[prices.size / 2] }
}

spec fn is_middle_of(middle: Middle, prices: [UnitPrice]) -> Bool {
  middle.low <= middle.high
    and 2 * prices.count(price => price < middle.low) < prices.size
    and 2 * prices.count(price => price <= middle.low) >= prices.size
    and 2 * prices.count(price => price > middle.high) < prices.size
    and 2 * prices.count(price => price >= middle.high) >= prices.size
}

// Halfway between the two middles, where half of a millionth is rounded up.
pub fn median_of(prices: [UnitPrice]) -> UnitPrice? {
  claim (result is none) == prices.is_empty()
  claim if result is some(median) { is_median_of(median, prices) }
  claim result == exact_median(prices)

  middle = try middle_of(prices)
  median = (middle.low + middle.high + 1) / 2
  median
}

pub spec fn exact_median(prices: [UnitPrice]) -> UnitPrice? {
  opaque
  if prices.size == 0 { return none }
  ascending = prices.sorted()
  (ascending[(prices.size - 1) / 2] + ascending[prices.size / 2] + 1) / 2
}

spec fn is_median_of(median: Int, prices: [UnitPrice]) -> Bool {
  2 * prices.count(price => price < median) <= prices.size
    and 2 * prices.count(price => price > median) <= prices.size
}

// A price has to be near both middles. Being near their average wouldn't do, since of 100 and a
// mistyped 1000, that would keep the slip and set aside the true price.
fn Middle.is_near(self, price: UnitPrice, tolerance: Tolerance) -> Bool {
  not is_too_high(price, self, tolerance) and not is_too_low(price, self, tolerance)
}

fn is_too_high(price: UnitPrice, middle: Middle, tolerance: Tolerance) -> Bool {
  price > tolerance * middle.low + leeway
}

fn is_too_low(price: UnitPrice, middle: Middle, tolerance: Tolerance) -> Bool {
  tolerance * price + leeway < middle.high
}

// What came of the prices that a market's vendors ask for one item.
pub type Screened {
  middle: Middle?,  // what they were judged by, unless there were none
  tolerance: Tolerance,
  pub readonly median: UnitPrice?,  // of those that count
}

pub fn Screened.is_counted(self, price: UnitPrice) -> Bool {
  @middle is some(middle) and middle.is_near(price, @tolerance)
}

// `asked` has one price for each vendor. A lone vendor has no neighbors to be compared with, and is
// compared with the middle of all the markets' prices instead, if that's given.
pub fn screen(asked: [UnitPrice], across_markets: Middle? = none) -> Screened {
  // Each verdict and the price are exactly as README.md describes.
  claim every markets: List<UnitPrice> {
    if asked.size != 1 or stands_for(across_markets, markets) {
      (every price in asked { result.is_counted(price) == counts(price, asked, markets) })
        and result.median == exact_median(asked.filter(price => counts(price, asked, markets)))
    }
  }

  // If most vendors roughly agree, the market has a price, and the rest can't drag it outside
  // what those ask.
  claim every least: Int, most: Int {
    if asked.size > 1 and most_agree(asked, least, most) {
      result.median is some(median) and least <= median <= most
    }
  }

  // However they disagree, the rest can't drag it more than three times outside what most ask.
  claim every least: Int, most: Int {
    if result.median is some(median) and most_ask(asked, least, most) {
      not is_over(least, 3, median) and not is_over(median, 3, most)
    }
  }

  if asked.size == 1 and across_markets is some(middle) {
    median = if middle.is_near(asked[0], market_tolerance) { asked[0] } else { none }
    return Screened { middle, tolerance: market_tolerance, median }
  }

  middle = middle_of(asked)
    else return Screened { middle: none, tolerance: vendor_tolerance, median: none }
  median = median_of(asked.filter(price => middle.is_near(price, vendor_tolerance)))
  proof near_means_counted(asked, middle)
  proof majority_holds_price(asked, middle, median)
  Screened { middle, tolerance: vendor_tolerance, median }
}

// Whether one of the prices that are `asked` in a market counts. `markets` has all the markets'
// prices, and a lone vendor is counted if there are none.
pub spec fn counts(price: Int, asked: [UnitPrice], markets: [UnitPrice]) -> Bool {
  opaque
  if asked.size == 1 {
    markets.size == 0 or not is_outlier(price, markets, 5)
  } else {
    not is_slip(price, asked)
  }
}

spec fn is_slip(price: Int, asked: [UnitPrice]) -> Bool { is_outlier(price, asked, 3) }

// Over that many times what at least half of the prices are, or under that part of it. A quote
// that's an outlier is a slip, and a market's price that's one is far.
spec fn is_outlier(price: Int, prices: [UnitPrice], times: Int) -> Bool {
  is_high_outlier(price, prices, times) or is_low_outlier(price, prices, times)
}

spec fn is_high_outlier(price: Int, prices: [UnitPrice], times: Int) -> Bool {
  2 * prices.count(other => is_over(price, times, other)) >= prices.size
}

spec fn is_low_outlier(price: Int, prices: [UnitPrice], times: Int) -> Bool {
  2 * prices.count(other => is_over(other, times, price)) >= prices.size
}

// This has the leeway from README.md, and not the constant that it checks.
spec fn is_over(price: Int, times: Int, other: Int) -> Bool { price > times * other + 3 }

pub spec fn stands_for(middle: Middle?, prices: [UnitPrice]) -> Bool {
  if middle is some(known) { is_middle_of(known, prices) } else { prices.size == 0 }
}

// More than half of the vendors ask from `least` to `most`, which is no more than three times that.
spec fn most_agree(asked: [UnitPrice], least: Int, most: Int) -> Bool {
  not is_over(most, 3, least) and most_ask(asked, least, most)
}

spec fn most_ask(asked: [UnitPrice], least: Int, most: Int) -> Bool {
  2 * asked.count(price => least <= price <= most) > asked.size
}

// ## Why there's no price

pub type Reason = high | low | split | unconverted

// For a market that has quotes, where `screen` gave no price for the same arguments.
pub fn reason_for_no_price(asked: [UnitPrice], across_markets: Middle?) -> Reason {
  claim every markets: List<UnitPrice> {
    if asked.size != 1 or stands_for(across_markets, markets) {
      result == reason_among(asked, markets)
    }
  }

  if asked.is_empty() { return :unconverted }
  if asked.size > 1 { return :split }

  is_dear = across_markets is some(middle) and is_too_high(asked[0], middle, market_tolerance)
  if is_dear { :high } else { :low }
}

pub spec fn reason_among(asked: [UnitPrice], markets: [UnitPrice]) -> Reason {
  match asked.size {
    0 => :unconverted
    1 => if markets.size > 0 and is_high_outlier(asked[0], markets, 5) { :high } else { :low }
    else => :split
  }
}

// Where nothing counts, the reason that buyers are given is so.
pub proof fn reason_is_true(asked: [UnitPrice], markets: [UnitPrice]) {
  require every price in asked { not counts(price, asked, markets) }
  claim match reason_among(asked, markets) {
    :high => asked.size == 1 and is_high_outlier(asked[0], markets, 5)
    :low => asked.size == 1 and is_low_outlier(asked[0], markets, 5)
    :split => asked.size > 1 and every price in asked { is_slip(price, asked) }
    :unconverted => asked.size == 0
  }
}

// ## Far prices

pub type Far = high | low

// Gives a market's price the test that a lone vendor's has to pass. Vendors who agree may be right
// after a flood, so a price that fails still counts, and buyers are only warned.
pub fn far(price: UnitPrice, across_markets: Middle?) -> Far? {
  claim every markets: List<UnitPrice> {
    if stands_for(across_markets, markets) { result == far_among(price, markets) }
  }

  middle = try across_markets
  if is_too_high(price, middle, market_tolerance) { return :high }
  if is_too_low(price, middle, market_tolerance) { :low } else { none }
}

pub spec fn far_among(price: Int, markets: [UnitPrice]) -> Far? {
  opaque
  if markets.size == 0 { return none }
  if is_high_outlier(price, markets, 5) { return :high }
  if is_low_outlier(price, markets, 5) { :low } else { none }
}

// Whatever the other markets' prices are, one that's over five times outside what most have is
// never unmarked. And if most are within five times of each other, none of those gets a false
// alarm.
pub proof fn most_markets_decide_what_is_far(
  price: Int,
  markets: [UnitPrice],
  least: Int,
  most: Int,
) {
  require most_ask(markets, least, most)
  claim if is_over(price, 5, most) { far_among(price, markets) == :high }
  claim if is_over(least, 5, price) { far_among(price, markets) == :low }
  claim if least <= price <= most <= 5 * least { far_among(price, markets) is none }
}

// ## Rounding

// A quote, with the rate and the size that convert it.
pub data Offer { asked: AskedPrice, rate: Rate, size: Quantity }

fn Offer.converted(self) -> UnitPrice? { amounts.unit_price(@asked, @rate, @size) }

// This compares what the two really cost for the same amount, with nothing rounded.
spec fn Offer.is_within(self, times: Int, other: Offer) -> Bool {
  @asked.units * (other.rate.units * other.size.units)
    <= times * other.asked.units * (@rate.units * @size.units)
}

// If most vendors ask from one offer to another that's really no more than three times as much,
// none of them is set aside, whatever the currencies and measures.
pub proof fn rounding_makes_no_slip(cheap: Offer, dear: Offer, asked: [UnitPrice]) {
  require dear.is_within(3, cheap), asked.size <= Size.max_items()
  claim if cheap.converted() is some(least)
      and dear.converted() is some(most)
      and most_ask(asked, least, most) {
    every price in asked {
      if least <= price <= most { screen(asked).is_counted(price) }
    }
  }

  if cheap.converted() is some(least) and dear.converted() is some(most) {
    rounding_is_within_leeway(cheap, dear, least, most)
    majority_has_no_slip(asked, least, most)
  }
}

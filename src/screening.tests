// Whether each price counts.
fn verdicts(asked: [UnitPrice], across_markets: Middle? = none) -> List<Bool> {
  screened = screen(asked, across_markets)
  asked.map(price => screened.is_counted(price))
}

test "the price is the median, in any order" {
  expect screen([]).median is none
  expect screen([100]).median == 100
  expect screen([120, 100, 250]).median == 120
  expect screen([130, 100, 250, 120]).median == 125
  expect screen([1, 2]).median == 2
}

test "a misplaced digit is set aside, and doesn't move the median" {
  asked: [UnitPrice] = [100, each(10, 1_000), 120]
  expect verdicts(asked) == [true, false, true] and screen(asked).median == 110
}

test "three times the middle price counts, and no more than rounding could add" {
  expect verdicts([100, 300, 900]) == [true, true, true]
  expect verdicts([99, 300, 903]) == [true, true, true]
  expect verdicts([98, 300, 904]) == [false, true, false]
}

test "vendors who are evenly split give no price, since either side may be the slip" {
  expect verdicts([100, 1_000]) == [false, false] and screen([100, 1_000]).median is none
  expect screen([100, 1_000, 110, 1_100]).median is none
}

test "a lone vendor counts within five times the other markets" {
  elsewhere = Middle { low: 100, high: 100 }
  expect verdicts([each(20, 500, 503)], elsewhere) == [true]
  slip: UnitPrice = each(19, 504)
  expect verdicts([slip], elsewhere) == [false] and screen([slip], elsewhere).median is none
}

test "two vendors who agree are believed, however dear their market is" {
  expect screen([9_000, 11_000], Middle { low: 100, high: 100 }).median == 10_000
}

// README.md gives this as the limit of the screening.
test "where most vendors don't agree, a slip can pass for the true price" {
  expect verdicts([100, 400, 1_000]) == [false, true, true]
  expect screen([100, 400, 1_000]).median == 700
}

// An offer of a measure that holds `kilograms`, at that many shillings for each.
fn converted(shillings: Int, kilograms: Int, rate: Int) -> UnitPrice {
  asked = AskedPrice(amounts.Money.units(shillings * kilograms * 10_000))
  size = Quantity(Quantity.units(kilograms * 10_000))
  amounts.unit_price(asked, Rate(Rate.units(rate * 100_000_000)), size)
    else panic("that's within the range")
}

type Shillings = Int where 1 <= it <= 10_000
type Kilograms = Int where 1 <= it <= 100
type PerDollar = Int where 1 <= it <= 30_000

test "at any rate and in any measure, the limits count and a shilling more is a slip" (
  shillings: Shillings,
  kilograms: Kilograms,
  rate: PerDollar,
) {
  price = converted(shillings, 1, rate)
  expect verdicts([price, converted(3 * shillings, kilograms, rate)]) == [true, true]
  expect screen([price, converted(3 * shillings + 1, kilograms, rate)]).median is none
}

// The market's price is rounded twice, since it's the median of two quotes.
test "at any rate, a lone vendor counts at five times a market or a fifth, and no further" (
  first: Shillings,
  second: Shillings,
  rate: PerDollar,
) {
  market = median_of([converted(10 * first, 1, rate), converted(10 * second, 1, rate)])
    else panic("it has two prices")
  middle = 5 * (first + second)
  (shillings, is_counted) =
    each((5 * middle, true), (5 * middle + 1, false), (middle / 5, true), (middle / 5 - 1, false))
  lone = converted(shillings, 1, rate)
  expect verdicts([lone], middle_of([market, lone])) == [is_counted]
}

// Prices and quantities. Each is an exact decimal, whose range is checked where it's read.
must not panic

// What a vendor asks for one local measure, in the vendor's own currency.
pub type Money = Decimal(4)
pub type AskedPrice = Money where 0 < it <= 1_000_000_000

// How much of a currency is worth one of the base currency.
pub type Rate = Decimal(8) where 0 < it <= 1_000_000_000

// An amount of an item in its standard unit, such as kilograms.
pub type Quantity = Decimal(4) where 0 < it <= 100_000

// The price of one standard unit, in millionths of the base currency.
pub const max_unit_price = 1_000_000_000 * 1_000_000
pub type UnitPrice = Int where 1 <= it <= max_unit_price

type Millionths = Decimal(6)

pub fn unit_price_text(price: UnitPrice) -> Text {
  Millionths.units(price).text().without_trailing_zeros()
}

// Converts the price of a measure that holds `size` units. Returns none if that's out of range.
pub fn unit_price(asked: AskedPrice, rate: Rate, size: Quantity) -> UnitPrice? {
  // Converted back, the unit price is what the vendor asked, to within half a millionth for each
  // unit. Both sides are counted in 18 decimal places of the vendor's currency.
  spec exact = asked.units * 100_000_000_000_000
  spec per_millionth = rate.units * size.units
  claim if result is some(price) {
    -per_millionth < 2 * (price * per_millionth - exact) <= per_millionth
  }

  claim (result is not none)
    == (per_millionth <= 2 * exact < (2 * max_unit_price + 1) * per_millionth)

  dividend = i128(asked.units) * 100_000_000_000_000
  divisor = i128(rate.units) * size.units
  UnitPrice.of((2 * dividend + divisor) / (2 * divisor))
}

// A 50 kg sack for 3,250 shillings, at 130 to the dollar, is 50 cents a kilogram.
expect unit_price(3_250, 130, 50) == 500_000
expect unit_price(2, 1, 3) == 666_667
expect unit_price(1_000_000_000, 1, 1) == max_unit_price
expect unit_price(1_000_000_000, 0.00000001, 0.0001) is none
expect unit_price(0.0001, 1_000_000_000, 100_000) is none
expect unit_price_text(500_000) == "0.5"
expect unit_price_text(100_000_000) == "100"

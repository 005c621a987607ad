// Prices and quantities. Each is an exact decimal, whose range is checked where it's read.

// What a vendor asks for one local measure, in the vendor's own currency.
pub type Money = Decimal(4)
pub type AskedPrice = Money where 0 < it <= 1_000_000_000

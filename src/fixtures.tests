// What the tests share. The tables are those in sample/.
import time { Date }
import ./tables { Sources, Tables }

const markets: Str = embed "../sample/markets.csv"
const basket: Str = embed "../sample/basket.csv"
const measures: Str = embed "../sample/measures.csv"
const rates: Str = embed "../sample/rates.csv"

pub fn sample_sources() -> Sources { Sources { markets, basket, measures, rates } }

pub fn sample_tables() -> Tables {
  tables.read(sample_sources()) catch e { panic("{e.file}: {e.problem}") }
}

// A day in January 2027, when the 4th and the 11th are Mondays.
pub fn january(day: Int) -> Date { Date.of(2027, 1, day) else panic("that's a date") }

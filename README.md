# Market Price Watch

A TCP server for relief buyers. Field staff send it prices in local measures and currencies. It
converts them with your tables, sets aside likely slips and takes the median across vendors. Buyers
read each market's cost for a household basket, and the change since last week.

## Running it

    stet build
    STAFF_TOKENS=ann:replace-with-a-random-token tmp/main --listen 127.0.0.1:7000 --tables sample

STAFF_TOKENS has `name:token` pairs, with commas between. Quotes are saved in ./data, or in the
folder that `--data` names. Nothing is encrypted, so on an open network put a tunnel in front.

Send these lines, with `nc 127.0.0.1 7000` for example:

    LOGIN replace-with-a-random-token
    REPORT hola amina maize 125 KES tin 2026-12-30
    REPORT hola amina maize 156 KES tin 2027-01-05
    REPORT hola baraka maize 30 USD sack 2027-01-05
    REPORT hola chege maize 1560 KES tin 2027-01-05
    REPORT hola amina beans 260 KES tin 2027-01-05
    REPORT hola amina oil 130 KES bottle 2027-01-05
    REPORT garsen dida maize 65 KES kg 2027-01-06
    BASKETS 2027-01-06

Chege's extra zero gets `OK slip week=2027-01-04 price=6 unit=USD/kg`, and the last reply is:

    OK 3 week=2027-01-04 currency=USD change=+20.0% compared=1
    hola rank=1 cost=48.00 change=+20.0% compared=1
    garissa rank=none cost=none change=none compared=0 partial=0.00 missing=maize,beans,oil
    garsen rank=none cost=none change=none compared=0 partial=25.00 missing=beans,oil

## Commands

| Line | Who | Reply |
|-|-|-|
| `BASKETS [date]` | anyone | Each market's rank, cost and change, under the change over all markets |
| `PRICES market [date]` | anyone | Each item's price and change, and how many vendors were counted and set aside |
| `LOGIN token` | staff | `OK name` |
| `REPORT market vendor item price currency measure [date]` | staff | `OK counted`, `OK slip`, or `OK superseded` if the vendor has a quote from later that week, and then the converted price |
| `WITHDRAW market vendor item [date]` | staff | `OK withdrawn`, once that week's quote is removed |
| `QUOTES market item [date]` | staff | Each vendor's quote, and whether it counts |

A date is today in UTC unless it's given, and picks a week from Monday to Sunday. A name has up to
64 ASCII letters, digits and hyphens, in any case. A listing is `OK n` followed by n lines, and a
refusal is `ERR word explanation`. If a report gets `ERR down` or no reply, send it again.

## The tables

These four CSV files are read at startup, so restart after you edit one. sample/ has made-up ones.

| File | Columns | |
|-|-|-|
| markets.csv | market | The markets that may be reported |
| basket.csv | item, quantity, unit | What a household needs. The unit can be used as a measure too |
| measures.csv | item, measure, market, size | How many units a measure holds. A blank market means any without its own row |
| rates.csv | currency, from, rate | How much of a currency buys one of the base currency, from that date on. The first row is the base currency, at 1 |

## How prices are worked out

- Only a vendor's latest quote of the week counts, at the exchange rate of its own day.
- A slip is over three times what at least half of the market's vendors ask, or under a third of
  it. So two vendors who are that far apart are both set aside, until one is corrected or a third
  is quoted. The market's price is the median of the quotes that are left.
- A lone vendor is compared in the same way with all the markets' prices, and may differ five times.
- Change is this week's cost over last week's, for just the items that a market has a price for in
  both. `compared` counts those.

## What's proved

- A report can only add or replace that vendor's one quote for the item and week, and never replaces
  one from a later day. This assumes that the store's tables work as documented.
- A converted price is right to the nearest millionth, for the rate and size that were found.
  Finding them in the tables is only tested.
- Among two or more vendors, slips are as described above, and the price is a median of the rest. If
  over half of them ask within three times of each other, the market has a price within their range.
- A basket's cost is the exact sum of its prices times their quantities. One with a missing item has
  no rank, and comes after every complete one. Of two complete ones, the cheaper ranks higher.
- The two totals behind a change cover just the items with a price in both weeks. They can't show a
  rise unless one of those prices rose, or a fall unless one fell.

Each of those is about one function. That the commands give them the right quotes and weeks, and
print their answers correctly, is only tested, partly against a plain model. So are lone vendors,
percentages, parsing, reading the tables, signing in, withdrawing, and that a confirmed report
survives a crash, a power failure or a bad disk. That a quote is filed under its own week is checked
on every write.

# Market Price Watch

Market Price Watch shows relief buyers where essentials are becoming expensive after a flood. It's a
server that takes plain lines of text over TCP.

Field staff send it the prices that vendors ask, in local measures and currencies. It converts them
with your tables, sets aside likely slips such as an extra zero, and takes the median across
vendors. Buyers then read what a household's basket costs in each market, how that has changed since
last week, and where prices have risen most since before the flood.

The rules behind those figures are proved by the compiler. Reading requests, printing replies and
saving to the disk are only tested. The last two sections say exactly which is which.

## Pricing a basket

Build the server, and start it with the made-up tables in sample/. Their basket has 50 kg of maize,
10 kg of beans and 4 litres of oil.

    stet build
    STAFF_TOKENS=ann:replace-with-a-random-token tmp/main --listen 127.0.0.1:7000 --tables sample

Connect from another terminal, with `nc 127.0.0.1 7000` for example. Sign in as a member of staff,
and send some reports. Each gives a market, a vendor, an item, a price, its currency, the measure
that it buys, and the day.

    LOGIN replace-with-a-random-token
    REPORT hola amina maize 125 KES tin 2026-12-30
    REPORT hola amina maize 156 KES tin 2027-01-05
    REPORT hola baraka maize 30 USD sack 2027-01-05
    REPORT hola chege maize 1560 KES tin 2027-01-05
    REPORT hola amina beans 260 KES tin 2027-01-05
    REPORT hola amina oil 130 KES bottle 2027-01-05
    REPORT garsen dida maize 65 KES kg 2027-01-06

Each reply shows the converted price. Chege's has an extra zero, so it gets
`OK slip week=2027-01-04 price=6 unit=USD/kg`, and doesn't count.

A buyer doesn't have to sign in. Sending `BASKETS 2027-01-06` gives that week's ranking:

    OK 3 week=2027-01-04 currency=USD change=+20.0% compared=1
    hola rank=1 cost=48.00 change=+20.0% compared=1 lone=beans,oil
    garissa rank=none cost=none change=none compared=0 partial=0.00 missing=maize,beans,oil
    garsen rank=none cost=none change=none compared=0 partial=25.00 missing=beans,oil lone=maize

So a basket costs 48 dollars in hola, where the prices of beans and oil each rest on a lone vendor.
Only maize has a price there in both weeks, and it has risen by 20%. The other markets lack some
prices, so they have no cost and no rank, and `partial=` is what the rest of the basket comes to.

## Running it for real

Give `--tables` a folder with your own tables. STAFF_TOKENS has a `name:token` pair for each member
of staff, with commas between. Quotes are saved in ./data, or in the folder that `--data` names.

Nothing is encrypted, so on an open network put a tunnel in front. A tunnel that strangers can reach
must limit their connections. Staff and buyers share the one port, so anyone who keeps enough
connections open leaves staff with `ERR busy`.

## The tables

These four CSV files are read at startup, so restart after you edit one. sample/ has made-up ones.

| File | Columns | |
|-|-|-|
| markets.csv | market | The markets that may be reported |
| basket.csv | item, quantity, unit | What a household needs. The unit can be used as a measure too |
| measures.csv | item, measure, market, size | How many units a measure holds. A blank market means any without its own row |
| rates.csv | currency, from, rate | How much of a currency buys one of the base currency, from that date on. The first row is the base currency, at 1 |

Columns may come in any order, and markets.csv may have others. The other three tables may have only
their own, since an extra one could take the end of a number such as `3,700` or `2,5`. Write those
as `3700` and `2.5`. If one of the three has another column, even with a blank heading, the server
names the table and the heading, and exits with 2.

Quotes are saved as they were sent, and converted at each query. One that the tables no longer cover
is shown as `unconverted`, and is set aside.

## Commands

| Line | Who | Reply |
|-|-|-|
| `BASKETS [date]` | anyone | Each market's rank, cost and change, under the change over all markets |
| `ESTIMATES [date]` | anyone | The same, with an estimate and a rank for baskets whose gaps last week's prices can fill |
| `PRICES market [date]` | anyone | Each item's price and change, and how many vendors were counted and set aside |
| `RISES since [date]` | anyone | Each market's rank and rise since a normal week, and the item that drove it |
| `ITEM item since [date]` | anyone | The same ranking for one item, with its baseline and latest price |
| `LOGIN token` | staff | `OK name` |
| `REPORT market vendor item price currency measure [date]` | staff | `OK counted`, `OK slip`, or `OK superseded` if the vendor has a quote from later that week, and then the converted price |
| `WITHDRAW market vendor item [date]` | staff | `OK withdrawn`, once that week's quote is removed |
| `QUOTES market item [date]` | staff | Each vendor's quote, and whether it counts |

A date is today in UTC unless it's given, and picks a week from Monday to Sunday. A name has up to
64 ASCII letters, digits and hyphens, in any case, and may be all digits. A listing is `OK n`
followed by n lines, and a refusal is `ERR word explanation`.

If a report or a withdrawal gets `ERR down` or no reply, send it again. A withdrawal that had been
saved after all then gets `ERR missing`. A client that the server has no room for gets `ERR busy`
and is closed, and should try again later. If very many are turned away at the same moment, some may
just be reset.

## Baskets

BASKETS lists the complete baskets from the cheapest. A basket that lacks a price has no rank, and
no price is made up for it. Such baskets come last, in the order of markets.csv, and `missing=`
names what they lack.

A market's line in BASKETS, ranked or not, ends with up to three warnings about the week that's
asked for. They list items in the order of basket.csv, and alter no price, cost, rank or change.

- `lone=maize,oil` names each item whose price rests on exactly one counted vendor, whether or not
  others were set aside.
- `aside=maize:high,beans:split` names each item that was quoted there but has no price, so it's in
  `missing=` too. It's `high` or `low` if just one quote could be converted, and that's too dear or
  too cheap beside the markets' prices. It's `split` if two or more could be and all are slips, and
  `unconverted` if none could be.
- `far=maize:low,oil:high` names each item whose price counts, but is far from the markets' prices
  that week. Its vendors may be right after a flood, or the same slip may have been made for each.

A line of PRICES ends with `far=high` or `far=low` if its price is far.

## Estimates

ESTIMATES is BASKETS with some gaps filled. A market whose basket is incomplete gets an estimate if
all of these are so:

- It has a price in the asked week for at least half of the basket's items.
- Nobody quoted the other items there that week. An item whose quotes are slips or unconverted is
  never filled, since an older price could hide a jump.
- It had a price for each of the other items in the calendar week before, as PRICES gives it.

The estimate is the basket's exact cost with last week's prices for those items, rounded once to two
decimals. The market gets a rank, and its line has `estimate=` in place of `cost=none`. Its
`lone=` and `far=` also name each filled item that they named for that market in last week's
BASKETS. A line with no estimate gets no warning from last week. Every other field is as in BASKETS,
so `missing=` names the items that have last week's price.

After the reports above, send garsen's beans for this week and its oil for last week:

    REPORT garsen dida beans 260 KES kg 2027-01-06
    REPORT garsen dida oil 250 KES litre 2026-12-30

Then `ESTIMATES 2027-01-06` gives:

    OK 3 week=2027-01-04 currency=USD change=+20.0% compared=1
    hola rank=1 cost=48.00 change=+20.0% compared=1 lone=beans,oil
    garsen rank=2 estimate=53.00 change=none compared=0 partial=45.00 missing=oil lone=maize,beans,oil
    garissa rank=none cost=none change=none compared=0 partial=0.00 missing=maize,beans,oil

Costs and estimates are ranked by the amounts that they show, but **an estimate never ranks above a
complete basket.** If any estimate is below a complete basket's cost, all the estimates are ranked
after all the complete baskets, from the lowest. So costs of 43.00 and 48.00 and an estimate of
40.00 have the ranks 1, 2 and 3. An estimate that shows the same as the dearest complete basket
shares its rank, unless another estimate is lower. Markets are listed by rank, and the unranked come
last. Those that share a rank, or have none, are in the order of markets.csv.

## Rises

RISES ranks the markets by how far their prices have risen since a normal week. `since` is a date in
the last such week. That has to be before the asked week, or the reply is `ERR since`. After the
reports above, `RISES 2026-12-30 2027-01-06` gives:

    OK 3 since=2026-12-28 week=2027-01-04 rise=+20.0% compared=1
    hola rank=1 rise=+20.0% compared=1 driver=maize missing=beans,oil
    garissa rank=none rise=none compared=0 missing=maize,beans,oil
    garsen rank=none rise=none compared=0 missing=maize,beans,oil

It goes by two prices for each item in each market, from the weekly prices that PRICES gives.

- The **baseline** is the median of the prices in the `since` week and the three before. Each week
  counts once, and one with no price is left out.
- The **latest** is the price in the newest week that has a quote, of the asked week and the two
  before, and only after the `since` week. If that week's quotes are all slips or unconverted,
  there's no latest, since an older price could hide the jump.

An item is compared if it has both. A rise is the compared items' exact cost at their latest prices
over that at their baselines, and the heading's is over all the markets' together. The highest rise
as it's shown comes first. Those that show the same share a rank and are in the order of
markets.csv, and the next rank skips. Markets with nothing compared come last, in that order too.

A line ends with those of these fields that aren't empty. Items are in the order of basket.csv.

| Field | Names |
|-|-|
| `driver=maize` | The compared item that added the most money, if any rose, even where the basket didn't. The first wins a tie |
| `missing=oil` | The items that aren't compared |
| `stale=maize:1` | The compared items whose latest is from before the asked week, and by how many weeks |
| `lone=maize` | The compared items whose latest rests on one counted vendor |
| `aside=oil:high` | The items whose newest week gave no price, with that week's reason as in BASKETS |
| `far=maize:high` | The compared items whose latest was far in its own week |

`ITEM maize 2026-12-30 2027-01-06` ranks the markets in the same way, by that item alone:

    OK 3 since=2026-12-28 week=2027-01-04 rise=+20.0% compared=1 unit=USD/kg
    hola rank=1 rise=+20.0% baseline=0.5 price=0.6 week=2027-01-04 vendors=2
    garissa rank=none rise=none baseline=none price=none week=none vendors=0
    garsen rank=none rise=none baseline=none price=0.5 week=2027-01-04 vendors=1

`price` is the latest, `week` is that newest week, and `vendors` is how many counted in it. If that
week gave no price, the line ends with the reason, as in `aside=high`. If the price was far in that
week, it ends with `far=high` or `far=low`, even with no baseline.

## How prices are worked out

- Only a vendor's latest quote of the week counts, at the exchange rate of its own day.
- A slip is over three times what at least half of the market's vendors ask, or under a third of
  it. So two vendors who are that far apart are both set aside, until one is corrected or a third
  is quoted. The market's price is the median of the quotes that are left.
- If over half of a market's two or more vendors ask within three times of each other, its price is
  within their range, whatever the others ask. Without such a majority, a slip can pass. Of 100, 400
  and 1000, no screen can tell which was mistyped: 100 is set aside, and the price is 700.
- A lone vendor is compared in the same way with all the markets' prices, and may differ five times.
  Those include their own and other lone vendors', even ones that end up set aside. So one who
  really is that dear or cheap is set aside until a second vendor agrees. If just two markets have a
  price and they're that far apart, a lone vendor in either is set aside.
- A market's price is **far** if it fails that same test: it's over five times (`high`), or under a
  fifth of (`low`), what at least half of the markets' prices are that week. It still counts, and is
  only marked. If just two markets have a price and they're that far apart, both are far. The mark
  has limits: a smaller slip passes, as does one that most markets share, and nothing marks the
  earlier price behind a change or a rise.
- Each converted price and median is rounded to a millionth. Both limits allow three millionths
  more, so that rounding can't make a slip.
- A basket's cost is the exact sum of its prices times their quantities, rounded once to two
  decimals, and it's ranked by that. Baskets that show the same cost share a rank and are listed in
  the order of markets.csv, and the next rank skips: 1, 1, 3. But two costs that are a hair apart,
  on either side of half a cent, don't tie.
- Change is this week's cost over last week's, for just the items that a market has a price for in
  both. `compared` counts those. It uses the exact sums. Last week is the calendar week before, so a
  market that skipped it has no change.

## Limits

- Costs are in the base currency, so a change or a rise also reflects the exchange rate.
- The tables are trusted. A currency's latest rate stays in force however old it is, and neither an
  old rate nor a mistyped one brings a warning. An edit changes past weeks too, so to keep them as
  they are, add a dated rate or a new measure.
- A number with a comma is only sure to be refused in a row that has all its cells. In basket.csv,
  `oil,4,5` lacks its unit, and is read as 4 of a unit called `5`.
- A misspelled vendor is a second vendor.
- Two lone slips can outvote one good price. If the only vendors in two markets are mistyped as 5,
  the only vendor in a third, who asks 0.5, is the one who's set aside.
- Of a vendor's quotes for one day, the last line to arrive wins. So sending a line again can undo a
  correction that was made in between, and so can sending a withdrawal again.
- A very old date is accepted. Only `week=` in the reply shows that a year was mistyped.
- The "half of the basket" that an estimate needs counts items, not money.
- With the memory full, a large query may have its connection reset with no reply.

## What's proved

`stet prove` checks that the rules below hold for every input. The proofs begin once a command has
been read, and end at the figures of its reply. Reading the commands and the tables, writing to the
disk and printing are only tested. The proofs assume that the store library works as documented, and
don't rule out a crash. They leave out `ERR busy` and `ERR down`. After `ERR down`, a report or a
withdrawal may or may not have been saved.

- **Reports.** A report is taken if the tables can convert it to a price that's in range, and
  there's room. A week has room for 200,000 quotes, and 200 for one item in one market. Replacing a
  quote needs no room. A report only adds or replaces that vendor's one quote for the item, in the
  week of its date, and never replaces one from a later day.
- **Withdrawals.** A withdrawal removes that one quote and no other, and is only refused if there's
  none. A refused report or withdrawal changes nothing.
- **Conversion.** A quote is converted at the rate that was in force on its day, by the market's own
  measure or else the general one, and is right to the nearest millionth.
- **Each vendor counts once.** A market's price comes from that week's quotes of that item in that
  market, one for each vendor, with none left out. It's the median of those that can be converted
  and aren't slips, and a market with no quote that week has no price. Vendors are told apart by
  name alone, so one whose name is spelled two ways counts twice.
- **Slips** are exactly as described above. A lone vendor is compared with just the markets in
  markets.csv.
- **A minority can't drag the price.** Where two or more quotes can be converted, and over half are
  within three times of each other, the market has a price within their range. If that majority is
  spread wider, the price is only proved to be from about a third of their lowest to three times
  their highest, and there may be none.
- **Rounding.** Among two or more vendors, it never sets aside one of a majority whose real prices
  are within three times of each other, whatever their currencies and measures.
- **Baskets.** BASKETS lists each market in markets.csv once. Its cost, or its partial cost, is the
  exact sum of its prices times their quantities, rounded once. A market with a price for all of
  basket.csv has a rank, and the others have none and come last. A rank is one more than the number
  of complete baskets that show less, and markets are listed by rank. Those that share a rank, or
  have none, come in the order of markets.csv.
- **Estimates.** ESTIMATES lists each market once, with the same prices, items set aside and totals
  for the change as in BASKETS. An incomplete basket has an estimate just when it meets the three
  conditions under Estimates. That's the exact cost at the market's own prices, rounded once, with
  last week's for just the missing items.
- **Ranks in ESTIMATES.** A market has a rank just if it has a cost or an estimate, and the ranks
  and the order are as described under Estimates. An estimate never ranks above a complete basket.
  The two can share a rank only if they show the same amount.
- **Far prices** are exactly as described above, each beside the markets' prices in its own week. If
  over half of those prices are within some range, one that's over five times above it or under a
  fifth of it is always far, beyond the allowance for rounding. If over half are within five times
  of each other, none of those is far.
- **Warnings.** A basket's lone items are just those with one counted vendor that week, and its far
  items just those with a far price. The one exception is a ranked estimate, whose filled items have
  last week's warnings. The items that are set aside are just those that were quoted there in the
  asked week and have no price, and each has the reason described above.
- **Change.** Last week's price is the same market's and item's, from the calendar week before. The
  two totals behind each change in BASKETS cover just the prices that both weeks have. They can't
  show a rise unless one of those rose, or a fall unless one fell.
- **Baselines and latest prices** are as described above, and are that item's own in that market. A
  latest price has its true age in weeks, and no later week, up to the asked one, has a quote.
- **Rises.** The two totals behind each rise cover just the items that have both prices. They can't
  show a rise unless one of those is above its baseline, or a fall unless one is below. The driver,
  and which items are missing, stale, lone, set aside or far, are as in the table under Rises.
- **Ranks in RISES and ITEM.** Each market in markets.csv is listed once, and has a rank just if it
  has an item compared. Its rank is one more than the number of markets that show a higher rise, and
  the order is as described under Rises. `ERR since` is given just if the `since` week isn't before
  the asked one.
- **Vendors' names.** Until a connection's LOGIN has been accepted, it can't change the quotes, and
  can only use the queries that are open to anyone. Their replies are the same, to the byte,
  whatever the vendors are called. That doesn't cover how long a reply takes. Nor does it hide a
  price: where a market has one vendor, its price is that vendor's.

## What's only tested

`stet test --scripts` runs the tests.

- Every reply to REPORT, WITHDRAW, QUOTES, PRICES, BASKETS, ESTIMATES, RISES and ITEM is compared
  with a plain model, over random reports, withdrawals and edits to the tables. Only that and some
  examples check that a command reaches the right code, and that its figures are printed correctly.
  So these are only tested:
  - Of the two rankings that are proved, BASKETS gets the one that fills no gap, and ESTIMATES the
    one that does.
  - An estimate is printed as `estimate=` and never as `cost=`.
  - The percentages, the change in PRICES, and the order of the items in a field are right.
  - REPORT and QUOTES print each quote's own verdict.
  - RISES is given the whole basket, and ITEM the item that was named.
- Rounding doesn't set aside a lone vendor.
- A confirmed report or withdrawal survives a crash, a power failure, a full disk or a failed write.
  It may not survive later damage to the data folder, so keep a backup.
- Staff who write at the same time don't disturb each other's quotes.
- Lines, tokens and the CSV files are read as described, and a connection is closed when it should
  be. That includes refusing an extra column, and a number that has a comma.
- The queries that are open to anyone stay quick with tens of thousands of markets.
- A full server tells a new client `ERR busy` and closes the connection, goes on serving those that
  it has, and lets clients in again once others have left.
- The built server gives the right answers with seven full weeks. That's checked by
  slow/largest.stet, which you have to run by hand.

Nothing tests the `ERR busy` that answers too many queries at once or too many wrong tokens, or what
happens when the memory is full.

# Reviews

## 2027-01-07, at 42b59aa

**No bug found.** All of this was tried on the built server, over TCP.

- 7,200 replies to BASKETS, ESTIMATES and RISES matched a separate model in exact fractions. It drew
  1 to 7 markets, 1 to 6 items, ties, slips and withdrawals, with kills and edited rates between.
  README.md's examples match too.
- Odd dates, prices and lines, up to each limit. Tables with a BOM, CRLF, blank rows, misspelled
  headings and commas in numbers were read correctly, or refused with the line.
- Strangers, 20 clients that flood ESTIMATES and never read, a half-closed batch, eight staff racing
  for 200 places, and a second server on the same data.
- A kill and a SIGTERM during reports, and a disk that refuses writes, lost nothing confirmed. Data
  files were also cut short, altered, removed and reached through a link (see 7).
- Two full weeks of 200,000 quotes, and up to 10,000 markets. No query took over 0.4 s.

### For the owner to decide

Each of these could hurt a user, but none is called a bug. Prices are one vendor's, in USD for a kg
or a litre, with the sample tables.

1. **Should a cheap estimate rank after a much dearer cost?** This is NOTES.md's open question. With
   costs of 43.00 and 118.00, an estimate of 44.00 comes last, at rank 3. Also, an estimate of 43.00
   shares rank 1 with a sole cost of 43.00, but drops to 3 once another market's estimate is 40.00.
2. **Should ESTIMATES mark a filled price that rested on one vendor?** Last week, the only oil quote
   anywhere was hola's, mistyped as 20. Now two vendors there ask 0.5 for maize and 1 for beans. The
   line has `rank=1 estimate=115.00` and `missing=oil`, with no `lone=`. At 2 it would be 43.00.
3. **Should "half of the basket" go by cost?** The ticket counts items. Last week hola and garsen
   had maize at 0.5, beans at 1 and oil at 2. Now garsen's maize is 1.5, and hola's isn't quoted.
   Garsen has `cost=93.00`, and hola has `estimate=43.00 change=0.0%`, of which 25.00 is last week's.
4. **Should there be a list of vendors?** A misspelled name is a second vendor. Beside two markets
   at 0.5, amina's maize at 0.05 is a slip. Sent again as amna's, both count and `lone=` isn't shown.
5. **Should an old rate expire?** A KES rate from 2020 converted today's quote with no warning.
6. **Should an edit to the tables be reported?** Halving a tin doubled last week's maize price, and
   renaming hola hid all of its quotes. Neither the replies nor the log said so.
7. **Is a backup planned?** A journal that's cut short after a clean stop is refused. After a kill,
   cutting it in half left 16 of 50 confirmed quotes, and the server started, logging only 46 torn
   bytes. And once the data folder was swapped for a copy while in use, a report was confirmed that
   wasn't there after a restart. Both are up to the store library.
8. **Will thousands of markets be loaded in one batch?** Reports of lone vendors slow down with the
   number of markets. With 20 items and one vendor each, 100 markets took 0.5 s, 500 took 10 s and
   2,000 took 107 s. As many reports (40,000) in 20 markets took 12 s. One more report still took
   under 5 ms, and buyers weren't held up.

The owner has already accepted these, and they behave as described: 1, 4 and 10 give a price of 7;
two lone markets ten times apart are both set aside; a slip replaces a good quote for good; and
enough open connections leave staff with `ERR busy`.

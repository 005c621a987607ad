# Reviews

## 2027-01-07, at 42b59aa

**No bug found.** All of this was tried on the built server, over TCP.

- 7,200 replies to BASKETS, ESTIMATES and RISES matched a separate model in exact fractions. It drew
  1 to 7 markets, 1 to 6 items, ties, slips and withdrawals, with kills and edited rates between.
  README.md's examples match too.
- Odd dates, prices and lines, up to each limit. Tables with a BOM, CRLF, blank rows, misspelled
  headings and commas in numbers were read correctly, or refused with the line.
- Strangers, 20 clients that flood ESTIMATES and never read, a half-closed batch, eight staff racing
  for 200 places, and a second server on the same data.
- A kill and a SIGTERM during reports, and a disk that refuses writes, lost nothing confirmed. Data
  files were also cut short, altered, removed and reached through a link (see 7).
- Two full weeks of 200,000 quotes, and up to 10,000 markets. No query took over 0.4 s.

### For the owner to decide

Each of these could hurt a user, but none is called a bug. Prices are one vendor's, in USD for a kg
or a litre, with the sample tables.

1. **Should a cheap estimate rank after a much dearer cost?** This is NOTES.md's open question. With
   costs of 43.00 and 118.00, an estimate of 44.00 comes last, at rank 3. Also, an estimate of 43.00
   shares rank 1 with a sole cost of 43.00, but drops to 3 once another market's estimate is 40.00.
2. **Should ESTIMATES mark a filled price that rested on one vendor?** Last week, the only oil quote
   anywhere was hola's, mistyped as 20. Now two vendors there ask 0.5 for maize and 1 for beans. The
   line has `rank=1 estimate=115.00` and `missing=oil`, with no `lone=`. At 2 it would be 43.00.
3. **Should "half of the basket" go by cost?** The ticket counts items. Last week hola and garsen
   had maize at 0.5, beans at 1 and oil at 2. Now garsen's maize is 1.5, and hola's isn't quoted.
   Garsen has `cost=93.00`, and hola has `estimate=43.00 change=0.0%`, of which 25.00 is last week's.
4. **Should there be a list of vendors?** A misspelled name is a second vendor. Beside two markets
   at 0.5, amina's maize at 0.05 is a slip. Sent again as amna's, both count and `lone=` isn't shown.
5. **Should an old rate expire?** A KES rate from 2020 converted today's quote with no warning.
6. **Should an edit to the tables be reported?** Halving a tin doubled last week's maize price, and
   renaming hola hid all of its quotes. Neither the replies nor the log said so.
7. **Is a backup planned?** A journal that's cut short after a clean stop is refused. After a kill,
   cutting it in half left 16 of 50 confirmed quotes, and the server started, logging only 46 torn
   bytes. And once the data folder was swapped for a copy while in use, a report was confirmed that
   wasn't there after a restart. Both are up to the store library.
8. **Will thousands of markets be loaded in one batch?** Reports of lone vendors slow down with the
   number of markets. With 20 items and one vendor each, 100 markets took 0.5 s, 500 took 10 s and
   2,000 took 107 s. As many reports (40,000) in 20 markets took 12 s. One more report still took
   under 5 ms, and buyers weren't held up.

The owner has already accepted these, and they behave as described: 1, 4 and 10 give a price of 7;
two lone markets ten times apart are both set aside; a slip replaces a good quote for good; and
enough open connections leave staff with `ERR busy`.

## 2027-01-07, second review, at f97e91a

**No bug found.** This one looked where the first didn't, also on the built server.

- 90,000 replies to REPORT, WITHDRAW, QUOTES, PRICES and ITEM matched a separate exact model. It drew
  local measures, dated rates, the extremes of each number, names that begin alike, leap days and
  dates before 1970, with kills and new tables between.
- Tables with odd numbers, dates, encodings and columns, or reached through a link. Odd tokens, the
  year 0, a line sent a byte at a time, and an unknown command in the middle of a long batch.
- Full memory, at 1.2 million quotes in 64 MB: new quotes got `ERR down`, a replacement and a
  withdrawal still worked, and a restart kept them all. With 128 MB, 40 weeks and 2 million quotes.
- 14 kills during 1.4 million replacements lost nothing confirmed, nor did 14 copies of the data
  folder that were made while it was in use.
- 1,000 buyers at once over two full weeks, who were all answered, and up to 200,000 markets.

### For the owner to decide

None of these is called a bug, but each could hurt a user. They use the sample tables unless they
say otherwise, and the first matters most.

9. **Should a market whose vendors agree be checked against the others?** One staff member can make
   the same slip for every vendor. Each market has two vendors who ask 0.5 USD for maize, 1 for
   beans and 2 for oil, but hola's maize is sent as `65 KES sack` in place of `65 KES kg`. The first
   report gets `OK slip`, the second `OK counted`, and then both count. BASKETS has
   `hola rank=1 cost=18.50` with no warning, where 43.00 is right. Sent as `65 USD kg`, it gives
   `rise=+12900.0%`. Only lone vendors are compared with other markets, as README.md says.
10. **Should sending a line again be able to undo a correction?** Staff are told to resend a line
    that gets no reply. One sends amina's oil at 20 and loses the reply, a colleague corrects it to 2
    for the same day, and the first resends: 20 counts again. In the same way, a WITHDRAW that's sent
    again removes the good quote that was reported in between.
11. **Should a rate that jumps be refused?** With rates.csv cut short, so that it ends in `13` and not
    `130`, the server starts, and maize at a steady 65 KES shows `change=+861.5%`. If the file has a
    fourth column, such as `note`, then `UGX,2026-01-01,3,700` is read as a rate of 3. Every vendor
    is then wrong alike, so none is a slip.
12. **Should lone slips be able to outvote a good price?** Hola's one vendor asks 0.5 for maize, and
    those of garissa and garsen are both mistyped as 5. Both slips count, and hola has `aside=low`.
13. **Should a very old date be refused?** `2026-01-05`, typed in January 2027, gets `OK counted` and
    is filed a year back. Only `week=` in the reply shows it.
14. **Should a query that there's no memory for get `ERR busy`?** With 500 markets, 20 items and
    `STET_MEMORY=64M`, once about 1.1 million quotes had filled it, BASKETS, ESTIMATES and RISES had
    their connections reset with no reply, even for a single buyer. PRICES and ITEM still answered,
    and in one run a restart cleared it. With 400,000 quotes, 251 of 400 buyers who asked at once
    were reset, though none was at 128 MB. The server library stops such tasks, and logs it.
15. **Will there ever be tens of thousands of markets?** With a basket of one item and a quote in
    each market, BASKETS took 0.2 s for 10,000 markets, 3 s for 30,000, 38 s for 100,000 and 150 s
    for 200,000, which the limits allow. ESTIMATES, RISES and ITEM took about 1 s for 200,000. It's
    not called a bug only because no real survey is that large.

# Notes

## Open questions
- Should a unit or a market whose name is all digits be refused? Such names are allowed, so a row
  that both has a comma in its number and lacks a cell can look like a good one, despite rule 19.
  Under `item,quantity,unit`, `oil,4,5` is 4 of a unit called `5`. Under `item,measure,size,market`,
  `maize,tin,2,5` is a size of 2 in market `5`, if markets.csv has one. For now, both are
  accepted.

## Rules that must always hold
1. Each vendor counts once per item per week, however often they are quoted.
2. A basket with a missing item is never ranked as cheaper than a complete one, even if it has an
   estimate.
3. Weekly change compares only items and markets reported in both weeks.
4. A sack and a tin, in any currency, are compared at what they really cost for the same amount.
5. If over half of a market's two or more vendors ask within three times of each other, its price is
   within their range, whatever the others ask.
6. A report that was confirmed is never lost.
7. A withdrawal removes that one quote and no other, and once it's confirmed the quote stays gone.
8. Only staff can change a quote or learn a vendor's name.
9. BASKETS names every item whose price rests on one vendor or is far, and every item that was
   quoted but has no price, and no others. It never names a vendor.
10. Two complete baskets share a rank just when they show the same cost, and the one that shows less
    ranks higher.
11. A client that the server has no room for is told `ERR busy`, short of a rush so large that the
    listener resets some.
12. A rise compares an item only with itself in the same market, so whatever drops in or out never
    makes a rise or a fall.
13. An old price never passes for a new one: it's marked, and is never used in place of a newer
    week's quotes.
14. RISES and ITEM change nothing, and answer even when all seven of their weeks are full.
15. An estimate never passes for a cost, and its line names every item that has last week's price.
16. An estimate uses only that market's own prices, from the asked week and the one before.
17. Every far price that's behind a cost, an estimate or a latest price is marked, and no other is.
    A mark alters no price, cost, rank or change.
18. An estimate carries the warnings of every price that's in it.
19. A comma never cuts a number in a table short.

## Other rules
- A vendor is a stall, so the same name in two markets is two vendors.
- A vendor's latest quote of the week replaces the earlier one for good. So a slip replaces a good
  quote, and withdrawing the slip doesn't bring that back.
- Of a vendor's two quotes on one day, the one that arrived last counts.
- A slip is never judged against last week, since a real jump is what buyers need to see.
- Where no majority of vendors agrees, no screen can tell which price was mistyped, and the usual
  one applies. So 100, 400 and 1000 give a price of 700.
- Slips are judged afresh at each query, so a later report can change an earlier one's verdict.
- A lone vendor who really is over five times dearer or cheaper than other markets is set aside
  until a second vendor agrees. If just two markets have a price and they're that far apart, a lone
  vendor in either is set aside.
- A vendor whose neighbors are all slips isn't set aside by the other markets' prices. So an item
  can be in both `lone=` and `far=`.
- An item whose quotes are all set aside is missing, both from the basket and from the change.
- Last week is the calendar week before. A market that skipped it has no change.
- In RISES and ITEM, a slip or an unconverted quote is still a quote. So a week that has only those
  hides an older price, until they're corrected or withdrawn.
- `lone=` and `vendors=` are about the latest price alone. Nothing marks a baseline that rests on
  one vendor or one week.
- `driver=` goes by the items, so a market whose rise is 0.0% or negative has one if any item rose.
- `since` is refused as any date is, so one that hasn't begun gets `ERR future`, not `ERR since`.
  `ERR since` is only given once every word is good.
- Quotes are saved as they were sent, so editing a table changes past weeks too. To keep them as
  they are, add a dated rate or a new measure. A quote that the tables no longer cover is shown as
  `unconverted` and set aside, or left out if its market or item has gone.
- A currency's latest rate stays in force however old it is. A quote from before its first is
  refused.
- A date is refused until it has begun somewhere, which is 14 hours before it does in UTC.
- In BASKETS, an incomplete basket has no rank, and no price is made up for what it lacks. Such
  baskets are listed after the complete ones, in the order of markets.csv.
- An estimate that shows the same as the dearest complete basket shares its rank, since that doesn't
  rank it as cheaper. It doesn't if another estimate is lower, as they then all come after.
- In ESTIMATES, an unconverted quote is still a quote, so its item isn't filled.
- A price, a rate or a converted price may be up to 1,000,000,000, and a quantity or a size up to
  100,000. They have up to four decimals, but a rate has eight and a converted price six.
- A week holds up to 200,000 quotes, and 200 vendors for one item in one market. Old weeks are never
  removed, and reports get `ERR down` once the memory or the disk is full.
- Only staff report. Any of them may replace or withdraw any quote, and who sent it isn't saved.
- There's one port, for both staff and buyers, and no room is kept on it for staff.
- A token is the rest of the LOGIN line, so it may have spaces in it.
- A line is only run once its newline has arrived. Replies to lines that were sent together may come
  together, once all of those are saved. If a client hangs up without reading them, the rest of a
  long batch isn't run.
- Blank lines are ignored. An unknown command, a wrong token, a line over 1,024 bytes, `ERR down` or
  five minutes of silence closes the connection. So does a line that takes over a minute to arrive.
- The server holds as many connections as its memory and its limit on open files allow. When it's
  full, a client that hasn't sent its first line within five seconds may get `ERR busy` and be
  closed, to make room for a new one.

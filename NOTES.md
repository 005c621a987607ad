# Notes

## Rules that must always hold
- Each vendor counts once per item per week, however often they are quoted.
- A sack and a tin, in any currency, are compared at what they really cost for the same amount.
- If over half of a market's two or more vendors ask within three times of each other, its price is
  within their range, whatever the others ask.
- A basket with a missing item is never ranked as cheaper than a complete one, even if it has an
  estimate.
- Two complete baskets share a rank just when they show the same cost, and the one that shows less
  ranks higher.
- A change or a rise compares an item only with itself in the same market, and only where it has
  both prices. So whatever drops in or out never makes a rise or a fall.
- An old price never passes for a new one: its item is named, and it's never used in place of a
  newer week's quotes.
- An estimate never passes for a cost, and uses only that market's own prices, from the asked week
  and the one before.
- A line warns of every lone or far price that's behind its cost, estimate or rise, and of every
  item that was quoted but has no price, and of nothing else. ITEM marks a far latest price even
  with no baseline, and no earlier price behind a change or a rise is marked. A warning alters no
  figure.
- A report or a withdrawal that was confirmed is never lost. A withdrawal removes that one quote and
  no other.
- Only staff can change a quote or learn a vendor's name.
- A client that the server has no room for is told `ERR busy`, short of a rush so large that the
  listener resets some.
- RISES and ITEM change nothing, and answer even when all seven of their weeks are full.
- A comma never cuts a number short in a table's row that has all its cells.

## Other rules
- A vendor is a stall, so the same name in two markets is two vendors.
- A vendor's latest quote of the week replaces the earlier one for good. So a slip replaces a good
  quote, and withdrawing the slip doesn't bring that back.
- A slip is never judged against last week, since a real jump is what buyers need to see.
- Slips are judged afresh at each query, so a later report can change an earlier one's verdict.
- A vendor whose neighbors are all slips isn't set aside by the other markets' prices. So an item
  can be in both `lone=` and `far=`.
- Nothing marks a baseline that rests on one vendor or one week.
- `since` is refused as any date is, so one that hasn't begun gets `ERR future`, not `ERR since`.
  `ERR since` is only given once every word is good.
- A saved quote whose market or item has gone from the tables is left out.
- A quote from before its currency's first rate is refused.
- A date is refused until it has begun somewhere, which is 14 hours before it does in UTC.
- A price, a rate or a converted price may be up to 1,000,000,000, and a quantity or a size up to
  100,000. They have up to four decimals, but a rate has eight and a converted price six.
- Old weeks are never removed, and reports get `ERR down` once the memory or the disk is full.
- Any member of staff may replace or withdraw any quote, and who sent it isn't saved.
- A token is the rest of the LOGIN line, so it may have spaces in it.
- A line is only run once its newline has arrived. Replies to lines that were sent together may come
  together, once all of those are saved. If a client hangs up without reading them, the rest of a
  long batch isn't run.
- Blank lines are ignored. An unknown command, a wrong token, a line over 1,024 bytes, `ERR down` or
  five minutes of silence closes the connection. So does a line that takes over a minute to arrive.
- The server holds as many connections as its memory and its limit on open files allow. When it's
  full, a client that hasn't sent its first line within five seconds may get `ERR busy` and be
  closed, to make room for a new one.

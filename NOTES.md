# Notes

## Open questions
SPEC.md is a brief, so these were decided here. Each is the owner's to overrule.

- **Is a vendor one stall, or a trader who may sell in several markets?** Taken as a stall: a report
  names its vendor, and the same name in two markets is two vendors. Otherwise one Amina's quote
  would silently remove another's. But a trader in two markets can then vouch for their own price.
- **Which of a vendor's quotes counts?** The week's latest, so sending a line again corrects it. The
  earlier one isn't kept, so a slip replaces a good quote, and withdrawing the slip doesn't bring it
  back. Keeping each day's quote would allow that.
- **What is a likely slip?** A price far from what the market's other vendors ask that week. It's
  never judged against last week, since a real jump after a flood is what buyers need to see.
- **Should a market have a price when its true prices are over three times apart?** It does now,
  and rule 5 can then fail. Of 100, 400 and a mistyped 1000, it's 100 that looks like the slip, and
  the price is 700. No screen can tell which was mistyped. The median of all the quotes would keep
  rule 5 here, but would let a slip that was set aside move the price.
- **Does a basket with a missing item get a rank at all?** No. It's listed after the complete ones,
  and no price is made up for what's missing.
- **Who may report?** Only staff with a token, since anyone else could steer the buyers. Prices are
  open to all who can connect.
- **Will strangers be able to reach the port?** If so, the tunnel has to limit their connections.
  Behind one, every client has the same local address, so one who keeps enough connections open
  leaves staff with `ERR busy`. A second port for staff would avoid that.

## Rules that must always hold
1. Each vendor counts once per item per week, however often they are quoted.
2. A basket with a missing item is never ranked as cheaper than a complete one.
3. Weekly change compares only items and markets reported in both weeks.
4. A sack and a tin, in any currency, are compared at what they really cost for the same amount.
5. A few slips can't drag a market's price outside what its other vendors ask. That's only so today
   where those are within three times of each other (see above).
6. A report that was confirmed is never lost.
7. A withdrawal removes that one quote and no other, and once it's confirmed the quote stays gone.
8. Only staff can change a quote or learn a vendor's name.
9. BASKETS names every item whose price rests on one vendor, and every item that was quoted but has
   no price, and no others. It never names a vendor.
10. Two complete baskets share a rank just when they show the same cost, and the one that shows less
    ranks higher.
11. A client that the server has no room for is told `ERR busy`.

## Other rules
- Of a vendor's two quotes on one day, the one that arrived last counts.
- Slips are judged afresh at each query, so a later report can change an earlier one's verdict.
- A lone vendor who really is over five times dearer or cheaper than other markets is set aside
  until a second vendor agrees. If just two markets have a price and they're that far apart, a lone
  vendor in either is set aside.
- An item whose quotes are all set aside is missing, both from the basket and from the change.
- Last week is the calendar week before. A market that skipped it has no change.
- Quotes are saved as they were sent, so editing a table changes past weeks too. To keep them as
  they are, add a dated rate or a new measure. A quote that the tables no longer cover is shown as
  `unconverted` and set aside, or left out if its market or item has gone.
- A currency's latest rate stays in force however old it is. A quote from before its first is
  refused.
- A date is refused until it has begun somewhere, which is 14 hours before it does in UTC.
- Incomplete baskets are listed in the order of markets.csv.
- A price, a rate or a converted price may be up to 1,000,000,000, and a quantity or a size up to
  100,000. They have up to four decimals, but a rate has eight and a converted price six.
- A week holds up to 200,000 quotes, and 200 vendors for one item in one market. Old weeks are never
  removed, and reports get `ERR down` once the memory or the disk is full.
- Any staff member may replace or withdraw any quote. Who sent a quote isn't saved.
- A token is the rest of the LOGIN line, so it may have spaces in it.
- A line is only run once its newline has arrived. Replies to lines that were sent together may come
  together, once all of those are saved. If a client hangs up without reading them, the rest of a
  long batch isn't run.
- Blank lines are ignored. An unknown command, a wrong token, a line over 1,024 bytes, `ERR down` or
  five minutes of silence closes the connection. So does a line that takes over a minute to arrive.
- The server holds as many connections as its memory and its limit on open files allow. When it's
  full, a client that hasn't sent its first line within five seconds may get `ERR busy` and be
  closed, to make room for a new one.

# Notes

## Open questions
SPEC.md is a brief, so these were decided here. Each is the owner's to overrule.

- **Is a vendor one stall, or a trader who may sell in several markets?** Taken as a stall: a report
  names its vendor, and the same name in two markets is two vendors. Otherwise one Amina's quote
  would silently remove another's.
- **Which of a vendor's quotes counts?** The week's latest, so sending a line again corrects it.
- **What is a likely slip?** A price far from what the market's other vendors ask that week. It's
  never judged against last week, since a real jump after a flood is what buyers need to see.
- **Does a basket with a missing item get a rank at all?** No. It's listed after the complete ones,
  and no price is made up for what's missing.
- **Who may report?** Only staff with a token, since anyone else could steer the buyers. Prices are
  open to all who can connect.

## Rules that must always hold
1. Each vendor counts once per item per week, however often they are quoted.
2. A basket with a missing item is never ranked as cheaper than a complete one.
3. Weekly change compares only items and markets reported in both weeks.
4. A sack and a tin, in any currency, are compared at what they really cost for the same amount.
5. A few slips can't drag a market's price outside what its other vendors ask.
6. A report that was confirmed is never lost.

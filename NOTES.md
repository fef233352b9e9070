# Notes

## Open questions
The spec is silent on these. Each says what the service does until the owner decides.

- **What if an assigned piece later stops meeting its limit,** after a trip or a new rate? It stays
  assigned, and its part shows `at_risk`. Releasing it would undo every assignment whose piece is
  only visiting a workshop, and refusing the crew's record would hide what happened.
- **What if an assigned piece is cut?** The part gets the lightest of the new pieces that fits it,
  or else is unassigned, and the cut's reply says which. So a cut in a surface workshop often
  leaves the part to be assigned again once the copper is back underground.
- **Where is a piece in the future?** It remains where it is now. If no stay says where that is,
  the future is a gap too, at the worst rate.
- **Which moment of installation day counts?** All of it, in UTC. The day's highest level has to
  be at or under the limit.
- **Does a new rate or half-life apply to the past?** Yes, it's taken as a better measurement. If a
  place really changes, as with new shielding, list it as a new place.
- **Should the cleanest piece be saved for a stricter part?** It isn't. Parts are served in the
  order that they're asked for, so assign the strictest first, or name the piece.

## Rules that must always hold
1. No piece is given to a part unless it's projected to meet the limit on installation day.
2. Time that nobody accounted for counts as the worst listed exposure.
3. A cut piece carries its parent's whole history, including what's corrected later.
4. A cut neither makes nor loses copper: the pieces and the scrap weigh what the parent did.
5. A workshop visit that keeps to its allowance doesn't take a piece over its limit.
6. A piece is never in two places at once, or promised to two parts.
7. Only physicists set rates, the half-life and limits, and choose the stock.

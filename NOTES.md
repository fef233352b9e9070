# Notes

## Open questions
The spec is silent on these. Each says what the service does until the owner decides.

- **Should striking out a stay also strike out what a cut passed on from it?** It doesn't. Say a bar
  is wrongly recorded as underground, and then cut. Once that record is struck out, the new pieces
  still count as underground from the cut on, and can be assigned as clean, until each one's own
  stay is struck out. Striking them all at once would be safer, but a crew that only meant to
  correct when the parent arrived would have to record each piece again.
- **Should a visit that names a part also keep to the part that the piece is assigned to?** It
  doesn't. With `part_id` the answer is for that part alone, even if the piece is too light for it,
  so it can allow far longer than the piece's own part would. It could give the shorter of the two.
- **Who may say how clean new copper is?** Any crew member, with `initial_level`, and nobody checks
  it. Scrapping a piece and registering it again also wipes its history. It could need a physicist.
- **What if an assigned piece later stops meeting its limit,** after a trip or a new rate? It stays
  assigned, and its part shows `at_risk`. Releasing it would undo every assignment whose piece is
  only visiting a workshop, and refusing the crew's record would hide what happened.
- **What if an assigned piece is cut?** The part gets the lightest of the new pieces that fits it,
  or else is unassigned, and the cut's reply says which. So a cut in a surface workshop often
  leaves the part to be assigned again once the copper is back underground. Nothing fits once
  installation day is over, so a cut that's recorded after it leaves the part with no piece, even if
  the cut was made before. It could be judged as of the time of the cut instead.
- **Where is a piece in the future?** It remains where it is now. If no stay says where that is,
  the future is a gap too, at the worst rate.
- **Which moment of installation day counts?** All of it, in UTC. The day's highest level has to
  be at or under the limit. For a piece that's cut that day, that includes its parent's morning.
- **Does a new rate or half-life apply to the past?** Yes, it's taken as a better measurement. If a
  place really changes, as with new shielding, list it as a new place.
- **Should the cleanest piece be saved for a stricter part?** It isn't. Parts are served in the
  order that they're asked for, so assign the strictest first, or name the piece.

## Rules that must always hold
1. No piece is given to a part unless it's projected to meet the limit on installation day.
2. Time that nobody accounted for counts as the worst listed exposure.
3. A cut piece carries its parent's whole history, including what's corrected later.
4. A cut neither makes nor loses copper: the pieces and the scrap weigh what the parent did.
5. A workshop visit that keeps to its allowance doesn't take a piece over the limit of the part that
   it was planned for.
6. A piece is never in two places at once, or promised to two parts.
7. Only physicists set rates, the half-life and limits, and choose the stock.

## Other rules
- A token that's been replaced is refused from then on, but a request that had begun may finish.
- `GET /healthz` says that the service is running, even while its database is down.
- No piece can be registered until there's a half-life and at least one place.
- A record is of what has happened, so its times can't be in the future. One that's left out is now.
- A new stay doesn't end the open one. The crew has to end that, so an unrecorded trip is a gap.
- A stay that's struck out is kept in the database, with who struck it, but isn't shown.
- Weights are exact to the milligram. Copper lost in machining is a cut into one piece and scrap.
- A label belongs to one uncut piece at a time, so a piece's remainder may keep it.
- A cut ends the parent's stay, and each new piece gets the rest of it. A cut is refused if the
  parent has a stay that starts after it.
- A cut can't be undone, and a piece's weight and initial level can't be changed. A piece that was
  registered wrongly is cut wholly to scrap, and registered again.
- Rounding a level up ignores an excess of under one part in 10^12, which is the arithmetic's noise.
- A piece's `level` is null before its first ancestor's history begins, and after it's been cut.
- A piece has to weigh at least what its part does. Of equally clean pieces, the lightest is chosen,
  and then the first recorded.
- While a part has a piece, a change to its weight, limit or day is refused unless the piece fits.
- A workshop visit has to end with the piece home before installation day begins.

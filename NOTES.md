# Notes

## Open questions
The spec is a brief, so these were decided here. The owner may want them otherwise.

- **What are the chain's priority rules?** The spec doesn't give them, so the chain's administrator
  sets them: an order of market segments, and what ranks stays within a segment.
- **When does a deal lose money?** When its rooms and catering, less their costs, bring in less than
  the stays that it displaces, less theirs. A deal that exactly breaks even doesn't lose money.
- **Do stays that take a displaced stay's other nights count?** Yes: displaced income is the forecast's
  income without the group, less its income with it. So it's negative if a group pushes out a cheap
  stay of high priority and so lets in a dearer one.
- **What happens when a group signs?** The spec only has offers expire. Here sales staff confirm an
  approved offer before it expires, and it then keeps its rooms for good.
- **Are there room types?** No. A hotel has one pool of rooms, of the same size on every night.

## Rules that must always hold
1. A displaced stay counts once, with all its nights, even those outside the group's visit.
2. Forecast stays get rooms in the chain's order of priority, for all their nights or for none.
3. Groups never hold more rooms than the hotel has, on any night.
4. An approved offer keeps its rooms and its terms until it expires, unless sales withdraw it.
5. Only the general manager approves a deal that loses money.
6. A pending offer's figures take in every group that has been approved, so nobody decides on old ones.
7. Only a hotel's own staff see or change its offers and its forecast.

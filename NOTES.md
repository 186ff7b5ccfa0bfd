# Notes

## Open questions
The spec is a brief, so these were decided here. The owner may want them otherwise.

- **What are the chain's priority rules?** The spec doesn't give them, so the chain's administrator
  sets them: an order of market segments, and what ranks stays within a segment.
- **When does a deal lose money?** When its rooms and catering, less their costs, bring in less than
  the stays that it displaces, less theirs. A deal that exactly breaks even doesn't lose money.
- **Do stays that take a displaced stay's other nights count?** Yes: displaced income is the forecast's
  income without the group, less its income with it. So it's negative if a group pushes out a cheap
  stay of high priority and so lets in a dearer one. A stay whose day of arrival is over can't be let
  in. It can still be displaced, and then counts with all its nights, even those that are past.
- **What happens when a group signs?** The spec only has offers expire. Here sales staff confirm an
  approved offer before it expires, and it then keeps its rooms for good.
- **Are there room types?** No. A hotel has one pool of rooms, of the same size on every night.
- **Should a manager have to say what profit they saw?** Here `min_profit` is optional. Without it, a
  general manager who read a profit can approve what another approval has since made a loss.
- **Should a revenue manager be able to change the forecast that their own approvals go by?** Here they
  can, and old forecasts aren't kept. So they can empty it, approve a losing deal and put it back.
- **Should a deal on nights with no forecast go to the general manager?** Here it displaces nobody, so a
  revenue manager can approve it. The offer warns of that, but the queue and the approval don't.
- **Should a deal be decided again when a hold that it relied on ends?** Here it isn't. If two groups
  displace the same week, only the first pays for it. If that one then goes, the second may lose money
  without the general manager having seen it.
- **Can a manager take back a counter?** Here they can't, even if it has a slip in it, and sales can
  accept it until its day of arrival ends.
- **How long are offers kept, and with what history?** Here for good, with just their latest status, so
  one that expires or is withdrawn no longer shows who approved it. The quota allows a hotel 8 GB of them,
  so one salesperson can fill the memory, which stops every hotel's writes.
- **Who makes accounts, and how is a stolen password dealt with?** Here anyone can sign up under any free
  name, so the administrator has to ask whose it is before giving it a role. Passwords can't be changed.
  Staff can be dismissed and given a new account, but an administrator can't be removed.

## Rules that must always hold
1. A displaced stay counts once, with all its nights, even those outside the group's visit. No stay
   replaces it whose day of arrival is over.
2. Forecast stays get rooms in the chain's order of priority, for all their nights or for none.
3. Groups never hold more rooms than the hotel has, on any night.
4. An approved offer keeps its rooms and its terms until it expires, unless sales withdraw it.
5. Only the general manager approves a deal that loses money.
6. A pending offer's figures take in every group that has been approved, and a decision goes by them as
   they are at that moment.
7. Only a hotel's own staff see or change its offers and its forecast, and no reply to anyone else
   depends on them.

## Other rules
- A pending offer is evaluated afresh each time that it's shown, listed or decided. So its figures and
  its queue follow every approval, expiry, withdrawal, forecast, change of priorities and new day, in
  both directions. Nobody is notified. An approved offer keeps the figures that it was approved on.
- Pending and countered offers hold no rooms, and don't affect each other.
- A forecast's entry stands for separate bookings of one room, so some of its rooms can be displaced.
- Segments that the priorities don't list share the last place, and at first none is listed. Ties go to
  the stay with more income, then the earlier arrival, and then the shorter stay.
- A night outside the forecast has no demand but that of listed stays which run into it. The offer can
  still be approved, and `nights_without_forecast` warns of it.
- The break-even rate is one rate for all of the group's rooms and nights, and is never below zero.
- Better dates are the five most profitable within 14 days that have room, a forecast and more profit,
  with the same rooms, rates and catering. For an offer that has no room, any profit will do.
- An offer that has no room can be entered. It has no figures, and goes to the revenue manager to
  counter or decline.
- The general manager can decide any deal. A revenue manager can't decline one that loses money, but
  can counter it with terms that don't.
- A hold lasts a week unless the manager sets `expires_at`. No offer stays open past the end of its day
  of arrival, in the hotel's time zone.
- An accepted counter is evaluated again. It's refused if it has no room. It goes back to pending if it
  now loses more than its author agreed to, or if they no longer have the role to approve it.
- A hotel's capacity can't go below the rooms that are held on any night from tonight on.
- An account sees nothing until the administrator gives it a role at a hotel. The administrator needs
  one too, to see offers and forecasts.
- The limits are 20,000 rooms, 90 nights for a stay or a visit, 100,000,000 for a rate, 100 catering
  items, a forecast of 50,000 entries over 1,830 nights, and for each hotel 1,000 open offers (pending,
  countered or approved) and 100,000 in all.

# Notes

## Open questions
- What should happen to guests who are staying, when a hotel shrinks too far for them from tonight on? Rule 16
  keeps their past nights, but rule 2 gives a stay all its nights or none. So those who don't fit are left out
  with all their nights, both with a group and without, and no deal is charged for them. They have their rooms
  back if the hotel grows again.

## Rules that must always hold
1. A displaced stay counts once, with all its nights, even those outside the group's visit. No stay
   replaces it whose day of arrival is over.
2. Forecast stays get rooms in the chain's order of priority, for all their nights or for none.
3. Groups never hold more rooms than the hotel has, on any night.
4. An approved offer keeps its rooms and its terms until it expires, unless sales withdraw it or an
   amendment of theirs is approved.
5. Only the general manager approves a deal that loses money.
6. A pending offer's figures take in every group that has been approved, and a decision goes by them as
   they are at that moment.
7. Only a hotel's own staff see or change its offers and its forecast, and no reply to anyone else
   depends on them.
8. No manager approves a greater loss than they stated, whether directly or by a counter. The exception is
   a counter that was saved before losses had to be stated, which goes by the profit that it had then.
9. A counter that was taken back can never be accepted, and taking one back never takes rooms from a group
   that holds them.
10. No amendment changes a group's rooms, terms or expiry until it's approved. Then the group holds exactly
    its new rooms, never both sets or neither.
11. No amendment takes another group's rooms, or puts groups over the hotel's capacity on any night.
12. An amendment is approved on figures that count the group once, and at a loss only by a general manager
    who stated at least that loss.
13. A suggested hotel has room for the group, and its figures are exactly those that entering the same terms
    there would show.
14. Asking for other hotels changes no offer and holds no rooms, at any hotel.
15. Guests who had no room when their day of arrival ended never get one later, unless the forecast is replaced.
16. Shrinking a hotel takes no guest's room on a night that's past.

## Other rules
- The chain's administrator sets its priorities: an order of market segments, and what ranks stays within
  a segment.
- A deal loses money when its rooms and catering, less their costs, bring in less than the stays that it
  displaces, less theirs. One that exactly breaks even doesn't.
- Displaced income is the forecast's income without the group, less its income with it. So it's negative
  if a group pushes out a cheap stay of high priority and so lets in a dearer one. A stay whose day of
  arrival is over can still be displaced, and then counts with all its nights, even those that are past.
- A pending offer is evaluated afresh each time that it's shown, listed or decided. So its figures and
  its queue follow every approval, expiry, withdrawal, forecast, change of priorities and new day, in
  both directions. Nobody is notified. An approved offer keeps the figures that it was approved on.
- When a day ends at the hotel, each forecast entry that arrives that day is settled with the rooms that it had
  in the day's last moment, by the holds, capacity and priorities of that moment. A hold that expires at that
  very midnight still counts. That's so even if nobody used the service, or it was down, and what has been saved
  stands if the clock is set back.
- A settled entry never has more rooms than it came with. It's ranked by the present priorities like any other,
  can be displaced and is never a replacement. If what displaced it goes, it can have those rooms back.
  Amendments, better dates and other hotels go by the same settled entries.
- For forecast stays, a past night has the largest capacity that the hotel has had since that night ended. The
  list of nights goes by the present capacity.
- Data from before arrivals were settled has its past arrivals settled by the holds, capacity and priorities
  that it was saved with. A hotel's sizes from before then aren't known.
- Pending and countered offers hold no rooms, and don't affect each other.
- A forecast's entry stands for separate bookings of one room, so some of its rooms can be displaced.
- Segments that the priorities don't list share the last place, and at first none is listed. Ties go to
  the stay with more income, then the earlier arrival, and then the shorter stay.
- A night outside the forecast has no demand but that of listed stays which run into it. The offer can
  still be approved, by a revenue manager if it shows no loss. `nights_without_forecast` warns of it, in
  its evaluation and, while it's pending, in every list.
- The break-even rate is one rate for all of the group's rooms and nights, and is never below zero.
- Better dates are the five most profitable within 14 days that have room, a forecast and more profit,
  with the same rooms, rates and catering. For an offer that has no room, any profit will do.
- Other hotels are suggested for a pending offer only, so any other gets 409 `wrong_status`, even if it has a
  pending amendment. They're the five most profitable of those where the caller has a role of any kind, and
  that have the same currency, a day of arrival that isn't over there, a forecast for all of the group's
  nights, room, and more profit, even if that's a loss. For an offer that has no room, any profit will do. A
  tie goes to the hotel that was created first. A hotel that's at its quota of offers is still suggested.
  Rule 7 has no exception for them, so someone who works at one hotel always gets an empty list.
- An offer that has no room can be entered. It has no figures, and goes to the revenue manager to
  counter or decline.
- The general manager can decide any deal. A revenue manager can't decline one that loses money, but
  can counter it with terms that don't.
- An `approve` or a `counter` gets 409 `profit_changed` if its profit is below `min_profit`, and 409
  `loss_not_stated`, with that profit in the message, if it loses money and has no `min_profit`. A
  counter's profit is that of its own terms. These two come after every other refusal.
- A general manager can retract any counter, and a revenue manager only their own. The offer is then
  pending on the terms that it had before, until their day of arrival ends. If that's over, it's expired.
- Sales staff confirm an approved offer before it expires, and it then keeps its rooms for good.
- A hold lasts a week unless the manager sets `expires_at`. No offer stays open past the end of its day
  of arrival, in the hotel's time zone. While it's countered, that's the counter's day.
- An accepted counter is evaluated again. It's refused if it has no room. It goes back to pending if it
  now loses more than its author agreed to, or if they no longer have the role to approve it. What they
  agreed to is the profit that the counter had when it was made, and not its `min_profit`, which isn't kept.
- Sales staff can amend an approved or confirmed offer, unless its held or its new day of arrival is over.
  An offer has one amendment at most, so a new one replaces the last, with its counter or its refusal.
- An amendment holds no rooms, and affects no other offer. It's evaluated afresh as a whole deal, as if its
  offer held no rooms while every other hold stands. So are its counter, its better dates and its
  `current_profit`, which is what the held terms make now.
- An amendment is decided as an offer is, with the same roles and refusals. So one that loses money goes to
  the general manager, even if it loses less than the held terms. An accepted counter that no longer stands
  leaves it pending on the counter's terms.
- An approved amendment replaces the offer's terms and approval. A confirmed offer stays confirmed, and
  `expires_at` for it gets 400 `bad_expiry`. An approved one keeps its expiry, cut to the end of the new day
  of arrival, unless the manager sets `expires_at`, which may be up to the end of that day.
- An amendment of any status disappears when its offer expires or is withdrawn, when the held day of arrival
  ends, or when its own does. While it's countered, its own is the counter's, so a retraction may end it.
  Lapsing changes nothing else, not even the revision. Confirming an offer keeps its amendment.
- A list's `status` goes by the offer's own, and `goes_to` takes in pending amendments. A countered
  amendment is listed with the `arrival` and `nights` that sales asked for, as a countered offer is.
- A hotel's capacity can't go below the rooms that are held on any night from tonight on.
- An account sees nothing until the administrator gives it a role at a hotel. The administrator needs
  one too, to see offers and forecasts.
- The limits are 20,000 rooms, 90 nights for a stay or a visit, 100,000,000 for a rate, 100 catering
  items, a forecast of 50,000 entries over 1,830 nights, and for each hotel 1,000 open offers (pending,
  countered, approved, or confirmed with a pending or countered amendment) and 100,000 in all.

### Known limits
The owner has accepted these.
- There are no room types. A hotel has one pool of rooms, of the same size on every night from tonight on.
- A revenue manager can change the forecast that their own approvals go by, and old forecasts aren't kept.
  So they can empty it, approve a losing deal and put it back.
- A deal isn't decided again when a hold that it relied on ends. If two groups displace the same week, only
  the first pays for it. If that one then goes, the second may lose money without the general manager
  having seen it.
- Amending the group that paid for displaced guests can leave no group paying for them, just as withdrawing it
  and entering it again can. If a second group now shuts out the same guests, the amendment isn't charged for
  them, and the second isn't decided again.
- The service can't know who really came. Saving a forecast settles its past arrivals afresh, by the allocation
  at that moment, so it can let in guests who were turned away and hide a loss. For days that are over, managers
  should list only the guests who came.
- Offers are kept for good, with just their latest status, so one that expires or is withdrawn no longer
  shows who approved it, and a retracted counter leaves no trace. The quota allows a hotel 8 GB of them, or
  twice that with amendments, so one salesperson can fill the memory, which stops every hotel's writes.
- Anyone can sign up under any free name, so the administrator has to ask whose it is before giving it a
  role. Passwords can't be changed. Staff can be dismissed and given a new account, but an administrator
  can't be removed.

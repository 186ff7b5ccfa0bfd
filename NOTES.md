# Notes

## Rules that must always hold
1. **A displaced stay counts once,** with all its nights, even those that are past or outside the group's visit.
2. **Forecast stays get rooms in the chain's order of priority,** for all their nights or for none.
3. **Groups never hold more rooms than the hotel has,** on any night. No offer or amendment takes another
   group's rooms.
4. **An approved offer keeps its rooms, terms and expiry** until it expires, sales withdraw it or its amendment
   is approved. After such an approval it holds exactly its new rooms, never both sets or neither.
5. **Only a general manager approves a loss, and never a greater one than they stated.** That goes for offers,
   amendments and counters. A counter that was saved before losses had to be stated goes by the profit that it
   had then.
6. **A decision goes by the figures of that moment.** The figures of a pending offer or amendment take in every
   group that holds rooms, and count its own group once.
7. **Only a hotel's own staff see or change its offers and its forecast,** and no reply to anyone else depends
   on them.
8. **A counter that was taken back can never be accepted,** and taking one back takes no rooms from any group.
9. **A suggested hotel has room for the group,** and its figures are exactly those that entering the same terms
   there would show. Asking for suggestions changes no offer and holds no rooms, at any hotel.
10. **Days that are over stay as they were.** Guests who had no room when their day of arrival ended never get
    one later, unless the forecast is replaced. No stay whose day of arrival is over replaces a displaced one.
    Shrinking a hotel takes no guest's room on a night that's past.

## Other rules
SPEC.md and README.md give the rest.

### Forecasts and figures
- A forecast's entry stands for separate bookings of one room, so some of its rooms can be displaced.
- Segments that the priorities don't list share the last place. At first none is listed, and stays rank by
  their income. Ties go to the stay with more income, then the earlier arrival, and then the shorter stay.
- Displaced income is negative if a group pushes out a cheap stay of high priority and so lets in a dearer one.
- A deal that exactly breaks even doesn't lose money. The break-even rate is one rate for all of the group's
  rooms and nights, and is never below zero.
- Pending and countered offers and amendments hold no rooms, and affect no other offer.
- A pending offer's figures and queue follow every approval, expiry, withdrawal, forecast, change of priorities
  and new day, in both directions. Nobody is notified. An approved offer keeps the figures that it was
  approved on.
- A night outside the forecast has no demand but that of listed stays which run into it. The offer can still be
  approved, by a revenue manager if it shows no loss, and `nights_without_forecast` warns of it.
- An offer that has no room can be entered. It has no figures, and goes to the revenue manager to counter or
  decline.

### Suggestions
- Better dates are the five most profitable within 14 days that aren't past, and have room, a forecast and more
  profit, with the same rooms, rates and catering.
- A suggested hotel has the same currency, a day of arrival that isn't over there, and a forecast for all of the
  group's nights. A tie goes to the hotel that was created first. One that's at its quota of offers is still
  suggested.
- A suggestion may show a loss, if it's a smaller one. For an offer that has no room, any profit will do.
- Asking for other hotels for an offer that isn't pending gets 409 `wrong_status`, even if it has a pending
  amendment.

### Decisions and expiry
- The general manager can decide any deal. A revenue manager can't decline one that loses money, but can
  counter it with terms that don't.
- `profit_changed` and `loss_not_stated` come after every other refusal.
- An accepted counter is evaluated again. It's refused if it has no room. It goes back to pending, on the
  counter's terms, if it now loses more than its author agreed to, or if they no longer have the role to approve
  it. What they agreed to is the profit that the counter had when it was made, and not its `min_profit`.
- Retracting a counter leaves the offer pending on the terms that it had before, or expired if their day of
  arrival is over.
- A hold lasts a week unless the manager sets `expires_at`, and a confirmed one lasts for good. No offer stays
  open past the end of its day of arrival, in the hotel's time zone. While it's countered, that's the counter's
  day.

### Amendments
- An offer can't be amended once its held or its new day of arrival is over. It has one amendment at most, so a
  new one replaces the last, with its counter or its refusal.
- An amendment's counter and better dates are also evaluated as if its offer held no rooms.
- An amendment has the same roles and refusals as an offer. So one that loses money goes to the general manager,
  even if it loses less than the held terms.
- When an amendment is approved, a confirmed offer stays confirmed, and `expires_at` for it gets 400
  `bad_expiry`. An approved one keeps its expiry, cut to the end of the new day of arrival, unless the manager
  sets `expires_at`, which may be up to the end of that day.
- An amendment of any status disappears when its offer expires or is withdrawn, when the held day of arrival
  ends, or when its own does. While it's countered, its own is the counter's, so a retraction may end it.
  Lapsing changes nothing else, not even the revision. Confirming an offer keeps its amendment.
- A list's `status` goes by the offer's own, and `goes_to` takes in pending amendments. A countered offer or
  amendment is listed with the `arrival` and `nights` that sales asked for.

### Days that are over
- A day is settled by the holds, capacity and priorities of its last moment, even if nobody used the service or
  it was down. A hold that expires at that very midnight still counts. What has been saved stands if the clock
  is set back.
- A settled entry is ranked by the present priorities like any other. If what displaced it goes, it can have
  back the rooms that it came with. Amendments, better dates and other hotels go by the same settled entries.
- The list of nights goes by the hotel's present capacity, even for nights that are past.
- Data from before arrivals were settled has its past arrivals settled by the holds, capacity and priorities
  that it was saved with. A hotel's sizes from before then aren't known.

### Hotels and sizes
- A hotel's capacity can't go below the rooms that are held on any night from tonight on.
- An account sees nothing until the administrator gives it a role at a hotel. The administrator needs one too,
  to see offers and forecasts.
- The limits are 20,000 rooms, 90 nights for a stay or a visit, 100,000,000 for a rate, 100 catering items, a
  forecast of 50,000 entries over 1,830 nights, and for each hotel 1,000 open offers (pending, countered,
  approved, or confirmed with a pending or countered amendment) and 100,000 in all.

### Known limits
The owner has accepted these.
- There are no room types. A hotel has one pool of rooms, of the same size on every night from tonight on.
- If a hotel shrinks too far for guests who are staying, those who don't fit are left out with all their nights,
  and no deal is charged for them. They have their rooms back if the hotel grows again.
- A revenue manager can change the forecast that their own approvals go by, and old forecasts aren't kept.
  So they can empty it, approve a losing deal and put it back.
- If two groups displace the same guests, only the first pays for them, and a deal is never decided again. So if
  the first then expires, is withdrawn or is amended, no group may be paying for those guests, and the second may
  lose money without the general manager having seen it.
- Offers are kept for good, with just their latest status, so one that expires or is withdrawn no longer
  shows who approved it, and a retracted counter leaves no trace. The quota allows a hotel 8 GB of them, or
  twice that with amendments, so one salesperson can fill the memory, which stops every hotel's writes.
- Anyone can sign up under any free name, so the administrator has to ask whose it is before giving it a
  role. Passwords can't be changed. Staff can be dismissed and given a new account, but an administrator
  can't be removed.

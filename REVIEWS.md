# Reviews

## 2027-01-09, at 0adc27c
**No bug found.** Four gaps could hurt a user, and are for the owner to decide.

### What I tried
On the built server, unless it says otherwise:
- 6,000 random offers and steps on 30 chains of nine hotels, with ties, cents, past arrivals, short forecasts
  and kills. Figures, better dates, other hotels, the general manager's queue and which steps are refused all
  agreed with a model of my own.
- The edges of amounts, dates, expiries, `min_profit`, time zones, names and paging, and misspelled or repeated
  fields.
- A stranger, a dismissed salesperson, an administrator with no role, and an offer's id under another hotel.
- Repeated idempotency keys, also after a restart or a dismissal. Sixteen approvals racing a smaller capacity,
  40 times, with a kill in half of them. A hold that expired while the server was down, and a second server on
  the same data.
- Forecasts of 50,000 entries, one of them displaced whole (an 8 MB reply, in 0.1 s), a full quota of open offers,
  and 7,000 confirmed groups of 90 nights (about 13 ms a step). I didn't try the full 100,000 offers.
- On a simulated clock: asking for other hotels on each side of midnight, and gap 2.

### For the owner to decide
Each follows the rules in NOTES.md. The first two are close to known limits, but those don't cover them. Every
hotel here has 100 rooms and a room cost of 400, and the dates are in June 2035.

1. **An amendment can leave no group paying for displaced guests, so a loss never reaches the general manager.**
   The forecast has 100 stays of seven nights from 13 June at 3,000. The revenue manager approves A, 40 rooms on
   16 June at 20,000, which pays for 40 displaced weeks. They then approve B, 40 rooms on 17 June at 500, which
   displaces nobody more. Sales amend A's rate to 500. Since B now shuts out the same guests, the amendment shows
   a profit of 4,000, and the revenue manager approves it. Both approvals then record a `displaced_income` of 0
   and a profit of 4,000. Entered as one offer, the same rooms and rates lose 720,000. The known limit is about
   a hold that ends, and here none does. The only hint is the amendment's `current_profit` of 784,000.
2. **When a hold expires, guests that it has already turned away are counted as having come, which can hide a
   loss.** The forecast has 100 stays of seven nights from 13 June at 500, and 100 of one night on 16 June at
   3,400. A group that's approved on 12 June holds all the rooms on 14 June, which shuts out the week-long stays.
   An offer of 40 rooms on 16 June at 2,000 loses 56,000, and goes to the general manager. The first group is
   never confirmed, and expires as 14 June ends. On 15 June the offer shows a profit of 36,000, since it now
   displaces the cheap stays that were turned away on 13 June, and the revenue manager approves it. It really
   still loses 56,000. The known limit about guests who were turned away only names amendments. Here nobody takes
   a step, so nothing prompts a manager to replace the forecast first.
3. **Someone who works at one hotel is never suggested another** (the open question in NOTES.md). With Playa (70)
   and Tulum (60), as in the ticket, a salesperson at just Playa gets 200 and an empty `hotels`, which reads as
   "none is better". Sam, who works at both, gets Tulum at 64,000. The ticket asks for "the chain's other hotels".
   The only way around it is a role at each, and every role can also change things there.
4. **A suggested hotel may refuse the offer.** With 1,000 open offers, Tulum is still suggested at 64,000, and
   entering the terms there gets 409. NOTES.md says so, and it should be rare.

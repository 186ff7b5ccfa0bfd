# Reviews

## 2027-01-09, at 0adc27c
**No bug found.** Four gaps could hurt a user, and are for the owner to decide.

### What I tried
On the built server, unless it says otherwise:
- 6,000 random offers and steps on 30 chains of nine hotels, with ties, cents, past arrivals, short forecasts
  and kills. Figures, better dates, other hotels, the general manager's queue and which steps are refused all
  agreed with a model of my own.
- The edges of amounts, dates, expiries, `min_profit`, time zones, names and paging, and misspelled or repeated
  fields.
- A stranger, a dismissed salesperson, an administrator with no role, and an offer's id under another hotel.
- Repeated idempotency keys, also after a restart or a dismissal. Sixteen approvals racing a smaller capacity,
  40 times, with a kill in half of them. A hold that expired while the server was down, and a second server on
  the same data.
- Forecasts of 50,000 entries, one of them displaced whole (an 8 MB reply, in 0.1 s), a full quota of open offers,
  and 7,000 confirmed groups of 90 nights (about 13 ms a step). I didn't try the full 100,000 offers.
- On a simulated clock: asking for other hotels on each side of midnight, and gap 2.

### For the owner to decide
Each follows the rules in NOTES.md. The first two are close to known limits, but those don't cover them. Every
hotel here has 100 rooms and a room cost of 400, and the dates are in June 2035.

1. **An amendment can leave no group paying for displaced guests, so a loss never reaches the general manager.**
   The forecast has 100 stays of seven nights from 13 June at 3,000. The revenue manager approves A, 40 rooms on
   16 June at 20,000, which pays for 40 displaced weeks. They then approve B, 40 rooms on 17 June at 500, which
   displaces nobody more. Sales amend A's rate to 500. Since B now shuts out the same guests, the amendment shows
   a profit of 4,000, and the revenue manager approves it. Both approvals then record a `displaced_income` of 0
   and a profit of 4,000. Entered as one offer, the same rooms and rates lose 720,000. The known limit is about
   a hold that ends, and here none does. The only hint is the amendment's `current_profit` of 784,000.
2. **When a hold expires, guests that it has already turned away are counted as having come, which can hide a
   loss.** The forecast has 100 stays of seven nights from 13 June at 500, and 100 of one night on 16 June at
   3,400. A group that's approved on 12 June holds all the rooms on 14 June, which shuts out the week-long stays.
   An offer of 40 rooms on 16 June at 2,000 loses 56,000, and goes to the general manager. The first group is
   never confirmed, and expires as 14 June ends. On 15 June the offer shows a profit of 36,000, since it now
   displaces the cheap stays that were turned away on 13 June, and the revenue manager approves it. It really
   still loses 56,000. The known limit about guests who were turned away only names amendments. Here nobody takes
   a step, so nothing prompts a manager to replace the forecast first.
3. **Someone who works at one hotel is never suggested another** (the open question in NOTES.md). With Playa (70)
   and Tulum (60), as in the ticket, a salesperson at just Playa gets 200 and an empty `hotels`, which reads as
   "none is better". Sam, who works at both, gets Tulum at 64,000. The ticket asks for "the chain's other hotels".
   The only way around it is a role at each, and every role can also change things there.
4. **A suggested hotel may refuse the offer.** With 1,000 open offers, Tulum is still suggested at 64,000, and
   entering the terms there gets 409. NOTES.md says so, and it should be rare.

## 2027-01-09, second review, at 291a30f
**One bug found,** and two more gaps for the owner. Every hotel in the examples has 100 rooms, a room cost of 400
and a forecast for January 2027, and it's 9 January there. Move the dates to try them on another day.

### Bug: an approval lets in guests whose day of arrival is over, so the next deal's loss is hidden
**Input.** The priorities are the initial ones, and the forecast has:

| Stays | Arrival | Nights | Rate |
|-|-|-|-|
| 100 | 10 January | 7 | 3,000 |
| 100 | 8 January | 4 | 1,000 |
| 100 | 11 January | 1 | 3,500 |

The week-long stays fill the hotel, so the guests of 8 January were turned away, and their day is over.
1. Sales enter A, 40 rooms on 16 January at 20,000. It displaces 40 weeks, and its `replacements` are 40 of the
   one-night stays on 11 January, and rightly none from 8 January. The revenue manager approves its profit of 180,000.
2. Sales enter B, 40 rooms on 11 January at 2,900. The revenue manager approves it.

**The right answer.** B takes the rooms of the 40 one-night stays that A was just credited with. So its
`displaced_income` is 140,000 and its profit is -24,000, and the revenue manager gets 403 `loses_money`. Rule 1 in
NOTES.md says that no stay whose day of arrival is over replaces a displaced one, and rule 5 that only the general
manager approves a loss. The program gives just this answer if the stays of 8 January are left out of the forecast.
It also gives 156,000, which is 180,000 less 24,000, for the same rooms and rates as one offer.

**What the program did.** B lists as `displaced` 40 stays from 8 January, which never had a room. It shows a
`displaced_income` of 160,000 and a profit of 4,000, and goes to the revenue manager, whose approval gets 200 and
records those figures. The two approvals add up to 184,000. No hold ends and nothing is amended, so neither the known
limits nor gap 2 above cover it. I also saw it with the forecast and both offers entered on 8 January, and the
approvals made after a real midnight.

### For the owner to decide
These go on from the numbers above.

5. **Shrinking a hotel can make guests who are staying there vanish from the figures.** The forecast has just 40
   stays of seven nights from 8 January at 3,000, and a confirmed group had the other 60 rooms on 8 January. On
   9 January the administrator cuts the capacity to 60. An offer of 60 rooms on 10 January at 1,000 then displaces
   nobody and shows a profit of 36,000, and the revenue manager approves it. It really displaces all 40 and loses
   692,000, as the program says if there was no earlier group. The known limit says that a hotel has the same size
   on every night, but not that this can hide a loss. The forecast already has just the guests who came, so
   replacing it is no way around.
6. **Changing the priorities also decides past arrivals again.** Take the first two entries of the bug's forecast,
   with those of 8 January in `loyalty`, and no other group. B loses 628,000. Once the administrator lists `loyalty`
   first, B displaces those guests, who were turned away the day before. It shows a profit of 4,000, and the revenue
   manager approves it.

Gap 2 also happens if sales withdraw a confirmed group after its stay, which turned an offer's -56,000 into 36,000.

### What else I tried
On the built server, where the last review didn't look. None of it showed a bug.
- The full quota of 100,000 offers, 500 of them open: the refusal of one more, steps, paging with filters (under
  40 ms a page) and a kill. I took confirmed groups only to 8,000 (about 25 ms a step).
- Data written by 10fe490, d6fafa5 and 9d611af, with offers of every status, an old counter at a loss and an
  idempotency key. It all reads the same now, and those builds refuse to start on today's data.
- A journal that's cut short, has a changed byte or is missing, and a data folder that's reached by a link or moved
  while in use. The server refuses to start or to write, except that after a kill it takes a cut journal or a bad
  last line for a torn write, drops what follows and logs that.
- 100 hotels with the largest forecasts (other hotels in 3 s), 100 long segment names, and 24 slow reads at once
  beside writes. Full memory, and a repeated key whose reply was too large to keep.
- The end of the day in about 600 time zones, around each clock change of 2028 and 2100, against Python's. Of the
  2,198 days, 42 differ. Those that I looked at are in Canada and Morocco, and I put them down to Python's older
  data (2025b against 2026f).
- Staff names with accents, capitals, spaces and look-alike letters, a logout across a kill, and the hotels' cursor
  for someone who sees only some.

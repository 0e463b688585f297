# Reviews

## 8 January 2027, at 61c7d10

### Bugs

**1. A representative whose name is an email address can never be handed a bottle.**

- Input: the manager adds `ann` and `bo@winery.example` by `POST /reps`. Both get 201, and both log
  in. Ann books a visit, opens a Chenin and pours 60 ml. She sends `POST /bottles/:id/handover` with
  `{"to":"bo@winery.example"}`.
- Right answer: 200, with Bo's id as `rep`. The ticket says that `to` is "the name of anyone with an
  account, matched as it is for logging in", and README.md says the same. `unknown_rep` is only for a
  name that nobody has, or someone who's disabled.
- What it did: 400 `unknown_rep`, "nobody has that name, or they're disabled", though `GET /reps` lists
  that name as enabled. Bo's lineup still says to open a `new` Chenin.
- The manager gets the same refusal. Such a representative can give a bottle away, but it can't be
  handed back, and handing it to themselves gets `unknown_rep` in place of `same_rep`. No route changes
  a name, so a winery that logs its representatives in by email can't pass bottles among them at all.
  A manager whose `MANAGER_NAME` is an address could be handed one.

### For the owner to decide
Each of these follows README.md or NOTES.md. I saw each happen, and it could hurt someone.

1. **Asking for calls can put a booked visit off by a week.** On Monday at 09:00, Ann has booked A in
   Paarl, which sees people only on Mondays from 10:30 to 11:00. Her board expects her at 10:30. She
   asks for 2 calls, and is sent to B in Hermanus at 09:00. A moves to next Monday, and nobody else can
   book it meanwhile. Should a new call be allowed to make her miss a booked one?
2. **A handover can excuse a new bottle.** Ann is refused a second Chenin with `not_needed`. She hands
   hers to the manager, opens one, and is handed the first back, so she has two open. A receiver isn't
   asked, and no route shows a bottle's handovers. Should the manager see them?
3. **A receiver can rewrite the time before the handover.** Ann's late opening is refused, since her
   bottle would have done. Bo, who has it now, discards it with an `at` from when Ann had it, and the
   same opening gets 201. A `faulty` discard does that with no `at`. He can date a pour then too. This
   is the first question in NOTES.md.
4. **Some wine that was really used can't be recorded.** A forgotten pour is refused once its bottle
   has been handed over (404), its visit has ended, or the rest has been discarded (`too_much`), so it
   ends up as waste. A forgotten opening is refused once the next bottle of that wine is recorded, so
   its cost is in no figure. Should the manager be able to enter these?
5. **Disabling someone cancels a visit where they've poured.** It can't be reported, even once they're
   enabled again, so its order is in no figure and no follow-up is listed. Closing a restaurant spares
   such a visit. Should this?
6. **A visit that isn't reported stays on top.** Two days after Ann poured at A, her board still
   expects her there now, and puts a call in another area two hours off.
7. **A visit that outlasts its restaurant's closing still says to open a `new` bottle there.**

### What I tried, and found nothing wrong with
- Handovers to names in another case, with spaces or with accents typed either way, each compared with
  logging in. Handovers a minute before and after spoiling, and late openings on both sides of one.
- Strangers, other people's cursors and filters, malformed bodies, odd times, hours and prices, and
  paging through the longest names.
- Retries of handovers, bookings and refusals, including after a hand-back and after a kill.
- 200 rounds of seven requests at once: two handovers, a pour and two discards on one bottle, and two
  bookings of one restaurant. The wine always added up, and just one person had the bottle.
- A data folder reached through a link, which works. A second server on the same data, and a log cut in
  half, both refuse to start.
- 500 wines, 5,000 restaurants and a full bag: 8 calls take 0.6 s. When 25 people ask at once, the last
  waits 8.5 s, and no restaurant is booked twice. After 200,000 visits, a summary takes 1.1 s, and a
  late opening 0.04 s.

## 8 January 2027, a second review, at 7b6ddf7
The code is the same as for the review above, so its bug and its questions still stand.

### Bugs

**1. After one extra pour, a corked or empty bottle can't be replaced.**

- Input: X wants only Rosé. A wants Chenin, Syrah and Merlot, with the usual lineup of 3. Ann opens and
  pours a Rosé at X, and reports that visit. At A she opens and pours all three wines, and also pours
  60 ml of her Rosé, which gets 200. The Merlot is corked, so she discards it as `faulty`, and sends
  `POST /visits/:id/bottles` for another.
- Right answer: 201. NOTES.md says that a pour needn't be in the lineup, and that a poured wine's bottle
  "may be replaced if it will no longer do, so long as the restaurant wants the wine and no open bottle
  could take its place". A wants Merlot. Her only other open bottle is the Rosé, which A doesn't want, so
  it could never be in A's lineup. README.md too counts only "the other wanted wines" against the places.
- What it did: 409 `not_needed`, with or without an `at`. Without the Rosé pour, she gets 201.
- A bottle that has run dry is refused in the same way. So the buyer never tastes a sound Merlot, or else
  Ann opens one anyway, and its wine and cost are in no figure.

### For the owner to decide
I saw each of these happen. No document rules it out, but it could hurt someone.

1. **An extra pour takes a wanted wine off the lineup.** At A above, pouring 10 ml of the Rosé first drops
   the Merlot, and opening it gets `not_needed`. With a lineup of 1, nothing that the restaurant wants
   can be opened. No document says so. Should a wine that it doesn't want take a place?
2. **Undecided restaurants can keep the board from ever trying new ones.** Sixty restaurants wanted Chenin,
   and Ann made four calls each weekday, with nothing decided. In eight weeks she was sent to the same
   20 eight times each, to pour the same vintage, and never to the other 40. Should the follow-ups that
   nobody asked for stop at some point?
3. **Nobody can correct a slip.** An order of R180,000 for R1,800 stays in the summary. So does a bottle
   that was opened while its cost was entered as R9,000 for R90. A decline is as final, and any
   representative can record one anywhere, outside their areas and with nothing poured. Should the manager
   be able to put these right?
4. **A manager who leaves can't be shut out.** A restart with a new `MANAGER_NAME` adds a second manager,
   who gets 403 `outranked` for disabling the first or resetting their password. The first can still log
   in and read the summary.
5. **A colleague's visit wipes out a promise.** Ann promises a follow-up on Friday. On Tuesday Bo books
   that restaurant himself, and reports only "buyer out". The follow-up leaves the manager's list, and on
   Friday the board doesn't send her. Should a report that decides nothing settle it?
6. **The order of recording can excuse a bottle.** B has a lineup of 1, and wants Syrah and then Chenin.
   Ann opens a Syrah there, and then records that she'd opened a Chenin at A beforehand. Both get 201,
   though that Chenin would have done at B.
7. **A longer keeping time revives spoiled bottles.** A Chenin had spoiled a day earlier, and its 690 ml
   were waste. The manager changed 48 hours to 96. Waste went to 0, and the board said to pour it.
8. **`GET /healthz` gives 200 while nothing can be saved,** both when the data can't grow and writes get
   507, and when its folder has been replaced and they get 503.
9. **At the very limits, asking for 8 calls can fail on a slow machine.** With 5,000 restaurants that were
   each due a follow-up and had decided 600 vintages, it took 1 to 1.3 s in four runs. In a fifth, when the
   machine ran at half that speed, it got 422 `over_cpu` every time. Asking for 3 still worked.

### What I tried, and found nothing wrong with
- An upgrade of data saved at 3a7efe4. Its lists, summary, logins and retry keys survived, its bottles could
  be handed over, and its reports counted toward a drive. The old program then refuses to start on it.
- A limit on the size of the data's files, and its folder replaced while in use. Writes were refused, and
  none that had been acknowledged was lost.
- Disabling someone during their bookings, 40 times over, and halfway through a request's body. No visit
  stayed booked. Changing a password ends the other logins.
- A retry key used with another body, and by another person.
- Patches that are partial, null, empty or at odds with a wine's other fields. Areas with odd spaces and
  accents, and paging through names that grow when they're normalized or hold control characters.
- Hours that run from Sunday night into Monday, a summary from year 0 to 9999, and README.md's first sale.
- At the limits of question 9: the manager's lists of 200 take under 0.1 s, a summary 0.4 s, and a restart
  1.5 s.

The cases that need the clock moved ran as uncommitted tests, and the rest against the built server.

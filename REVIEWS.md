# Reviews

## 8 January 2027, at 61c7d10

### Bugs

**1. A representative whose name is an email address can never be handed a bottle.**

- Input: the manager adds `ann` and `bo@winery.example` by `POST /reps`. Both get 201, and both log
  in. Ann books a visit, opens a Chenin and pours 60 ml. She sends `POST /bottles/:id/handover` with
  `{"to":"bo@winery.example"}`.
- Right answer: 200, with Bo's id as `rep`. The ticket says that `to` is "the name of anyone with an
  account, matched as it is for logging in", and README.md says the same. `unknown_rep` is only for a
  name that nobody has, or someone who's disabled.
- What it did: 400 `unknown_rep`, "nobody has that name, or they're disabled", though `GET /reps` lists
  that name as enabled. Bo's lineup still says to open a `new` Chenin.
- The manager gets the same refusal. Such a representative can give a bottle away, but it can't be
  handed back, and handing it to themselves gets `unknown_rep` in place of `same_rep`. No route changes
  a name, so a winery that logs its representatives in by email can't pass bottles among them at all.
  A manager whose `MANAGER_NAME` is an address could be handed one.

### For the owner to decide
Each of these follows README.md or NOTES.md. I saw each happen, and it could hurt someone.

1. **Asking for calls can put a booked visit off by a week.** On Monday at 09:00, Ann has booked A in
   Paarl, which sees people only on Mondays from 10:30 to 11:00. Her board expects her at 10:30. She
   asks for 2 calls, and is sent to B in Hermanus at 09:00. A moves to next Monday, and nobody else can
   book it meanwhile. Should a new call be allowed to make her miss a booked one?
2. **A handover can excuse a new bottle.** Ann is refused a second Chenin with `not_needed`. She hands
   hers to the manager, opens one, and is handed the first back, so she has two open. A receiver isn't
   asked, and no route shows a bottle's handovers. Should the manager see them?
3. **A receiver can rewrite the time before the handover.** Ann's late opening is refused, since her
   bottle would have done. Bo, who has it now, discards it with an `at` from when Ann had it, and the
   same opening gets 201. A `faulty` discard does that with no `at`. He can date a pour then too. This
   is the first question in NOTES.md.
4. **Some wine that was really used can't be recorded.** A forgotten pour is refused once its bottle
   has been handed over (404), its visit has ended, or the rest has been discarded (`too_much`), so it
   ends up as waste. A forgotten opening is refused once the next bottle of that wine is recorded, so
   its cost is in no figure. Should the manager be able to enter these?
5. **Disabling someone cancels a visit where they've poured.** It can't be reported, even once they're
   enabled again, so its order is in no figure and no follow-up is listed. Closing a restaurant spares
   such a visit. Should this?
6. **A visit that isn't reported stays on top.** Two days after Ann poured at A, her board still
   expects her there now, and puts a call in another area two hours off.
7. **A visit that outlasts its restaurant's closing still says to open a `new` bottle there.**

### What I tried, and found nothing wrong with
- Handovers to names in another case, with spaces or with accents typed either way, each compared with
  logging in. Handovers a minute before and after spoiling, and late openings on both sides of one.
- Strangers, other people's cursors and filters, malformed bodies, odd times, hours and prices, and
  paging through the longest names.
- Retries of handovers, bookings and refusals, including after a hand-back and after a kill.
- 200 rounds of seven requests at once: two handovers, a pour and two discards on one bottle, and two
  bookings of one restaurant. The wine always added up, and just one person had the bottle.
- A data folder reached through a link, which works. A second server on the same data, and a log cut in
  half, both refuse to start.
- 500 wines, 5,000 restaurants and a full bag: 8 calls take 0.6 s. When 25 people ask at once, the last
  waits 8.5 s, and no restaurant is booked twice. After 200,000 visits, a summary takes 1.1 s, and a
  late opening 0.04 s.

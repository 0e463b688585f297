# Open Bottle Sales Calls

This is an HTTP service that plans the day for a winery's sales representatives. Sample bottles are
expensive, and most are poured away half full, so it sends each representative to the restaurants where
they can pour the bottles that they already have open, before those spoil.

The sales manager enters the wines and the restaurants. A representative asks for calls, and gets a
*board* of visits, each with a *lineup* of wines to pour. They record what they open, pour and sell, and
the manager sees waste, follow-up visits and sample cost per sale.

## Running it

    stet build
    MANAGER_NAME=manager MANAGER_PASSWORD='a long password' tmp/main

It listens on `HOST` and `PORT` (127.0.0.1 and 8080), and keeps its data in the folder `DATA` (data).
The manager's two settings are only needed to add a manager.

Here's a first morning. Run it in another shell, with curl and Python 3, while the server has no data.

```sh
api() { curl -s "127.0.0.1:8080$2" -H "Authorization: Bearer $1" --json "$3"; }
get() { curl -s "127.0.0.1:8080$2" -H "Authorization: Bearer $1"; }
show() { python3 -c "import json, sys; r = json.load(sys.stdin); print($1)"; }
log_in() { curl -s 127.0.0.1:8080/login --json "$1" | show 'r["token"]'; }
add() { api "$@" | show 'r["id"]'; }
next_call() { api $1 /calls '{"count":1}' | show 'r["visits"][0]["id"]'; }
describe() { get $1 /visits/$2 | show 'r["restaurant"]["name"], [(w["name"], w["source"]) for w in r["lineup"]]'; }

# The manager enters two wines, three restaurants and a representative.
manager=$(log_in '{"name":"manager","password":"a long password"}')
chenin=$(add $manager /wines '{"name":"Chenin","keeps_hours":48,"vintages":[{"year":2025,"bottle_cost":90}]}')
shiraz=$(add $manager /wines '{"name":"Shiraz","keeps_hours":72,"vintages":[{"year":2025,"bottle_cost":120}]}')
oak=$(add $manager /restaurants '{"name":"The Oak","wines":["'$chenin'"]}')
grill=$(add $manager /restaurants '{"name":"The Grill","wines":["'$shiraz'"]}')
terrace=$(add $manager /restaurants '{"name":"The Terrace","wines":["'$shiraz'","'$chenin'"]}')
rep=$(add $manager /reps '{"name":"ann","password":"another password"}')

# Ann makes her first call, where she opens a Chenin, pours it and takes an order.
ann=$(log_in '{"name":"ann","password":"another password"}')
visit=$(next_call $ann)
describe $ann $visit
bottle=$(add $ann /visits/$visit/bottles '{"wine":"'$chenin'","year":2025}')
api $ann /visits/$visit/pours '{"bottle":"'$bottle'","ml":60}' | show 'r["remaining_ml"], "ml left"'
api $ann /visits/$visit/report '{"orders":[{"wine":"'$chenin'","year":2025,"bottles":12,"amount":1800}]}' | show 'r["status"]'

# She asks for her next call, and the manager reads the summary.
describe $ann $(next_call $ann)
get $manager /summary | show '"Sample cost per sale:", r["total"]["sample_cost_per_sale"]'
```

It prints:

    The Oak [('Chenin', 'new')]
    690 ml left
    reported
    The Terrace [('Chenin', 'open'), ('Shiraz', 'new')]
    Sample cost per sale: 90.0

With nothing open, Ann's second call would have been The Grill, which needs fewer new bottles. She's sent
to The Terrace instead, because it can taste her open Chenin.

## Routes
Bodies are JSON, money is in rand, and times are RFC 3339. A field marked `?` may be left out. A list
takes `limit` and `cursor`, and replies with `items` and the `next` cursor. A refusal has an `error`
code and a `message`. Send an `Idempotency-Key` header to make a write safe to retry.

| For anyone with an account | |
|-|-|
| `POST /login` | `name`, `password`. The reply has a bearer `token` |
| `POST /logout` | Ends the session of the token that it's sent with |
| `PUT /me/password` | `old_password`, `password`. Ends all of your sessions, and replies with a new `token` |
| `POST /calls` | Books the best calls until you have `count?` (3) or the next would put a visit off, and returns your board |
| `GET /calls` | Your board: `visits` in order, each with its lineup, `expected_at` and `restaurant.area`, and spoiled bottles to `pour_away` |
| `POST /restaurants/:id/visits` | Books a restaurant of your own choice, as for an appointment |
| `POST /visits/:id/bottles` | Opens a bottle that the lineup calls for: `wine`, `year`, `at?` |
| `POST /visits/:id/pours` | `bottle`, `ml`, `at?` |
| `POST /visits/:id/report` | Ends a visit: `orders?` (each `wine`, `year`, `bottles`, `amount`), `declined?` (each `wine`, `year`), `follow_up_at?`, `note?` |
| `POST /visits/:id/cancel` | Ends a visit with no report |
| `POST /bottles/:id/discards` | `reason` (spoiled, faulty, spilled or leftover), `ml?` (all that's left), `at?` |
| `POST /bottles/:id/handover` | Gives a bottle to a colleague: `to`, the name that they log in with |
| `GET /visits`, `GET /visits/:id` | Yours, or everyone's for the manager. Filter by `rep` and `status` (booked, reported or canceled) |
| `GET /bottles`, `GET /bottles/:id` | The same, where `status` is unfinished or empty. One bottle comes with its pours and discards |
| `GET /wines`, `GET /restaurants`, `GET /restaurants/:id` | What the manager has entered, and each restaurant's declines and orders |

| For the manager | |
|-|-|
| `POST /wines`, `PATCH /wines/:id` | `name`, `keeps_hours`, the `vintages` on sale (each `year`, `bottle_cost`), `bottle_ml?` (750), `tasting_ml?` (60) |
| `POST /restaurants`, `PATCH /restaurants/:id` | `name`, the ids of the `wines` that it might buy with the likeliest first, `address?`, `lineup_size?` (3), `is_active?` (true), `area?` (none), `hours?` (any time) |
| `POST /reps`, `GET /reps` | `name`, `password` |
| `PUT /reps/:id/areas` | The `areas` where the board may send them. With none, as at first, that's everywhere |
| `PUT /reps/:id/password`, `POST /reps/:id/disable`, `POST /reps/:id/enable` | The first takes a `password` |
| `GET /follow-ups` | The follow-up visits that are owed, soonest first |
| `GET /summary` | Waste, visits, sales and sample cost per sale, in all, by wine and by representative. It takes `from?` and `to?` |

A restaurant's `hours` are up to 14 weekly spans, such as `{"day":"tue","from":"09:00","to":"12:00"}`,
in South African time (UTC+2). A call may begin from `from` until just before `to`, which may be `24:00`.

Making a restaurant inactive cancels its booked visit, unless that has a pour and so still needs its
report.

`GET /healthz` needs no account.

## How a day is timed
A representative is in the area of their latest call that has one, whether it's higher on the board or
was reported today. A call in a different area needs a *drive*. They arrive at the first call now, or
with a drive no sooner than an hour after their last report. They arrive at each later call an hour
after the previous one begins, or two with a drive.

A call begins, at its `expected_at`, as soon after that as its hours allow. It's *within reach* if the
wait is an hour at most.

A booked visit that has a pour is *under way*, until it's reported or canceled. Opening a bottle isn't
enough. Visits under way go first on the board, in the order that they were booked. Each needs no drive
and no wait, but takes its hour. After those, next is the earliest booked of the visits within reach, or
else the one that can begin soonest.

The board only knows where a representative is from what they record. It doesn't know that they've
arrived until they pour, or that they've left until they report or cancel. So a visit can lose first
place before its first pour, and one that's left unreported after a pour stays on top, even the next day.

## How calls are chosen
`POST /calls` builds the day in the same way, from the restaurants that are in the representative's
areas or have none. Visits under way go first. Then a booked visit within reach goes next, or else the
best restaurant within reach is booked. Failing both, it takes whatever can begin soonest, and a booked
visit wins a tie.

Booking stops just before the first call that would put a visit that you already had on a later day, in
South African time, than your board gave before you asked. The reply is then your board as usual, with
fewer visits than `count`. A visit may still move within its day, and booking a restaurant of your own
choice may move it further.

The best restaurant would taste the most open bottles that spoil within a day of its call's beginning.
Ties go to one with any open bottle to pour, then to one that needs no drive, then to the most open
bottles, then to a follow-up, then to fewer new bottles, then to the longest time since it was due a
call. A later call counts on what the earlier ones open and use up, and a bottle only counts toward a
choice if it will last that call's hour. A follow-up that's due doesn't go ahead of open bottles, since
in the owner's model that took waste from 29% to 56%.

## How a lineup is chosen
A bottle *will do* if the representative has it, and it's within its keeping time, holds a whole tasting,
and is of a wanted wine, in a vintage that's on sale and that the restaurant hasn't declined or ordered.

A lineup has up to `lineup_size` places. Bottles that will do take them first, and the likeliest of the
other wines take the rest. So with one place, nothing is opened while anything open can be poured.

A lineup is worked out afresh whenever it's read. Each wine's `source` is `open`, with the `bottle`
to use, or `new`, or `earlier_call` if a visit higher on the board is expected to open it. A board's
lineups are each for their `expected_at`, so one may say `new` for a wine whose open bottle will be spent
or spoiled by then. To make a visit early or out of turn, read it by itself. That gives its lineup for
now, which is what an opening is judged by.

## Handing a bottle over
You can hand a bottle that you have to anyone with an account, and the manager can hand over anyone's.
It moves at once, with all that's left in it, and spoils when it would have. The reply is the bottle,
whose `rep` is always whoever has it now, or had it last. Bags, lineups, calls and lists of bottles go
by that, so the giver gets 404 for it. In the summary, all of its wine, waste and cost still count for
whoever opened it.

A handover can't be dated, so record it before the receiver uses the bottle. Until then, it counts as
the giver's.

The first of these that applies refuses it:

| Refusal | Cause |
|-|-|
| 400 `unknown_rep` | Nobody has that name, or they're disabled |
| 409 `same_rep` | They already have the bottle |
| 409 `empty` | Nothing is left |
| 409 `spoiled` | It's past its keeping time |
| 409 `bag_full` | They already have 200 unfinished bottles |

## Recording late
Whoever records late should send `at` on openings, pours and discards alike, since anything without
one is taken to have happened when it was recorded. An opening's or a pour's may be from the visit's
booking to now, and a discard's from the bottle's opening to now.

A pour or a discard also has to be for a time when you had the bottle, or it gets 400 `bad_time`. It's
the receiver's from the very instant of a handover. Only a manager's discard is let off that.

A late opening is judged by what each bottle held at its `at`. Wine that was poured or discarded after
that instant was still there. But `faulty` wine was never fit to pour, so it counts as gone whatever its
time, and a corked bottle's replacement can be recorded late.

It's also judged by who had each bottle at its `at`. One that you've handed over since still counts
against it, and one that you've been handed since doesn't. A pour or a discard can't be recorded once
you've handed its bottle over, unless it's handed back, so record those first.

A late record goes by the wines and restaurants as they're described now. An opening is also refused if
you opened another bottle of that wine afterward, within the keeping time, and that one would have done,
since it's probably the same bottle. That holds whoever has it now.

No pour or discard, however it's dated, can take more than the bottle has left now. So a forgotten pour
is refused once the rest of its bottle has been discarded.

## Replacing a manager
1. Restart with the new manager's `MANAGER_NAME` and `MANAGER_PASSWORD`. The name has to be one that no
   account has had, since restarting with a name that's been used changes nothing.
2. Log in as the new manager, find the old one in `GET /reps`, and send `POST /reps/:id/disable`. Until
   then, they keep their access.

A manager can disable, enable and reset the password of every earlier manager, just as for a
representative. Doing any of those to yourself, or to a later manager, gets 403 `outranked`.

## What's proved, and what's tested
`stet prove --thorough` checks the proofs, and `stet test --thorough --scripts` runs the tests. The proofs
cover calls that don't panic, and take the store's tables and indexes on trust.

### The rules that must always hold
NOTES.md gives these rules in full, under the same numbers. A proof of *every route* covers any that's
added later too. The other proofs are of the functions that today's routes call.

| Rule | Proved, or checked as it runs | Only tested |
|-|-|-|
| 1. No spoiled bottle | **Proved:** each `bottle` in a lineup will do, as of its `expected_at` if it's on a board. One from an earlier call is shown as spoiling later than that. **Proved of every route:** no pour is saved for a time when its bottle had spoiled. | Which bottles are in `pour_away`, and that a retry's lineups are up to date. |
| 2. No declined vintage | **Proved:** no lineup has one, and the check of a report's vintages lets a restaurant decline any that it has tasted. **Proved of every route:** a report's declines and orders reach its restaurant, no decline is lost, and no pour of a declined vintage is saved. | A report's other refusals, such as for naming a vintage twice. |
| 3. No needless bottle | **Proved of every route:** a bottle is only opened for the caller's booked visit, in a vintage that might be bought there, when none of their bottles of that wine will do and the lineup has a place left. A late opening is held to that as "Recording late" says. **Proved:** a visit's lineup, and a board's first, never say to open a wine that has a bottle that will do. | That a late opening is accepted if it was needed. |
| 4. Every milliliter | **Proved of every route:** a bottle's poured, remaining and discarded milliliters add up to its size, and its pours and discards add up to those totals. No bottle is removed, and no pour or discard is changed or removed. | That the records survive crashes, and that retries add none. |
| 5. One of us at a restaurant | **Checked on every write:** a restaurant has at most one booked visit. | What people are told when they book at once. |
| 6. Who may see and do what | **Checked on every write:** only a manager changes wines, restaurants' descriptions and areas, and a representative changes only their own visits and the bottles that they have. **Proved of every route:** a pour is at the caller's booked visit, from a bottle that they have. **Proved:** looking up a colleague's bottle or visit, or pouring from their bottle, is refused as if it didn't exist. | Signing in, who may manage accounts or see which lists, and that no other reply gives away a representative's bottles, pours or order amounts. |
| 7. Inactive restaurants | **Proved of every route:** making one inactive leaves no visit booked there that has no pour, and doesn't touch one that has. Nobody can book one. | That the visit ends just as a canceled one does. |
| 8. Hours and drives | **Proved:** each call that has no pour is expected within its hours. None is expected before now, or less than an hour after the one before. One that needs a drive is at least two hours after the one before, or if it's first, an hour after each of today's reports. While a visit is under way in one area, no call without a pour is expected in another less than two hours from now. | That a board expects no call later than it has to, how areas are matched, and when a day begins. |
| 9. My areas | **Proved:** asking for calls books no restaurant outside them. | How areas are matched. |
| 10. Visits under way first | **Proved:** a board has all of the representative's booked visits, and none that has a pour is below one that hasn't. | The rest of a board's order. |
| 11. One bag | **Proved:** a representative's bag has all of the unfinished bottles that they have, and no others. A handover moves just its bottle, and doesn't change when it spoils. **Proved of every route:** a handover never changes what's in a bottle, its wine, its cost, or when or by whom it was opened. | Finding the receiver, and refusing one who's disabled. |
| 12. Unwanted pours | **Proved:** the function that chooses a lineup gives a poured wine a place only if the restaurant wants it. | That such a pour counts in every other way. |
| 13. No visit put off | **Checked before each call is booked,** and it's proved that a request keeps no booking that fails the check. | That the check compares the right days, and that booking stops no sooner than it has to. |
| 14. Only while I had it | **Proved of every route:** a pour or a discard is only saved for someone who has the bottle and had it at its time, except for a manager's discard. Nothing changes who had a bottle at an earlier time. | Nothing more. |

Times are taken on trust, so a discard that's dated earlier can excuse an opening, if it's by a manager
or by whoever had the bottle then. What a restaurant has tasted, declined and ordered, and that it's
booked, are no secret. Nor is a full bag, since `bag_full` tells a giver of it.

### What else is proved
- The function that chooses a lineup fills its places as "How a lineup is chosen" says. It names only
  wanted wines, none twice and none that's been poured. The forecast that a board's later calls go by
  makes no bottle fresher or fuller than it is.
- The function that times one call picks the first moment that its hours allow after arriving.
- The function that compares calls picks one within reach if it can, and otherwise one of the soonest.
  Among those, it picks one that saves the most bottles about to spoil, and never one with nothing open
  to pour if another has something.
- An opening that isn't late is accepted if the visit's lineup calls for it and the bag has room, and it
  adds one full bottle.
- A pour that keeps rules 1, 2 and 14 is accepted if the bottle has that much now and the visit has room.
  A discard that keeps rule 14 is accepted if the bottle has that much now and any `at` is in range, and
  it's saved with its reason and time. Each takes just the amount given.
- Once its receiver has been found, a handover is accepted just when none of the other refusals applies.
- The check of a report's vintages accepts just those that NOTES.md says may be ordered or declined.
- Each count in a summary is the sum over the period's bottles and visits. Waste, its cost, its percentage
  and sample cost per sale follow from those as NOTES.md says, rounding included. Waste is never more
  than was opened, in milliliters or in rand.

Every write is also checked to leave an ended visit as it is, and to keep within the limits on wines and
restaurants.

### What else is only tested
- That each route gives the proved functions the right caller, time and input, and sends all of their
  answer, with each figure under its own name.
- Which of several usable bottles or vintages a lineup names, the order of its open bottles, and the
  rest of the forecast.
- Which restaurants are compared for a call, what's within reach, how many bottles each would save, and
  that the best is the one booked.
- Follow-ups, which refusal a handover gets, and which managers can shut out which.
- Surviving crashes, retries and requests at the same time.

Much of that testing is by generated working days, in which representatives follow the board or ignore it,
hand bottles over, record things late, retry and cancel, while the manager changes wines, restaurants,
areas and hours. Every choice of a call, expected time, lineup, refusal and summary figure is checked
against books that share no code with the server.

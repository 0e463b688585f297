# Open Bottle Sales Calls

A visit board for wine representatives, as an HTTP service. It chooses each one's next restaurants by
what they can pour from the sample bottles that they already have open, before those spoil. The
sales manager sees waste, follow-up visits and sample cost per sale.

## Running it

    stet build
    MANAGER_NAME=manager MANAGER_PASSWORD='a long password' tmp/main

It listens on `HOST` and `PORT` (127.0.0.1 and 8080), and keeps its data in the folder `DATA` (data).
The manager's two settings are only needed to add a manager. Here's a first sale, from another shell:

```sh
api() { curl -s "127.0.0.1:8080$2" -H "Authorization: Bearer $1" ${3:+--json "$3"}; }
field() { python3 -c "import json, sys; print(json.load(sys.stdin)$1)"; }
log_in() { curl -s 127.0.0.1:8080/login --json "$1" | field '["token"]'; }

manager=$(log_in '{"name":"manager","password":"a long password"}')
wine=$(api $manager /wines '{"name":"Chenin Blanc","keeps_hours":48,"vintages":[{"year":2025,"bottle_cost":90}]}' | field '["id"]')
api $manager /restaurants '{"name":"The Oak","wines":["'$wine'"]}'
api $manager /reps '{"name":"ann","password":"another password"}'

ann=$(log_in '{"name":"ann","password":"another password"}')
visit=$(api $ann /calls '{"count":3}' | field '["visits"][0]["id"]')
bottle=$(api $ann /visits/$visit/bottles '{"wine":"'$wine'","year":2025}' | field '["id"]')
api $ann /visits/$visit/pours '{"bottle":"'$bottle'","ml":60}'
api $ann /visits/$visit/report '{"orders":[{"wine":"'$wine'","year":2025,"bottles":12,"amount":1800}]}'

api $manager /summary
```

## Replacing a manager
1. Restart with the new manager's `MANAGER_NAME` and `MANAGER_PASSWORD`. The name has to be one that no
   account has had, since restarting with a name that's been used changes nothing.
2. Log in as the new manager, find the old one in `GET /reps`, and send `POST /reps/:id/disable`. Until
   then, they keep their access.

A manager can disable, enable and reset the password of every earlier manager, just as for a
representative. Doing any of those to yourself, or to a later manager, gets 403 `outranked`.

## Routes
Bodies are JSON, money is in rand, and times are RFC 3339. A field marked `?` may be left out. A list
takes `limit` and `cursor`, and replies with `items` and the `next` cursor. A refusal has an `error`
code and a `message`. Send an `Idempotency-Key` header to make a write safe to retry.

| For anyone with an account | |
|-|-|
| `POST /login`, `POST /logout` | `name`, `password`. The reply has a bearer `token` |
| `PUT /me/password` | `old_password`, `password` |
| `POST /calls` | Books the best calls until you have `count?` (3) or the next would put a visit off, and returns your board |
| `GET /calls` | Your board: `visits` in order, each with its lineup, `expected_at` and `restaurant.area`, and spoiled bottles to `pour_away` |
| `POST /restaurants/:id/visits` | Books a restaurant of your own choice, as for an appointment |
| `POST /visits/:id/bottles` | Opens a bottle that the lineup calls for: `wine`, `year`, `at?` |
| `POST /visits/:id/pours` | `bottle`, `ml`, `at?` |
| `POST /visits/:id/report` | Ends a visit: `orders?` (each `wine`, `year`, `bottles`, `amount`), `declined?` (each `wine`, `year`), `follow_up_at?`, `note?` |
| `POST /visits/:id/cancel` | Ends a visit with no report |
| `POST /bottles/:id/discards` | `reason` (spoiled, faulty, spilled or leftover), `ml?` (all that's left), `at?` |
| `POST /bottles/:id/handover` | Gives a bottle to a colleague: `to`, the name that they log in with |
| `GET /visits`, `GET /visits/:id` | Yours, or everyone's for the manager. Filter by `rep` and `status` (booked, reported or canceled) |
| `GET /bottles`, `GET /bottles/:id` | The same, where `status` is unfinished or empty. One bottle comes with its pours and discards |
| `GET /wines`, `GET /restaurants`, `GET /restaurants/:id` | What the manager has entered, and each restaurant's declines and orders |

| For the manager | |
|-|-|
| `POST /wines`, `PATCH /wines/:id` | `name`, `keeps_hours`, the `vintages` on sale (each `year`, `bottle_cost`), `bottle_ml?` (750), `tasting_ml?` (60) |
| `POST /restaurants`, `PATCH /restaurants/:id` | `name`, the ids of the `wines` that it might buy with the likeliest first, `address?`, `lineup_size?` (3), `is_active?` (true), `area?` (none), `hours?` (any time) |
| `POST /reps`, `GET /reps` | `name`, `password` |
| `PUT /reps/:id/areas` | The `areas` where the board may send them. With none, as at first, that's everywhere |
| `PUT /reps/:id/password`, `POST /reps/:id/disable`, `POST /reps/:id/enable` | The first takes a `password` |
| `GET /follow-ups` | The follow-up visits that are owed, soonest first |
| `GET /summary` | Waste, visits, sales and sample cost per sale, in all, by wine and by representative. It takes `from?` and `to?` |

A restaurant's `hours` are up to 14 weekly spans, such as `{"day":"tue","from":"09:00","to":"12:00"}`,
in South African time (UTC+2). A call may begin from `from` until just before `to`, which may be `24:00`.

Making a restaurant inactive cancels its booked visit. If a pour has been recorded at that visit, it
stays booked, so that it can still be reported.

`GET /healthz` needs no account.

## How a day is timed
A representative is in the area of their latest call that has one, whether it's higher on the board or
was reported today. A call in a different area needs a *drive*. They arrive at the first call now, or
with a drive no sooner than an hour after their last report. They arrive at each later call an hour
after the previous one begins, or two with a drive.

A call begins, at its `expected_at`, as soon after that as its hours allow. It's *within reach* if the
wait is an hour at most.

A booked visit that has a pour is *under way*, until it's reported or canceled. Opening a bottle isn't
enough. Visits under way go first on the board, in the order that they were booked. Each needs no drive
and no wait, but takes its hour. After those, next is the earliest booked of the visits within reach, or
else the one that can begin soonest.

The board only knows where a representative is from what they record. It doesn't know that they've
arrived until they pour, or that they've left until they report or cancel. So a visit can lose first
place before its first pour, and one that's left unreported after a pour stays on top, even the next day.

## How calls are chosen
`POST /calls` builds the day in the same way, from the restaurants that are in the representative's
areas or have none. Visits under way go first. Then a booked visit within reach goes next, or else the
best restaurant within reach is booked. Failing both, it takes whatever can begin soonest, and a booked
visit wins a tie.

Booking stops just before the first call that would put a visit that you already had on a later day, in
South African time, than your board gave before you asked. The reply is then your board as usual, with
fewer visits than `count`. A visit may still move within its day, and booking a restaurant of your own
choice may move it further.

The best restaurant would taste the most open bottles that spoil within a day of its call's beginning.
Ties go to one with any open bottle to pour, then to one that needs no drive, then to the most open
bottles, then to a follow-up, then to fewer new bottles, then to the longest time since it was due a
call. A later call counts on what the earlier ones open and use up, and a bottle only counts toward a
choice if it will last that call's hour.

A lineup is worked out afresh whenever it's read. Each wine's `source` is `open`, with the `bottle`
to use, or `new`, or `earlier_call` if a visit higher on the board is expected to open it. A board's
lineups are each for their `expected_at`, so one may say `new` for a wine whose open bottle will be spent
or spoiled by then. To make a visit early or out of turn, read it by itself. That gives its lineup for
now, which is what an opening is judged by.

## Handing a bottle over
You can hand a bottle that you have to anyone with an account, and the manager can hand over anyone's.
It moves at once, with all that's left in it, and spoils when it would have. The reply is the bottle,
whose `rep` is always whoever has it now, or had it last. Bags, lineups, calls and lists of bottles go
by that, so the giver gets 404 for it. In the summary, it still counts for whoever opened it.

A handover can't be dated, so record it before the receiver uses the bottle. Until then, it counts as
the giver's.

The first of these that applies refuses it:

| Refusal | Cause |
|-|-|
| 400 `unknown_rep` | Nobody has that name, or they're disabled |
| 409 `same_rep` | They already have the bottle |
| 409 `empty` | Nothing is left |
| 409 `spoiled` | It's past its keeping time |
| 409 `bag_full` | They already have 200 unfinished bottles |

## Recording late
Whoever records late should send `at` on openings, pours and discards alike, since anything without
one is taken to have happened when it was recorded. An opening's or a pour's may be from the visit's
booking to now, and a discard's from the bottle's opening to now.

A pour or a discard also has to be for a time when you had the bottle, or it gets 400 `bad_time`. It's
the receiver's from the very instant of a handover. Only a manager's discard is let off that.

A late opening is judged by what each bottle held at its `at`. Wine that was poured or discarded after
that instant was still there. But `faulty` wine was never fit to pour, so it counts as gone whatever its
time, and a corked bottle's replacement can be recorded late.

It's also judged by who had each bottle at its `at`. One that you've handed over since still counts
against it, and one that you've been handed since doesn't. A pour or a discard can't be recorded once
you've handed its bottle over, so record those first.

No pour or discard, however it's dated, can take more than the bottle has left now. So a forgotten pour
is refused once the rest of its bottle has been discarded.

## What's proved, and what's tested
A bottle *will do* if the representative has it, and it's within its keeping time, holds a tasting, and
is of a wanted wine, in a vintage that's on sale and that the restaurant hasn't declined or ordered.
The proofs cover calls that don't panic, and take the store's tables and indexes on trust.

**Proved of every route,** including any that's added later:
- A bottle is only opened for one of the caller's booked visits, in a vintage that might be bought
  there, and when none of their bottles of that wine will do. The lineup also has to have a place left,
  after the other wanted wines that were poured there or have a bottle that will do.
- A pour is only saved at the caller's booked visit, from a bottle that they have and had at its time,
  within its keeping time, and of a vintage that hasn't been declined there.
- A discard is only saved for a manager, or for someone who has the bottle and had it at its time.
- A bottle's poured, remaining and discarded milliliters add up to its size, and its pours and
  discards add up to those totals. No bottle is removed, and no pour or discard is changed or removed.
- A handover never changes what's in a bottle, its wine, its cost, or when or by whom it was opened.
  Nothing changes who had a bottle at an earlier time.
- A report's declines and orders reach its restaurant, and a decline is never lost.
- Making a restaurant inactive leaves no visit booked there that has no pour, and doesn't touch one that
  has. Nobody can book an inactive restaurant.

A late record is judged at the time that it gives, with three exceptions. The manager's changes and
`faulty` discards count however much later they came. A bottle of the same wine that was opened
afterward, within the keeping time, counts against an opening. A pour or a discard also goes by who has
its bottle now. Times are taken on trust, so a discard that's dated earlier can excuse an opening,
if it's by a manager or by whoever had the bottle then.

**Proved of the functions that the routes call:**
- A representative's bag has all of the unfinished bottles that they have, and no others, so each is in
  exactly one bag.
- Once its receiver has been found, a handover is accepted just when they don't have the bottle,
  something is left in it, it's within its keeping time, and their bag has room. It moves just that
  bottle, from that instant, and doesn't change when it spoils. Finding the receiver is only tested.
- In a visit's lineup, and in every lineup on a board, each `bottle` that's named will do and no
  vintage has been declined. A visit's lineup, and a board's first, never say to open a wine that has
  a bottle that will do. For a board, all of that is as of each call's `expected_at`, and a bottle from
  an earlier call is shown as spoiling later than that.
- Each call on a board that has no pour is expected within its restaurant's hours. None is expected
  before now, or less than an hour after the one before. One that needs a drive is expected at least two
  hours after the one before, or if it's the first, an hour after each of today's reports.
- The function that times one call picks the first moment that its hours allow after arriving. That a
  board expects no call later than it has to is only tested.
- A board has every one of the representative's booked visits, and none that has a pour is below one
  that hasn't. While a visit is under way in one area, no call without a pour is expected in another
  less than two hours from now.
- Asking for calls books no restaurant outside the representative's areas.
- The function that chooses a lineup gives a poured wine a place only if the restaurant wants it. It
  fills the other places from open bottles first, and then with the likeliest wines that have a vintage
  to offer. It names only wanted wines, none twice and none that's been poured. For a board's later
  calls, it goes by a forecast of what the earlier ones will leave in the bag. All that's proved of the
  forecast is that it makes no bottle fresher or fuller than it is.
- An opening that isn't late is accepted if the visit's lineup calls for it and the bag has room. A
  pour that keeps the rule above is accepted if the bottle has that much now and the visit has room,
  and a discard just when the bottle has that much now, any `at` is in range, and the caller is a
  manager or had the bottle then. An opening adds one full bottle, the others take just the amount
  given, and a discard is saved with its reason and time.
- A report may order a vintage just when it's on sale or was poured at that visit, and decline one just
  when it's on sale or was ever poured at that restaurant. A separate check, which is only tested,
  refuses a report that names a vintage twice.
- Each count in a summary, in all, by wine and by representative, is the sum over the period's bottles
  and visits, with each bottle under whoever opened it. Waste, its cost, its percentage and sample cost
  per sale follow from those as NOTES.md says, rounding included. Waste is never more than was opened,
  in milliliters or in rand.
- Looking up another representative's bottle or visit, or pouring from their bottle, gets the same
  refusal as if it didn't exist.
- The function that compares possible calls picks one within reach if there is one, and otherwise one
  of the soonest. Among those, it picks one that saves the most bottles about to spoil, and never one
  with nothing open to pour if another has something. Which restaurants it's given, how many bottles
  each would save, and that its pick is the one booked are only tested.

**Checked on every write:** a restaurant has at most one booked visit, only the manager changes wines,
restaurants' descriptions and representatives' areas, a representative changes only their own visits
and the bottles that they have, a visit that has ended stays as it is, and there aren't too many wines
or restaurants. Before a request for calls books one, it checks that no visit would be put off to a
later day, and it's proved to keep no booking that fails that check.

**Only tested:**
- That each route gives those functions the right caller, time and input, and sends all of their
  answer, with each figure under its own name.
- Which of several usable bottles or vintages a lineup names, the order of its open bottles, the rest
  of the forecast, which bottles are in `pour_away`, and follow-ups.
- The rest of a board's order, that calls are chosen for a day in that order, what's within reach, how
  areas are matched, and when a day begins. That the check for a visit that's put off goes by the days
  that the board shows, and that booking stops no sooner than it has to.
- That a late opening is accepted if it was needed, and that closing a restaurant ends its visit just as
  a cancellation does.
- That a bottle never goes to someone who's disabled, and which refusal a handover gets.
- Which managers can shut out which.
- Signing in, who may see which lists, and that no other reply gives away a representative's bottles,
  pours or order amounts. What a restaurant has tasted, declined and ordered, and that it's booked,
  are no secret. A bottle's history goes with it when it's handed over, and `bag_full` tells a giver
  that the receiver's bag is full.
- Surviving crashes, retries and requests at the same time, and that a retry's lineups are up to date.

The first four rest mostly on generated working days, in which representatives follow the board or
ignore it, hand bottles over, record things late, retry and cancel, while the manager changes wines,
restaurants, areas and hours. Every choice of a call, expected time, lineup, refusal and summary figure
is checked against books that share no code with the server.

# Open Bottle Sales Calls

A visit board for wine representatives, as an HTTP service. It chooses each one's next restaurants by
what they can pour from the sample bottles that they already have open, before those spoil. The
sales manager sees waste, follow-up visits and sample cost per sale.

## Running it

    stet build
    MANAGER_NAME=manager MANAGER_PASSWORD='a long password' tmp/main

It listens on `HOST` and `PORT` (127.0.0.1 and 8080), and keeps its data in the folder `DATA` (data).
The manager's two settings are only needed the first time. Here's a first sale, from another shell:

```sh
api() { curl -s "127.0.0.1:8080$2" -H "Authorization: Bearer $1" ${3:+--json "$3"}; }
field() { python3 -c "import json, sys; print(json.load(sys.stdin)$1)"; }
log_in() { curl -s 127.0.0.1:8080/login --json "$1" | field '["token"]'; }

manager=$(log_in '{"name":"manager","password":"a long password"}')
wine=$(api $manager /wines '{"name":"Chenin Blanc","keeps_hours":48,"vintages":[{"year":2025,"bottle_cost":90}]}' | field '["id"]')
api $manager /restaurants '{"name":"The Oak","wines":["'$wine'"]}'
api $manager /reps '{"name":"ann","password":"another password"}'

ann=$(log_in '{"name":"ann","password":"another password"}')
visit=$(api $ann /calls '{"count":3}' | field '["visits"][0]["id"]')
bottle=$(api $ann /visits/$visit/bottles '{"wine":"'$wine'","year":2025}' | field '["id"]')
api $ann /visits/$visit/pours '{"bottle":"'$bottle'","ml":60}'
api $ann /visits/$visit/report '{"orders":[{"wine":"'$wine'","year":2025,"bottles":12,"amount":1800}]}'

api $manager /summary
```

## Routes
Bodies are JSON, money is in rand, and times are RFC 3339. A field marked `?` may be left out. A list
takes `limit` and `cursor`, and replies with `items` and the `next` cursor. A refusal has an `error`
code and a `message`. Send an `Idempotency-Key` header to make a write safe to retry.

| For anyone with an account | |
|-|-|
| `POST /login`, `POST /logout` | `name`, `password`. The reply has a bearer `token` |
| `PUT /me/password` | `old_password`, `password` |
| `POST /calls` | Books the best calls until you have `count?` (3), and returns your board |
| `GET /calls` | Your board: `visits` with their lineups, and spoiled bottles to `pour_away` |
| `POST /restaurants/:id/visits` | Books a restaurant of your own choice, as for an appointment |
| `POST /visits/:id/bottles` | Opens a bottle that the lineup calls for: `wine`, `year`, `at?` |
| `POST /visits/:id/pours` | `bottle`, `ml`, `at?` |
| `POST /visits/:id/report` | Ends a visit: `orders?` (each `wine`, `year`, `bottles`, `amount`), `declined?` (each `wine`, `year`), `follow_up_at?`, `note?` |
| `POST /visits/:id/cancel` | Ends a visit with no report |
| `POST /bottles/:id/discards` | `reason` (spoiled, faulty, spilled or leftover), `ml?` (all that's left), `at?` |
| `GET /visits`, `GET /visits/:id` | Yours, or everyone's for the manager. Filter by `rep` and `status` (booked, reported or canceled) |
| `GET /bottles`, `GET /bottles/:id` | The same, where `status` is unfinished or empty. One bottle comes with its pours and discards |
| `GET /wines`, `GET /restaurants`, `GET /restaurants/:id` | What the manager has entered, and each restaurant's declines and orders |

| For the manager | |
|-|-|
| `POST /wines`, `PATCH /wines/:id` | `name`, `keeps_hours`, the `vintages` on sale (each `year`, `bottle_cost`), `bottle_ml?` (750), `tasting_ml?` (60) |
| `POST /restaurants`, `PATCH /restaurants/:id` | `name`, the ids of the `wines` that it might buy with the likeliest first, `address?`, `lineup_size?` (3), `is_active?` (true) |
| `POST /reps`, `GET /reps` | `name`, `password` |
| `PUT /reps/:id/password`, `POST /reps/:id/disable`, `POST /reps/:id/enable` | The first takes a `password` |
| `GET /follow-ups` | The follow-up visits that are owed, soonest first |
| `GET /summary` | Waste, visits, sales and sample cost per sale, in all, by wine and by representative. It takes `from?` and `to?` |

Making a restaurant inactive cancels its booked visit. If a pour has been recorded at that visit, it
stays booked, so that it can still be reported.

`GET /healthz` needs no account.

## How calls are chosen
The next call is the restaurant that would taste the most open bottles that spoil within a day, and
then the most open bottles of any age. Ties go to a follow-up, then to fewer new bottles, then to the
longest wait. Calls are taken to be an hour apart, so a later one counts on what the earlier ones
open and use up, and a bottle only counts toward a choice if it will last that call's hour.

A lineup is worked out afresh whenever it's read. Each wine's `source` is `open`, with the `bottle`
to use, or `new`, or `earlier_call` if a visit higher on the board is expected to open it. A later
call may say `new` for a wine whose open bottle is expected to be spent or spoiled by then, so to make a
visit out of turn, read it by itself.

## Recording late
Whoever records late should send `at` on openings, pours and discards alike, since anything without
one is taken to have happened when it was recorded. An opening's or a pour's may be from the visit's
booking to now, and a discard's from the bottle's opening to now.

A late opening is judged by what each bottle held at its `at`. Wine that was poured or discarded after
that instant was still there. But `faulty` wine was never fit to pour, so it counts as gone whatever its
time, and a corked bottle's replacement can be recorded late.

No pour or discard, however it's dated, can take more than the bottle has left now. So a forgotten pour
is refused once the rest of its bottle has been discarded.

## What's proved, and what's tested
A bottle *will do* if it's the representative's own, is within its keeping time, holds a tasting, and
is of a wanted wine, in a vintage that's on sale and that the restaurant hasn't declined or ordered.
The proofs cover calls that don't panic, and take the store's tables and indexes on trust.

**Proved of every route,** including any that's added later:
- A bottle is only opened for one of the caller's booked visits, in a vintage that might be bought
  there, when none of their bottles of that wine will do, and when the other wanted wines that were
  poured or have such a bottle leave it a place.
- A pour is only saved at the caller's booked visit, from their own bottle, within its keeping time,
  and of a vintage that hasn't been declined there.
- A bottle's poured, remaining and discarded milliliters add up to its size, and its pours and
  discards add up to those totals. No bottle is removed, and no pour or discard is changed or removed.
- A report's declines and orders reach its restaurant, and a decline is never lost.
- Making a restaurant inactive leaves no visit booked there that has no pour, and doesn't touch one that
  has. Nobody can book an inactive restaurant.

A late record is judged at the time that it gives, except that `faulty` discards and the manager's
changes count however much later they came.

**Proved of the functions that the routes call:**
- A representative's bag has all of their unfinished bottles, and no others.
- In a visit's lineup, and in every lineup on a board, each `bottle` that's named will do and no
  vintage has been declined. A visit's lineup, and a board's first, never say to open a wine that has
  a bottle that will do.
- The function that chooses a lineup fills its places from open bottles first, and then with the
  likeliest wines that have a vintage to offer. It names only wanted wines, none twice and none that's
  been poured. For a board's later calls, that's relative to a forecast bag, which is only proved to
  make no stored bottle out to be fresher or fuller than it is.
- An opening that isn't late is accepted if the visit's lineup calls for it and the bag has room. A
  pour that keeps the rule above is accepted if the bottle has that much now and the visit has room,
  and a discard just when the bottle has that much now and any `at` is in range. An opening adds one
  full bottle, the others take just the amount given, and a discard is saved with its reason and time.
- A report's vintages are accepted just when each is on sale, or else was poured at that visit if it's
  ordered, or at any visit to that restaurant if it's declined.
- Each count in a summary, in all, by wine and by representative, is the sum over the period's bottles
  and visits. Waste, its cost, its percentage and sample cost per sale follow from those as NOTES.md
  says, rounding included. Waste is never more than was opened, in milliliters or in rand.
- Looking up another representative's bottle or visit, or pouring from their bottle, gets the same
  refusal as if it didn't exist.
- Of the calls that the planner has weighed, it picks one that saves the most bottles about to spoil,
  and never one with nothing open to pour if another has something.

**Checked on every write:** a restaurant has at most one booked visit, only the manager changes wines
and restaurants' descriptions, a representative changes only their own visits and bottles, a visit
that has ended stays as it is, and there aren't too many wines or restaurants.

**Only tested:**
- That each route gives those functions the right caller, time and input, and sends all of their
  answer, with each figure under its own name.
- Which of several usable bottles or vintages a lineup names, the order of its open bottles, the rest
  of the forecast, weighing restaurants, and follow-ups.
- That a late opening is accepted if it was needed, and that closing a restaurant ends its visit just as
  a cancellation does.
- Signing in, who may see which lists, and that no other reply gives away a representative's bottles,
  pours or order amounts. What a restaurant has tasted, declined and ordered, and that it's booked,
  are no secret.
- Surviving crashes, retries and requests at the same time, and that a retry's lineups are up to date.

The first three rest mostly on generated working days, in which representatives follow the board or
ignore it, record things late, retry and cancel, while the manager changes wines and restaurants.
Every lineup, refusal and summary figure is checked against books that share no code with the server.

# Open Bottle Sales Calls

A visit board for wine representatives, as an HTTP service. It chooses each one's next restaurants by
what they can pour from the sample bottles that they already have open, before those spoil. The
sales manager sees waste, follow-up visits and sample cost per sale.

## Running it

    stet build
    MANAGER_NAME=manager MANAGER_PASSWORD='a long password' tmp/main

It listens on `HOST` and `PORT` (127.0.0.1 and 8080), and keeps its data in the folder `DATA` (data).
The manager's two settings are only needed the first time. Here's a first sale, from another shell:

```sh
api() { curl -s "127.0.0.1:8080$2" -H "Authorization: Bearer $1" ${3:+--json "$3"}; }
field() { python3 -c "import json, sys; print(json.load(sys.stdin)$1)"; }
log_in() { curl -s 127.0.0.1:8080/login --json "$1" | field '["token"]'; }

manager=$(log_in '{"name":"manager","password":"a long password"}')
wine=$(api $manager /wines '{"name":"Chenin Blanc","keeps_hours":48,"vintages":[{"year":2025,"bottle_cost":90}]}' | field '["id"]')
api $manager /restaurants '{"name":"The Oak","wines":["'$wine'"]}'
api $manager /reps '{"name":"ann","password":"another password"}'

ann=$(log_in '{"name":"ann","password":"another password"}')
visit=$(api $ann /calls '{"count":3}' | field '["visits"][0]["id"]')
bottle=$(api $ann /visits/$visit/bottles '{"wine":"'$wine'","year":2025}' | field '["id"]')
api $ann /visits/$visit/pours '{"bottle":"'$bottle'","ml":60}'
api $ann /visits/$visit/report '{"orders":[{"wine":"'$wine'","year":2025,"bottles":12,"amount":1800}]}'

api $manager /summary
```

## Routes
Bodies are JSON, money is in rand, and times are RFC 3339. A field marked `?` may be left out. A list
takes `limit` and `cursor`, and replies with `items` and the `next` cursor. A refusal has an `error`
code and a `message`. Send an `Idempotency-Key` header to make a write safe to retry.

| For anyone with an account | |
|-|-|
| `POST /login`, `POST /logout` | `name`, `password`. The reply has a bearer `token` |
| `PUT /me/password` | `old_password`, `password` |
| `POST /calls` | Books the best calls until you have `count?` (3), and returns your board |
| `GET /calls` | Your board: `visits` with their lineups, and spoiled bottles to `pour_away` |
| `POST /restaurants/:id/visits` | Books a restaurant of your own choice, as for an appointment |
| `POST /visits/:id/bottles` | Opens a bottle that the lineup calls for: `wine`, `year`, `at?` |
| `POST /visits/:id/pours` | `bottle`, `ml`, `at?` |
| `POST /visits/:id/report` | Ends a visit: `orders?` (each `wine`, `year`, `bottles`, `amount`), `declined?` (each `wine`, `year`), `follow_up_at?`, `note?` |
| `POST /visits/:id/cancel` | Ends a visit with no report |
| `POST /bottles/:id/discards` | `reason` (spoiled, faulty, spilled or leftover), `ml?` (all that's left) |
| `GET /visits`, `GET /visits/:id` | Yours, or everyone's for the manager. Filter by `rep` and `status` (booked, reported or canceled) |
| `GET /bottles`, `GET /bottles/:id` | The same, where `status` is unfinished or empty. One bottle comes with its pours and discards |
| `GET /wines`, `GET /restaurants`, `GET /restaurants/:id` | What the manager has entered, and each restaurant's declines and orders |

| For the manager | |
|-|-|
| `POST /wines`, `PATCH /wines/:id` | `name`, `keeps_hours`, the `vintages` on sale (each `year`, `bottle_cost`), `bottle_ml?` (750), `tasting_ml?` (60) |
| `POST /restaurants`, `PATCH /restaurants/:id` | `name`, the ids of the `wines` that it might buy with the likeliest first, `address?`, `lineup_size?` (3), `is_active?` (true) |
| `POST /reps`, `GET /reps` | `name`, `password` |
| `PUT /reps/:id/password`, `POST /reps/:id/disable`, `POST /reps/:id/enable` | The first takes a `password` |
| `GET /follow-ups` | The follow-up visits that are owed, soonest first |
| `GET /summary` | Waste, visits, sales and sample cost per sale, in all, by wine and by representative. It takes `from?` and `to?` |

`GET /healthz` needs no account.

## How calls are chosen
The next call is the restaurant that would taste the most open bottles that spoil within a day, and
then the most open bottles of any age. Ties go to a follow-up, then to fewer new bottles, then to the
longest wait. Calls are taken to be an hour apart, so a later one counts on what the earlier ones
open and use up.

A lineup is worked out afresh whenever it's read. Each wine's `source` is `open`, with the `bottle`
to use, or `new`, or `earlier_call` if a visit higher on the board is expected to open it.

## What's proved, and what's tested
Proved of the function that chooses every lineup, for the bottles, restaurant and time that it's given:
- No bottle in the lineup is past its keeping time, and no vintage in it has been declined.
- A wine is to be opened only if none of its open bottles will do, and only once every wanted wine
  that can be poured from an open bottle has a place or has been poured.

Proved of every route:
- A bottle's poured, remaining and discarded milliliters add up to its size, and its pours and
  discards add up to those totals. No bottle is removed, and no pour or discard is changed or removed.
- A decline that has been saved is never lost.

Gathering a representative's bottles for a lineup, sending it, and refusing an opening or a pour that
breaks these rules are only tested, partly by generated working days that are checked against
separate books. So are the choice of restaurant (only its last step, the comparison, is proved), the
summary's figures, who may see what, and surviving crashes and retries.

Checked on every write: a restaurant has at most one booked visit, only the manager changes wines and
restaurants' descriptions, and a representative changes only their own visits and bottles.

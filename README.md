# Meals in the Home Freezer

An HTTP service, on Postgres, for a meal service that delivers frozen dinners to older people. It estimates what's left in each freezer, fills the next boxes for variety, space and a storm reserve, and asks a coordinator to call when someone seems to be eating much less.

## Running it

It needs Postgres 14 or later, and creates its own tables. With that database's address in `DATABASE_URL`:

    stet build
    export ADMIN_TOKEN=$(openssl rand -hex 16)
    TIME_ZONE=America/Chicago tmp/main &

`ADMIN_TOKEN` is the first coordinator's token. `TIME_ZONE` (UTC by default) says when a day begins. It listens on `HOST` and `PORT` (127.0.0.1 and 8080), and `HOSTS` lists the names that it answers to.

## A first delivery

    api() { curl -s -X "$1" "127.0.0.1:8080$2" -H "Authorization: Bearer $ADMIN_TOKEN" ${3:+--json "$3"}; echo; }

    api POST /ingredients '{"names": ["beef", "peanut", "rice"]}'
    api POST /dishes '{"name": "Stew", "ingredients": ["beef"], "count": 40}'
    api POST /dishes '{"name": "Satay", "ingredients": ["peanut", "rice"], "count": 40}'
    api POST /households '{"name": "Ada", "delivery_day": "monday", "freezer_capacity": 12, "excludes": ["peanut"]}'

    api POST /packing-runs
    api POST /boxes/1/seal
    api POST /boxes/1/drop '{"meals": [{"dish_id": 1, "count": 7}, {"dish_id": 1, "purpose": "reserve", "count": 3}]}'
    api GET /households/1/freezer

A **packing run** plans the next box of every household, and replaces all unsealed boxes. Run it each morning, and when stock comes in. Its reply lists who is `short`, and whether of `stock` or of `space`. The kitchen **seals** a box once it has filled it, and the driver then **drops** it, saying what they really left.

A box's **slip** is worked out afresh each time, so read it at the door:

| Field | What to do |
|-|-|
| `meals` | Leave these. |
| `hold_back` | Bring these back. Since packing, they've been excluded or no longer fit. |
| `move_to_daily` | Move these aging reserve meals to the front, to be eaten this week. |
| `take_away` | Remove these excluded meals from the freezer, and record a discard. |
| `needs_check` | Count the freezer. |
| `is_expected` | If it's false, don't deliver. The client is away or paused. |

Record things in the order that they were done, which is best as discard, check, drop. A freezer is taken to be empty at enrollment, so record a check then if it isn't.

## Routes

Every route but `/healthz` takes a bearer token. A coordinator may use them all. A list has `items` and `next`, and takes `limit` and `after`. A write that's repeated within a day with the same `Idempotency-Key` header is only done once. A drop's key is remembered for good, and a later repeat gets 409.

| Who | Route | Body or query |
|-|-|-|
| Any role | `GET /ingredients`, `/dishes`, `/dishes/:id` | |
| | `GET /households`, `/households/:id`, `/households/:id/visits` | |
| | `GET /freezers`, `/households/:id/freezer` | |
| | `GET /boxes`, `/boxes/:id` | `?due_by=DATE`, `?household_id=ID` |
| Kitchen | `POST /ingredients` | `names` |
| | `POST /dishes` | `name`, `ingredients`, `count` (0) |
| | `PUT /dishes/:id/ingredients` | `ingredients` |
| | `PUT /dishes/:id/count` | `count`, which includes meals in boxes that haven't been dropped |
| | `POST /packing-runs`, `POST /boxes/:id/seal`, `DELETE /boxes/:id` | |
| Driver | `POST /boxes/:id/drop`, `/households/:id/discards`, `/households/:id/checks` | A report |
| | `POST /households/:id/drops`, for meals that weren't in a box | A report, and an `Idempotency-Key` |
| Coordinator | `POST /households`, `PATCH /households/:id` | A profile |
| | `GET` and `POST /households/:id/absences`, `PUT` and `DELETE /absences/:id` | `first_day`, `last_day` (until further notice) |
| | `DELETE /visits/:id`, for a mistaken report | |
| | `GET /calls`, `POST /calls/:id/close` | `?closed=true`; `outcome` |
| | `GET` and `POST /accounts` | `name`, `role`: `driver`, `kitchen` or `coordinator` |
| | `POST` and `DELETE /accounts/:id/token` | |

Defaults are in parentheses, and a date is written as 2027-03-01.
- A **report** has `meals` and a `day` (today). Each of its meals has a `dish_id`, a `count` and a `purpose`, which is `daily` (the default) or `reserve`. A check lists all that's in the freezer.
- A **profile** has a `name`, a `delivery_day`, a `freezer_capacity` in meals and the ingredients that it `excludes`. It may have an `address`, a `phone`, `meals_per_week` (7, at most 21), a `reserve_target` (3, at most 42), `is_active` (true), and the ids of the dishes that it `likes` and `dislikes`.

NOTES.md has the finer rules, and the guesses that the owner should confirm.

## What's proved, and what's tested

**Proved** of the function that fills the boxes (src/packing.stet), for any households and stock that it's given, whenever it returns:
- No box has an ingredient that its household excludes.
- No box has more meals than the household has room for, or than it's missing.
- No more of a dish is packed than is available.
- If a household with room is short of daily meals, then every meal that it could eat has gone out as someone's daily meal, and none as a reserve.
- A reserve is only left short if the freezer is full, or nothing that its client can eat is left.

It's also proved that the meals which a slip says to leave are free of the exclusions, and within the room, that they're inspected against (src/inspection.stet).

**Checked at run time.** The database refuses any commit that would leave more of a dish in boxes than the kitchen's count. Each trade of dishes between two boxes is checked as it's made, and a bad one would fail the run.

**Only tested:** the estimate itself, and so how much room and how many missing meals those proofs are given; loading and saving, including setting aside what's in sealed boxes; that trades hand out as many daily meals as possible; variety and even shares; delivery days; replacing aging reserves; dishes that pile up; calls; that a drop counts once; and roles.

Each estimate replays its household's whole history. With 3,000 households and three years of weekly visits, a packing run took about 7 seconds and 50 MB.

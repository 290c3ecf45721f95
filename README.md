# Meals in the Home Freezer

An HTTP service, on Postgres, for a meal service that delivers frozen dinners to older people. It estimates what's left in each freezer, fills the next boxes for variety, space and a storm reserve, and asks a coordinator to call when someone seems to be eating much less, may have an excluded meal, runs out or doesn't come to the door.

## Running it

It needs Postgres 14 or later, and creates its own tables. With that database's address in `DATABASE_URL`:

    stet build
    export ADMIN_TOKEN=$(openssl rand -hex 16)
    TIME_ZONE=America/Chicago tmp/main &

`ADMIN_TOKEN` is the only token of account 1, the first coordinator. To replace or revoke it, change the setting. `TIME_ZONE` (UTC by default) says when a day begins. It listens on `HOST` and `PORT` (127.0.0.1 and 8080), and `HOSTS` lists the names that it answers to.

To upgrade, stop the old build first. One from before calls had a `reason` can't raise them in the new tables, one from before door reports can't read those or their calls, and one from before revisions can't add to an open call.

## A first delivery

    api() { curl -s -X "$1" "127.0.0.1:8080$2" -H "Authorization: Bearer $ADMIN_TOKEN" ${3:+--json "$3"}; echo; }

    api POST /ingredients '{"names": ["beef", "peanut", "rice"]}'
    api POST /dishes '{"name": "Stew", "ingredients": ["beef"], "count": 40}'
    api POST /dishes '{"name": "Satay", "ingredients": ["peanut", "rice"], "count": 40}'
    api POST /households '{"name": "Ada", "delivery_day": "monday", "freezer_capacity": 12, "excludes": ["peanut"]}'

    api POST /packing-runs
    api POST /boxes/1/seal
    api POST /boxes/1/drop '{"meals": [{"dish_id": 1, "count": 7}, {"dish_id": 1, "purpose": "reserve", "count": 3}]}'
    api GET /households/1/freezer

A **packing run** plans the next box of every household, and replaces all unsealed boxes. Run it each morning, and when stock comes in. Its reply lists who is `short`, and whether of `stock` or of `space`. It also lists the sealed boxes to `unpack`, whose reserve is needed for daily meals: open each, `DELETE` it, and run the packing again. The kitchen **seals** a box once it has filled it, and the driver then **drops** it, saying what they really left. A seal gets 409 `out_of_date` if the box no longer suits its household, or its reserve is now needed for someone's daily meals. Run the packing again then. A drop of an unsealed box gets the same answer if it leaves such a reserve.

The kitchen can **swap** some of a sealed box's meals for another dish, even ones that its slip holds back, and whatever the client dislikes or has piling up. The new meals come from stock that's in no box, and the old ones go back there. The box keeps its id and day, and stays sealed, and the reply is its new slip. An unknown dish, or the same one twice, gets 400. Otherwise a swap that can't be made gets 409, with the first of these that applies.

| `code` | Why |
|-|-|
| `not_sealed` | The box isn't sealed. |
| `not_in_box` | It has too few of the old dish for that purpose. |
| `not_in_stock` | Too few of the new dish are in no box, sealed or not. |
| `excluded` | The new dish has an ingredient that the client excludes. |
| `reserve_needed` | The new reserve meals are needed for someone's daily meals. Or the new daily meals would leave someone short whom a sealed reserve could feed. |

**Kitchen: when stock is tight, run the packing before a swap.** A swap can't take what's planned for someone else, but it can take meals that they need and that are in no box yet.

The kitchen can say when stock next comes, by `PUT /restock`. Until that **restock day**, the boxes that are due before it get their daily meals first. `GET /restock` has no `day` if none was given, or it has come.

A box's **slip** is worked out afresh each time, so read it at the door. It's for the day that the box is due, so before then, leave no more than the freezer's `room`.

| Field | What to do |
|-|-|
| `meals` | Leave these. |
| `hold_back` | Bring these back. Since packing, they've been excluded or no longer fit. |
| `move_to_daily` | Move these aging reserve meals to the front, to be eaten this week. |
| `take_away` | Remove these excluded meals from the freezer, and record a discard. |
| `needs_check` | Count the freezer. |
| `is_expected` | If it's false, don't deliver. The client is away or paused. |

A household that gets no meals still has an **empty box** if there's something to take away, or a check is due. The driver records the discard or the check, and no drop. Sealing it gets 409 `empty_box`.

A **call** has a `reason`. One for `eating_less` says how many meals were `eaten` of those `expected`, from `since` to `until`. One for an `excluded_meal` has the `dish_ids` that a driver left though the client excludes them, or that a change of recipe or exclusions ruled out while they may be in the home. That goes by the last check and the drops since, and not by the estimate, so the meal may be long gone. One for `no_answer`, `worry` or `ran_out` has the `days` of its reports, and a `worry` also has their `notes`, which appear nowhere else.

Every call has a `revision`, which starts at 1, and rises by one with each request that changes its days, notes, dishes or figures. To close a call, send the `revision` that you read. If that isn't the call's, you get 409 `out_of_date` and nothing changes, so read it again. A call that's closed gets 409 `already_closed` first.

A driver who finds trouble makes a **door report**, which is listed with the visits.

| `kind` | When | What follows |
|-|-|-|
| `full` | The freezer has no room left. | Meals that were taken to be eaten since the last check come back, up to the capacity, which may raise an `eating_less` call. A check is asked for. |
| `no_answer` | Nobody comes to the door. | A call, unless the client is away that day. A check is asked for. |
| `worry` | Anything else, told in a `note` of up to 1,000 characters. | A call. |

The service can't tell its own meals from a family's groceries, so a `full` may bring back meals that really were eaten. A check corrects that.

**Drivers: record a `full` after that day's drop.** A drop that follows it is added on top, which can take the estimate over the capacity.

**Drivers: record a check whenever you find a freezer bare.** If the client was thought to have something to eat, that raises a `ran_out` call, and the next check is asked for in a week.

Record things in the order that they were done, which is best as discard, check, drop, and then any `full`. A freezer is taken to be empty at enrollment, so record a check then if it isn't.

## Routes

Every route but `/healthz` takes a bearer token. A coordinator may use them all. A list has `items` and `next`, and takes `limit` and `after`. A write that's repeated within a day with the same `Idempotency-Key` header is only done once, apart from making a token. The key of a drop with no box is remembered for good, and a later repeat gets 409.

| Who | Route | Body or query |
|-|-|-|
| Any role | `GET /ingredients`, `/dishes`, `/dishes/:id`, `/restock` | |
| | `GET /households`, `/households/:id`, `/households/:id/visits` | |
| | `GET /freezers`, `/households/:id/freezer` | |
| | `GET /boxes`, `/boxes/:id` | `?due_by=DATE`, `?household_id=ID` |
| Kitchen | `POST /ingredients` | `names` |
| | `POST /dishes` | `name`, `ingredients`, `count` (0) |
| | `PUT /dishes/:id/ingredients` | `ingredients` |
| | `PUT /dishes/:id/count` | `count`, which includes meals in boxes that haven't been dropped |
| | `PUT /restock` | `day`, after today, on which stock next comes |
| | `POST /packing-runs`, `POST /boxes/:id/seal`, `DELETE /boxes/:id` | |
| | `POST /boxes/:id/swaps` | `from_dish_id`, `to_dish_id`, a `count` of at least 1, `purpose` (`daily`) |
| Driver | `POST /boxes/:id/drop`, `/households/:id/discards`, `/households/:id/checks` | A report |
| | `POST /households/:id/drops`, for meals that weren't in a box | A report, and an `Idempotency-Key` |
| | `POST /households/:id/door-reports` | `kind`, `day` (today), and a `note` just for a `worry` |
| Coordinator | `POST /households`, `PATCH /households/:id` | A profile |
| | `GET` and `POST /households/:id/absences`, `PUT` and `DELETE /absences/:id` | `first_day`, `last_day` (until further notice) |
| | `DELETE /visits/:id`, for a mistaken report | |
| | `GET /calls`, `POST /calls/:id/close` | `?closed=true`, `?reason=REASON`; `outcome`, `revision` (1) |
| | `GET` and `POST /accounts` | `name`, `role`: `driver`, `kitchen` or `coordinator` |
| | `POST` and `DELETE /accounts/:id/token`. Account 1 gets 409 `admin_token` | |

Defaults are in parentheses, and a date is written as 2027-03-01.
- A **report** has `meals` and a `day` (today). Each of its meals has a `dish_id`, a `count` and a `purpose`, which is `daily` (the default) or `reserve`. A check lists all that's in the freezer.
- A **profile** has a `name`, a `delivery_day`, a `freezer_capacity` in meals and the ingredients that it `excludes`. It may have an `address`, a `phone`, `meals_per_week` (7, at most 21), a `reserve_target` (3, at most 42), `is_active` (true), and the ids of the dishes that it `likes` and `dislikes`.

NOTES.md has the finer rules, and the guesses that the owner should confirm.

## What's proved, and what's tested

Each proof is about one step of the work, for any values that it's given, whenever it finishes. Loading those values from the database, saving the answer and raising calls are only tested. So is working out which days a client was at home, and which plan and exclusions applied on each.

### Proved

**Filling the boxes** (src/packing.stet). In one run, whatever the restock day:
- No box has an ingredient that its client excludes, or more meals than they have room for or are missing.
- No more of a dish is packed than there is outside the sealed boxes.
- If a client with room is short of daily meals, all of that stock that they could eat has gone to daily meals, and none to a reserve.
- A reserve is only left short if the freezer is full, or nothing that its client can eat is left.

It's only tested that trading dishes between boxes feeds as many as possible, that boxes due before the restock come first, and that a saved box lists each dish once.

**What a client's next box needs** (src/next_box.stet)
- It goes by that client's own exclusions.
- Its room is just what's left by the estimate and by the meals that they can eat in their sealed boxes.
- It tops the daily meals up to the plan for the days that it covers, rounded up. The daily meals that they can eat count toward that, and so does their aging reserve. A sealed box counts for no more than the daily meals in it that they can eat.
- A sealed box never makes it due later.
- If their sealed boxes have nothing that they can eat, it has the same day, room and need of daily meals as it would without them.

Otherwise, whether a box is due, when, and for how many days are only tested. So are the reserve that it needs, which dishes are piling up, and when an empty box goes. A run only counts each client's next box, so daily meals that they'll need after that don't come before anyone's reserve. A sealed box that's due counts as the next one if it has even one meal to leave.

**Sealing a reserve** (src/reserves.stet)
- A reserve is only judged spare if everyone who could eat one of the box's dishes can get the daily meals that they lack from stock that's in no box.
- It's only judged to be needed if sharing out that stock leaves someone short.

Working out what each client lacks is only tested. So are that no seal is refused needlessly, that a spare reserve couldn't help anyone by a trade, and which boxes a run asks to have unpacked.

**A swap** (src/swapping.stet)
- The box keeps its number of daily meals, and of reserve meals.
- Just the meals that were named change, and just as many as were asked for.
- The new meals have no excluded ingredient, and are no more than the stock.
- A swap in a sealed box goes through if there's enough of both dishes and the new one isn't excluded, unless it gets `reserve_needed`.

When it gets `reserve_needed` is only tested. So are that an unsealed box is refused, that the stock leaves out every box, and that a refused swap changes nothing.

**A slip** (src/boxes.stet, src/inspection.stet)
- The meals to leave have no excluded ingredient.
- They fit beside the estimate and the client's earlier boxes, on the day that the box is due, or today if it's late.
- In sorting a box, every meal is either left or held back. One that the client can eat is only held back for want of room, and daily meals get the room first.

It's only tested that a slip uses all of the room, and shows both lists as they were sorted. A drop isn't refused for being early, or for ignoring its slip.

**The estimate** (src/estimate.stet, src/freezer.stet)
- Every meal that was dropped and not discarded is in the freezer, or is counted as eaten or as cleared out.
- Meals only count as cleared out for a client who has had a dish excluded. A check counts no more that way than the excluded meals that were thought to be there.
- Just after a check, the estimate has as many meals as the driver counted. It never has more than that plus the drops since.
- Between visits, meals never go faster than the plan has them on the days at home.
- A dinner takes one meal if there's any food. It's never an excluded one, and is only from the reserve if there's no daily one.
- A discard lowers an excluded dish by just what was taken away, or to none.

Those are mostly about totals. It's only tested that the meals of a drop or a check are put down as the right dishes, on the right shelf and with the right age. So are which dishes are eaten first, that meals go no slower than they should, what a discard of a dish that isn't excluded removes, and that every missing excluded meal counts as cleared out.

**A full freezer** (src/estimate.stet, src/freezer.stet)
- Meals that were taken to be eaten come back until the freezer is at its capacity, or none are left. None do if it's there already.
- Each has the dish, shelf and age that it's remembered with.
- A discard of meals that were thought eaten leaves that many fewer to come back, and a check leaves none.
- The pace of eating, the day of the last check and the piles that it found stay as they were.

A later drop can still take the estimate over the capacity, even if the `full` was recorded after it. It's only tested that a meal is remembered as it was, that the last eaten come back first, which ones a discard accounts for, and that `no_answer` and `worry` change no meal.

**Running out, and unanswered doors** (src/estimate.stet)
- A check counts as running out exactly when it lists no meal that the client can eat, and the estimate just before it had one.
- When absences change, the days that are looked at for a call are exactly those with a `no_answer` on which the client was at home.

**Judging an appetite** (src/intake.stet)
- A visit that's judged gets a count of meals eaten and expected, once five have been expected since a check.
- By that count, eating none is "much less", and eating them all isn't.
- Leaving a week's plan uneaten is "much less" too, if the plan is five meals or more.

So it isn't proved that a client who eats much less is noticed. The count itself is only tested: the meals eaten, the reserve meals that are left out, the meals expected and the visit that they're counted from. So are which visits are judged, the thresholds in between, and when the next check is due.

### Checked at run time

The database refuses any commit that would:
- leave more of a dish in boxes than the kitchen's count
- plan or seal a box that has an excluded ingredient, or more meals than its freezer's whole capacity (this doesn't cover a swap)
- record the same driver's key for a second drop with no box
- give a household two open calls for one reason
- change a call's days, notes, dishes or figures without raising its revision by one, or change its revision otherwise
- record a `full` without a capacity, or keep notes on a call that isn't for a `worry`
- store a token for account 1.

Each trade of dishes between two boxes is checked as it's made, and a bad one would fail the run.

### Only tested

- **Against a real home** (src/plain.tests), with generated plans, trips, exclusions, reserves and sealed boxes: the estimate and the next box's need are exact for a client who keeps to the plan. Served for months, such a client never runs out, overflows or is thought to eat too little, and one with at least five meals a week, who eats 45% of them or fewer, is noticed by the second check, unless that came to over half in whole meals. One who stops eating is noticed by a check that finds a week's meals, or a week after one that finds over half of that. From the day after a short box, no meal is missed. Those have ample stock. A week of uneaten meals is noticed after any gaps that the reserve filled, and after a mistaken exclusion that the client ate on through. However exclusions come and go, meals that are allowed again are judged the same whether they're counted or thrown out. Old meals may be thrown out before or after a drop. Excluded meals that go missing are judged just as discarded ones are. A `full` brings back just the last meals eaten, and if nothing was really eaten, it brings back the dishes that are there and no others.
- **Against three real homes** (src/plain_service.tests), with generated steps on a running server: loading and saving, delivery days, the restock day, empty boxes, dishes that pile up, sealed boxes that are all held back, calls about meals that were wrongly left or newly excluded, unanswered doors and running out, those calls' revisions, that a check corrects a `full` of groceries, which swaps are refused and what the others change, and rules 1 to 5 of the saved boxes. Rules 3 and 5 are checked after each run, since news can put an unsealed box out of date until the next.
- **With generated requests to every route:** none gets a 500 or is let in with the wrong role, and each sequence ends with an audit of rules 1 to 5 (src/audit.tests).
- **By examples:** variety and even shares, raising and closing calls, even from late reports, that notes stay private, opening an older database, that a drop counts once, callers who act at the same time, and that a slow run finishes during deliveries.

## Speed

Each estimate replays its household's whole history. With 3,000 households and three years of weekly visits, a packing run took about 8 seconds. Sealing a box that has a reserve looks at everyone's boxes, which took about 0.1 seconds. When stock is tight it replays histories too, and took about 6 seconds.

A swap looks at everyone's boxes too. When stock is tight, a swap of reserve meals replays the histories once, as a seal does, and one of daily meals does it twice. That took 5 to 6 seconds, on a machine where a run took 4 to 5.

At that size, a corrected recipe that opened 2,600 calls took about 2 seconds.

A run that keeps conflicting with drops makes other writes wait for it. At that size, with two drops a second, it took 15 to 30 seconds, and the slowest drop 6. A run that needs over 15 seconds by itself can get 503 until the drops stop.

Nothing limits a household's reports or a call's notes, and thousands of the largest checks on one household can make its routes fail. With 5,000 checks of 500 lines, removing a visit there got 500, and with 10,000 so did reading its freezer.

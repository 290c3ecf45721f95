#!/usr/bin/env python3
# Runs a large meal service on the built server, and checks the rules from its replies alone. It's
# given the program's path in PROGRAM, a free port in PORT and an empty database in DATABASE_URL.
import datetime
import http.client
import json
import os
import random
import socket
import subprocess
import time
from collections import Counter
from concurrent.futures import ThreadPoolExecutor

HOUSEHOLDS = 500
WEEKS = 104
DISHES = 40
INGREDIENTS = [f"ingredient {n}" for n in range(200)]
WEEKDAYS = ["monday", "tuesday", "wednesday", "thursday", "friday", "saturday", "sunday"]
PORT = int(os.environ["PORT"])
TOKEN = "the-admins-token-for-tests"
rng = random.Random(1)


def wait_until_listening(server):
    while server.poll() is None:
        try:
            return socket.create_connection(("127.0.0.1", PORT)).close()
        except ConnectionRefusedError:
            time.sleep(0.05)
    raise AssertionError("the server didn't start")


def call(method, path, body=None, refusal=None):
    headers = {"Content-Type": "application/json", "Authorization": f"Bearer {TOKEN}"}
    connection = http.client.HTTPConnection("127.0.0.1", PORT, timeout=150)
    connection.request(method, path, None if body is None else json.dumps(body), headers)
    response = connection.getresponse()
    text = response.read()
    connection.close()
    if refusal:
        assert (response.status, json.loads(text).get("code")) == (409, refusal), (path, text)
    else:
        assert response.status < 300, (method, path, response.status, text)
    return json.loads(text or "null")


def every(path):
    page = call("GET", path)
    items = page["items"]
    while page.get("next"):
        page = call("GET", f"{path}?after={page['next']}")
        items += page["items"]
    return items


def timed(label, work):
    began = time.monotonic()
    result = work()
    print(f"{label}: {time.monotonic() - began:.2f} s", flush=True)
    return result


def set_up():
    call("POST", "/ingredients", {"names": INGREDIENTS})
    for n in range(DISHES):
        call("POST", "/dishes", {"name": f"Dish {n}", "ingredients": rng.sample(INGREDIENTS[:12], 3)})
    for n in range(HOUSEHOLDS):
        call("POST", "/households", {
            "name": f"Client {n}",
            "delivery_day": rng.choice(WEEKDAYS),
            "freezer_capacity": rng.randint(4, 20),
            "excludes": rng.sample(INGREDIENTS[:12], rng.randint(0, 7)),
            "likes": rng.sample(range(1, DISHES + 1), 3),
        })


def add_history():
    """The API takes no visit from before enrollment, so this writes them. They end five weeks ago,
    which leaves every freezer empty."""
    meals = json.dumps([{"dish_id": dish, "count": 1} for dish in range(1, 8)])
    subprocess.run(["psql", os.environ["DATABASE_URL"], "-qc", f"""
        update household set enrolled_at = now() - interval '{WEEKS + 6} weeks';
        insert into visit (household_id, kind, day, meals, recorded_by)
        select id, case when week % 5 = 0 then 'check' else 'drop' end, current_date - 7 * week, '{meals}', 1
        from generate_series({WEEKS + 4}, 5, -1) week, household;
        analyze"""], check=True)


def pack_with(meals_per_household):
    for dish in range(1, DISHES + 1):
        call("PUT", f"/dishes/{dish}/count", {"count": int(meals_per_household * HOUSEHOLDS / DISHES)})
    summary = timed(f"packing with {meals_per_household} meals each", lambda: call("POST", "/packing-runs"))
    check_rules(summary, timed("listing the boxes", lambda: every("/boxes")))
    return summary


def pack_before_a_restock(meals_per_household):
    """As many daily meals are packed as without one, and more of them in the boxes before it. The
    households that have just had a delivery are the ones that are due later."""
    for box in every("/boxes"):  # Otherwise each lower count would start a run.
        call("DELETE", f"/boxes/{box['id']}")
    day = str(datetime.date.today() + datetime.timedelta(days=3))
    before = pack_with(meals_per_household)["short"]
    call("PUT", "/restock", {"day": day})
    after = pack_with(meals_per_household)["short"]
    assert sum(short["daily"] for short in after) == sum(short["daily"] for short in before)
    assert (sum(short["daily"] for short in after if short["due_on"] < day)
            < sum(short["daily"] for short in before if short["due_on"] < day))


def check_rules(summary, boxes):
    dishes = {dish["id"]: dish for dish in every("/dishes")}
    homes = {home["id"]: home for home in every("/households")}

    def can_eat(household_id, dish_id):
        return not set(homes[household_id]["excludes"]) & set(dishes[dish_id]["ingredients"])

    packed = {"daily": Counter(), "reserve": Counter()}
    for box in boxes:
        assert not box["hold_back"], box
        assert sum(line["count"] for line in box["meals"]) <= homes[box["household_id"]]["freezer_capacity"], box
        for line in box["meals"]:
            assert can_eat(box["household_id"], line["dish_id"]), box
            packed[line["purpose"]][line["dish_id"]] += line["count"]

    # Every freezer is overdue for a check, so each has a box, if only an empty one.
    assert len(boxes) == HOUSEHOLDS and summary["boxes"] == sum(1 for box in boxes if box["meals"])
    assert 0 < summary["meals"] == sum(dish["packed"] for dish in dishes.values())
    hungry = [short for short in summary["short"] if short["daily"] and short["cause"] == "stock"]
    for dish_id, dish in dishes.items():
        assert packed["daily"][dish_id] + packed["reserve"][dish_id] == dish["packed"] <= dish["count"], dish
        if any(can_eat(short["household_id"], dish_id) for short in hungry):
            assert packed["daily"][dish_id] == dish["count"], dish


def deliver(box):
    meals = [{field: line[field] for field in ("dish_id", "purpose", "count")} for line in box["meals"]]
    call("POST", f"/boxes/{box['id']}/drop", {"meals": meals})
    return sum(line["count"] for line in meals)


def seal(boxes):
    """Five packers work at once."""
    with ThreadPoolExecutor(5) as pool:
        return list(pool.map(lambda box: call("POST", f"/boxes/{box['id']}/seal"), boxes))


def seal_reserves_in_a_shortage():
    """Each seal has to replay the histories of those who are short."""
    boxes = [box for box in every("/boxes") if any(line["purpose"] == "reserve" for line in box["meals"])]
    assert len(boxes) >= 5
    for box in timed("sealing 5 reserves in a shortage", lambda: seal(boxes[:5])):
        call("DELETE", f"/boxes/{box['id']}")


def deliver_during_a_run():
    before = sum(dish["count"] for dish in every("/dishes"))
    filled = [box for box in call("GET", "/boxes")["items"] if box["meals"]]
    sealed = timed("sealing a page of boxes", lambda: seal(filled))
    with ThreadPoolExecutor(5) as pool:
        run = pool.submit(call, "POST", "/packing-runs")
        delivered = sum(pool.map(deliver, sealed))
        run.result()
    assert sum(dish["count"] for dish in every("/dishes")) == before - delivered


def send_largest_requests():
    call("POST", "/dishes", {"name": "x" * 100, "ingredients": INGREDIENTS, "count": 1_000_000})
    call("PATCH", "/households/2", {"excludes": INGREDIENTS})
    call("PATCH", "/households/3", {"freezer_capacity": 500, "meals_per_week": 21, "reserve_target": 42})
    call("POST", "/households/4/absences", {"first_day": str(datetime.date.min), "last_day": str(datetime.date.max)})
    meals = [{"dish_id": 1 + n % DISHES, "purpose": "reserve", "count": 500} for n in range(500)]
    call("POST", "/households/1/checks", {"meals": meals})
    assert call("GET", "/households/1/freezer")["total"] == 250_000
    call("POST", "/packing-runs")
    call("POST", "/households/1/discards", {"meals": meals})
    assert call("GET", "/households/1/freezer")["total"] == 0


def send_largest_door_reports():
    """The largest freezer, which has had two years of drops and no check."""
    path = "/households/5"
    call("PATCH", path, {"freezer_capacity": 500, "meals_per_week": 21, "excludes": []})
    for visit in every(f"{path}/visits"):
        if visit["kind"] == "check":
            call("DELETE", f"/visits/{visit['id']}")
    call("POST", f"{path}/door-reports", {"kind": "full"})
    filled = call("GET", f"{path}/freezer")
    assert filled["total"] == 500

    call("POST", f"{path}/discards", {"meals": [{"dish_id": 1 + n % DISHES, "count": 500} for n in range(500)]})
    call("POST", f"{path}/door-reports", {"kind": "full"})
    emptied = call("GET", f"{path}/freezer")
    assert not emptied["daily"] and emptied["reserve"] == filled["reserve"], emptied
    assert emptied["total"] == sum(line["count"] for line in filled["reserve"])

    days = [str(datetime.date.today() - datetime.timedelta(days=n)) for n in range(400, 1, -1)]
    note = "\N{SNOWMAN}" * 1000
    call("POST", f"{path}/absences", {"first_day": days[0]})
    for day in days:
        call("POST", f"{path}/door-reports", {"kind": "no_answer", "day": day})
        call("POST", f"{path}/door-reports", {"kind": "worry", "day": day, "note": note})
    assert not call("GET", "/calls?reason=no_answer")["items"]
    call("DELETE", f"/absences/{every(f'{path}/absences')[0]['id']}")
    assert [each["days"] for each in call("GET", "/calls?reason=no_answer")["items"]] == [days]
    assert [each["notes"] for each in call("GET", "/calls?reason=worry")["items"]] == [[note] * len(days)]


def swap_the_largest_box():
    """In a shortage, a swap has to replay the histories of those who are short."""
    call("PATCH", "/households/3", {"excludes": []})
    for dish in range(1, DISHES + 1):
        call("PUT", f"/dishes/{dish}/count", {"count": 1_000_000})
    call("POST", "/packing-runs")
    [box] = seal(call("GET", "/boxes?household_id=3")["items"])
    for other in every("/boxes"):
        if not other["is_sealed"]:
            call("DELETE", f"/boxes/{other['id']}")
    for dish in every("/dishes"):
        call("PUT", f"/dishes/{dish['id']}/count", {"count": dish["sealed"]})
    new = call("POST", "/dishes", {"name": "New", "ingredients": INGREDIENTS[-1:], "count": HOUSEHOLDS})["id"]

    def swap(line, refusal=None):
        body = {"from_dish_id": line["dish_id"], "to_dish_id": new, "count": line["count"], "purpose": line["purpose"]}
        return call("POST", f"/boxes/{box['id']}/swaps", body, refusal)

    first, *rest = box["meals"]
    timed("a daily swap in a shortage", lambda: swap(first))
    timed("a reserve swap in a shortage", lambda: swap(rest[-1], "reserve_needed"))
    swap({**rest[-1], "count": 2**63 - 1}, "not_in_box")

    call("PUT", f"/dishes/{new}/count", {"count": 1_000_000})
    slips = timed(f"{len(rest)} swaps with ample stock", lambda: [swap(line) for line in rest])
    assert [(line["dish_id"], line["purpose"], line["count"]) for line in slips[-1]["meals"]] == [
        (new, purpose, sum(line["count"] for line in box["meals"] if line["purpose"] == purpose))
        for purpose in ("daily", "reserve")]


def exclude_what_is_in_every_home():
    """With no checks, every drop that a household has had counts."""
    subprocess.run(["psql", os.environ["DATABASE_URL"], "-qc", "delete from visit where kind = 'check'"], check=True)
    recipe = set(call("GET", "/dishes/1")["ingredients"])
    newly = {home["id"] for home in every("/households") if home["excludes"] and not recipe & set(home["excludes"])}
    for each in every("/calls"):
        call("POST", f"/calls/{each['id']}/close", {"outcome": "x" * 1000, "revision": 2**63 - 1}, "out_of_date")
        call("POST", f"/calls/{each['id']}/close", {"outcome": "x" * 1000, "revision": each["revision"]})

    timed(f"a recipe that {len(newly)} clients now exclude",
          lambda: call("PUT", "/dishes/1/ingredients", {"ingredients": INGREDIENTS}))
    assert {each["household_id"]: each["dish_ids"] for each in every("/calls")} == {id: [1] for id in newly}

    path = f"/households/{max(newly)}"
    call("PATCH", path, {"excludes": []})
    timed("excluding everything", lambda: call("PATCH", path, {"excludes": INGREDIENTS}))
    left = {line["dish_id"] for visit in every(f"{path}/visits") for line in visit["meals"]}
    latest = every("/calls")[-1]
    assert (latest["dish_ids"], latest["revision"]) == (sorted(left), 2), latest


server = subprocess.Popen([os.environ["PROGRAM"]], env={**os.environ, "ADMIN_TOKEN": TOKEN})
try:
    wait_until_listening(server)
    timed("setting up", set_up)
    add_history()
    assert len(timed("listing the freezers", lambda: every("/freezers"))) == HOUSEHOLDS
    for meals_per_household in (2, 4, 5, 7):
        pack_with(meals_per_household)
    seal_reserves_in_a_shortage()
    pack_with(20)
    timed("delivering during a run", deliver_during_a_run)
    pack_before_a_restock(4)
    timed("the largest requests", send_largest_requests)
    timed("the largest door reports", send_largest_door_reports)
    swap_the_largest_box()
    exclude_what_is_in_every_home()
finally:
    server.terminate()
    server.wait()

// These tests run the real server beside an empty database, on a simulated network and clock, which
// starts on Monday 2027-03-01.
import error
import json
import keys { FakeKeys }
import sql
import tasks
import server/access_test { Customer }
import server/db { Schema }
import server/request_search
import server/scenarios { Reply, TestClient, anonymous, as_user, kill, set_peer, start, wait }
import server/test_db
import ./audit
import ./meals { Meals }
import ./plain_service
import ./samples { daily, reserve }

with scenarios

const admin_token: Str = "the admin's token for tests"

// The test database accepts any client, so its password is empty.
with Keys, KeyChecks =
  FakeKeys.with_keys([("DATABASE_URL", "".bytes), ("ADMIN_TOKEN", admin_token.bytes)])

fn with_server(scene: fn()) { test_db.run(main, database.Migrations.steps, scene) }

// Starts on rows that were saved before a visit had `recorded_at`. The server migrates them.
fn with_old_rows(rows: Sql, scene: fn()) {
  test_db.run(main, database.Migrations.steps[..17], inserts: [rows], scene)
}

// ## Accounts

fn with_token(name: Str, token: Str) -> TestClient {
  as_user(name).with_header("authorization", "Bearer {token}")
}

fn admin() -> TestClient { with_token("admin", admin_token) }

fn hire(name: Str, role: Str) -> TestClient {
  id = admin()
    .post("/accounts", json.object().put("name", name).put("role", role).finish())
    .int_at("id")
  with_token(name, admin().post("/accounts/{id}/token", "").text_at("token"))
}

test "only coordinators hand out tokens, and a replaced or revoked one stops working" {
  with_server(() => {
    (cora, carl) = (hire("cora", "coordinator"), hire("carl", "coordinator"))
    expect hire("dev", "driver").post("/accounts/2/token", "").status() == 403
    expect anonymous().get("/accounts").status() == 401
    expect cora.get("/accounts").int_at("items.size") == 4

    expect cora.post("/accounts/3/token", "").status() == 201
    expect carl.get("/accounts").status() == 401
    expect admin().delete("/accounts/2/token").status() == 204
    expect cora.get("/accounts").status() == 401
  })
}

test "the admin's token can't be replaced or revoked, since it's a setting" {
  with_server(() => {
    for method in ["POST", "DELETE"] {
      reply = admin().call(method, "/accounts/1/token", "")
      expect reply.status() == 409 and reply.text_at("code") == "admin_token"
      expect reply.contains("ADMIN_TOKEN") and admin().get("/accounts").status() == 200
    }
  })
}

// Each account's token is its name.
const saved_tokens: Sql = """
  insert into account (name, role) values ('cora', 'coordinator');
  update account set token_hash = sha256(convert_to(name, 'UTF8'))
  """

test "no stored token signs in as the admin, whether it was saved earlier or by other code" {
  with_old_rows(saved_tokens, () => {
    expect with_token("cora", "cora").get("/accounts").status() == 200
    expect with_token("other", "admin").get("/accounts").status() == 401
    with db.Pool = db.new_pool(), db.Db = test_db.of_scene() {
      expect db.execute(
        db.unchecked("update account set token_hash = 'a' where id = 1")
      ) fails error.Error { .. }
      expect db.execute(db.unchecked("update account set token_hash = 'a' where id = 2")) == 1
    }
  })
}

// ## The menu

fn add_dish(name: Str, recipe: List<Text>, count: Int) -> Int {
  expect admin().post("/ingredients", json.object().put("names", recipe).finish()).status() == 204
  body = json.object().put("name", name).put("ingredients", recipe).put("count", count).finish()
  admin().post("/dishes", body).int_at("id")
}

test "a dish's ingredients come from the list, however they're capitalized" {
  with_server(() => {
    kim = hire("kim", "kitchen")
    expect kim.post("/ingredients", `{"names":["Peanut","rice","RICE"]}`).status() == 204
    expect kim.get("/ingredients").json_at("items") == `[{"name":"peanut"},{"name":"rice"}]`

    satay = kim.post("/dishes", `{"name":"Satay","ingredients":["rice"," PEANUT"]}`)
    expect satay.json_at("ingredients") == `["peanut","rice"]`
    expect kim.post("/dishes", `{"name":"Satay","ingredients":["rice"]}`).status() == 409
    expect kim.post("/dishes", `{"name":"Stew","ingredients":[]}`).status() == 400

    misspelled = kim.post("/dishes", `{"name":"Stew","ingredients":["peenut"]}`)
    expect misspelled.text_at("code") == "unknown_ingredient"
    expect kim.get("/dishes").int_at("items.size") == 1
  })
}

test "the kitchen corrects recipes and counts, and a driver can't" {
  with_server(() => {
    (kim, stew) = (hire("kim", "kitchen"), add_dish("Stew", ["beef", "celery"], 5))
    corrected = kim.put("/dishes/{stew}/ingredients", `{"ingredients":["beef"]}`)
    expect corrected.json_at("ingredients") == `["beef"]`
    expect kim.put("/dishes/{stew}/count", `{"count":9}`).int_at("count") == 9
    expect kim.put("/dishes/{stew}/count", `{"count":-1}`).status() == 400
    expect kim.put("/dishes/99/count", `{"count":1}`).status() == 404
    expect hire("dev", "driver").put("/dishes/{stew}/count", `{"count":1}`).status() == 403
  })
}

// ## Households

fn enroll(
  name: Str,
  capacity: Int = 20,
  reserve: Int = 0,
  excludes: List<Text> = [],
  on: Str = "monday",
) -> Int {
  body = json.object()
    .put("name", name)
    .put("phone", "555-0100")
    .put("delivery_day", on)
    .put("freezer_capacity", capacity)
    .put("meals_per_week", 7)
    .put("reserve_target", reserve)
    .put("excludes", excludes)
  admin().post("/households", body.finish()).int_at("id")
}

fn amend(household: Int, patch: Str) {
  expect admin().patch("/households/{household}", patch).status() == 200
}

test "a coordinator notes preferences, and a patch keeps what it leaves out" {
  with_server(() => {
    _ = add_dish("Satay", ["peanut", "rice"], 0)
    ada = enroll("Ada", excludes: ["Peanut"])
    amend(ada, `{"dislikes":[1],"meals_per_week":5}`)

    dev = hire("dev", "driver")
    shown = dev.get("/households/{ada}")
    expect shown.json_at("excludes") == `["peanut"]` and shown.json_at("dislikes") == "[1]"
    expect shown.int_at("meals_per_week") == 5 and shown.int_at("reserve_target") == 0

    amend(ada, `{"excludes":["rice"]}`)
    expect dev.get("/households").json_at("items.0.excludes") == `["rice"]`
    expect dev.patch("/households/{ada}", `{"excludes":[]}`).status() == 403
  })
}

test "preferences that are missing, misspelled or at odds are refused" {
  with_server(() => {
    _ = add_dish("Satay", ["peanut"], 0)
    unasked = `{"name":"Ada","delivery_day":"monday","freezer_capacity":9}`
    expect admin().post("/households", unasked).status() == 400

    path = "/households/{enroll("Ada", excludes: ["peanut"])}"
    expect admin().patch(path, `{"excludes":["peanuts"]}`).text_at("code") == "unknown_ingredient"
    expect admin().patch(path, `{"excludes":null}`).status() == 400
    expect admin().patch(path, `{"likes":[2]}`).text_at("code") == "unknown_dish"
    expect admin().patch(path, `{"likes":[1],"dislikes":[1]}`).status() == 400
    expect admin().get(path).json_at("excludes") == `["peanut"]`
  })
}

// ## Days away

fn note_away(household: Int, first_day: Str, last_day: Str) -> Reply {
  body = json.object().put("first_day", first_day).put("last_day", last_day).finish()
  admin().post("/households/{household}/absences", body)
}

test "an absence can be left open, ended and removed, but can't run backward" {
  with_server(() => {
    ada = enroll("Ada")
    expect note_away(ada, "2027-03-05", "2027-03-04").status() == 400
    expect note_away(99, "2027-03-05", "2027-03-05").status() == 404

    path = "/households/{ada}/absences"
    id = admin().post(path, `{"first_day":"2027-03-02"}`).int_at("id")
    _ = admin().put("/absences/{id}", `{"first_day":"2027-03-02","last_day":"2027-03-09"}`)
    expect admin().get(path).text_at("items.0.last_day") == "2027-03-09"
    expect admin().delete("/absences/{id}").status() == 204
    expect admin().get(path).int_at("items.size") == 0
  })
}

// ## Visits

// Time passes quickest while the server is off.
fn pass_days(days: Int) {
  kill()
  wait(24h * days)
  start([])
}

fn report(lines: List<Meals>) -> Text { json.object().put("meals", lines).finish() }

fn report_for(day: Str, lines: List<Meals>) -> Text {
  json.object().put("day", day).put("meals", lines).finish()
}

fn check_freezer(household: Int, found: List<Meals>) -> ignorable Int {
  admin().post("/households/{household}/checks", report(found)).int_at("id")
}

fn discard(household: Int, thrown_out: List<Meals>) {
  expect admin().post("/households/{household}/discards", report(thrown_out)).status() == 201
}

// A drop with no box.
fn leave(household: Int, left: List<Meals>) -> ignorable Int {
  path = "/households/{household}"
  key = "{path} {Clock.now()} {admin().get("{path}/visits").int_at("items.size")}"
  reply = admin().with_header("idempotency-key", key).post("{path}/drops", report(left))
  expect reply.status() == 201
  reply.int_at("id")
}

test "drivers record visits, and only a coordinator removes one" {
  with_server(() => {
    (dev, stew, path) =
      (hire("dev", "driver"), add_dish("Stew", ["beef"], 0), "/households/{enroll("Ada")}")
    expect dev.post("{path}/checks", report([daily(stew, 5)])).int_at("recorded_by") == 2
    mistake = dev.post("{path}/discards", report([daily(stew, 2)])).int_at("id")
    expect hire("kim", "kitchen").post("{path}/checks", report([])).status() == 403

    expect dev.delete("/visits/{mistake}").status() == 403
    expect admin().delete("/visits/{mistake}").status() == 204
    listed = dev.get("{path}/visits")
    expect listed.int_at("items.size") == 1 and listed.int_at("items.0.meals.0.count") == 5
  })
}

test "a report needs real dishes, and a day from enrollment to today" {
  with_server(() => {
    path = "/households/{enroll("Ada")}"
    expect admin().post("{path}/checks", report([daily(9, 1)])).text_at("code") == "unknown_dish"
    expect admin().post("{path}/discards", report([])).status() == 400
    expect admin().post("{path}/checks", `{"day":"2027-02-28","meals":[]}`).status() == 400
    expect admin().post("{path}/checks", `{"day":"2027-03-02","meals":[]}`).status() == 400
    expect admin().post("{path}/checks", `{"day":"2027-03-01","meals":[]}`).status() == 201
  })
}

test "today is the day in TIME_ZONE" {
  test_db.run(main, database.Migrations.steps, settings: ["TIME_ZONE=Pacific/Honolulu"], () => {
    expect admin().post("/households/{enroll("Ada")}/checks", report([])).text_at("day")
      == "2027-02-28"
  })
}

// ## Estimates

fn freezer_of(household: Int) -> Reply { admin().get("/households/{household}/freezer") }

// A list of dishes in a reply, as in "2 Stew, 1 Fish".
fn dishes_at(reply: Reply, path: Str) -> Text {
  List
    .filled_by(reply.int_at("{path}.size"), at => {
      "{reply.int_at("{path}.{at}.count")} {reply.text_at("{path}.{at}.dish")}"
    })
    .join(", ")
}

test "the estimate follows each day's plan, and what's noted late" {
  with_server(() => {
    (stew, ada) = (add_dish("Stew", ["beef"], 0), enroll("Ada"))
    check_freezer(ada, [daily(stew, 15)])
    pass_days(4)
    amend(ada, `{"meals_per_week":21}`)
    amend(ada, `{"meals_per_week":14}`)
    pass_days(1)
    expect dishes_at(freezer_of(ada), "daily") == "9 Stew" and freezer_of(ada).int_at("room") == 11

    _ = note_away(ada, "2027-03-02", "2027-03-03")
    _ = admin()
      .post("/households/{ada}/discards", `{"day":"2027-03-02","meals":[{"dish_id":1,"count":3}]}`)
    expect admin().get("/freezers").int_at("items.0.total") == 9 + 2 - 3
  })
}

test "a freezer shows the dishes that are piling up, and those that have been excluded" {
  with_server(() => {
    (fish, satay) = (add_dish("Fish", ["cod"], 0), add_dish("Satay", ["peanut"], 0))
    ada = enroll("Ada")
    check_freezer(ada, [daily(fish, 4), daily(satay, 9)])
    pass_days(7)
    check_freezer(ada, [daily(fish, 4), daily(satay, 2)])
    expect dishes_at(freezer_of(ada), "piling_up") == "4 Fish"

    amend(ada, `{"excludes":["peanut"]}`)
    pass_days(7)
    expect dishes_at(freezer_of(ada), "excluded") == "2 Satay"
    expect dishes_at(freezer_of(ada), "daily") == ""
  })
}

test "lifting or replacing an exclusion doesn't change what was eaten while it applied" {
  (patch, left_next_day) = each((`{"excludes":[]}`, 8), (`{"excludes":["nuts"]}`, 9))
  with_server(() => {
    (satay, ada) = (add_dish("Satay", ["nuts", "peanut"], 0), enroll("Ada", excludes: ["peanut"]))
    check_freezer(ada, [daily(satay, 9)])
    pass_days(4)
    expect freezer_of(ada).int_at("total") == 9
    amend(ada, patch)
    expect freezer_of(ada).int_at("total") == 9
    pass_days(1)
    expect freezer_of(ada).int_at("total") == left_next_day
  })
}

// ## Calls

fn open_calls() -> Int { admin().get("/calls").int_at("items.size") }

test "eating much less raises one call, and after that's closed only a new report raises another" {
  with_server(() => {
    (stew, ada) = (add_dish("Stew", ["beef"], 0), enroll("Ada"))
    check_freezer(ada, [daily(stew, 14)])
    pass_days(7)
    check_freezer(ada, [daily(stew, 13)])
    check_freezer(ada, [daily(stew, 12)])
    listed = admin().get("/calls")
    expect listed.int_at("items.size") == 1 and listed.text_at("items.0.phone") == "555-0100"
    expect listed.int_at("items.0.eaten") == 2 and listed.int_at("items.0.expected") == 7
    expect hire("dev", "driver").get("/calls").status() == 403

    expect admin().post("/calls/1/close", `{"outcome":"She has a cold.","revision":2}`).status()
      == 204
    expect admin().post("/calls/1/close", `{"outcome":"No answer."}`).status() == 409
    expect admin().get("/calls?closed=true").text_at("items.0.outcome") == "She has a cold."
    _ = note_away(ada, "2027-06-01", "2027-06-02")
    expect open_calls() == 0

    pass_days(7)
    check_freezer(ada, [daily(stew, 11)])
    expect open_calls() == 1
  })
}

test "a discard raises a call, and so does removing the mistaken check that hid it" {
  is_hidden = each(false, true)
  with_server(() => {
    (stew, ada) = (add_dish("Stew", ["beef"], 0), enroll("Ada"))
    check_freezer(ada, [daily(stew, 7)])
    mistake = if is_hidden { some(check_freezer(ada, [])) } else { none }
    pass_days(7)
    _ = admin().post("/households/{ada}/discards", report([daily(stew, 6)]))
    if mistake is some(visit) {
      expect days_to_call_about() == ["ran_out 2027-03-01"]
      close_call(1)
      _ = admin().delete("/visits/{visit}")
    }

    expect open_calls() == 1
  })
}

test "open calls come a page at a time, and only coordinators see any page" {
  with_server(() => {
    stew = add_dish("Stew", ["beef"], 0)
    households = [enroll("Ada"), enroll("Ben"), enroll("Cy")]
    for days in [0, 7] {
      pass_days(days)
      for household in households { check_freezer(household, [daily(stew, 7)]) }
    }

    expect admin().post("/calls/2/close", `{"outcome":"He was away."}`).status() == 204
    first = admin().get("/calls?limit=1")
    path = "/calls?limit=1&after={first.text_at("next")}"
    expect first.text_at("items.0.name") == "Ada"
      and admin().get(path).text_at("items.0.name") == "Cy"
    for role in ["driver", "kitchen"] { expect hire(role, role).get(path).status() == 403 }
  })
}

test "days away raise no call, until they turn out to have been at home" {
  with_server(() => {
    (stew, ada) = (add_dish("Stew", ["beef"], 0), enroll("Ada"))
    check_freezer(ada, [daily(stew, 7)])
    trip = note_away(ada, "2027-03-01", "2027-03-07").int_at("id")
    pass_days(7)
    check_freezer(ada, [daily(stew, 7)])
    expect open_calls() == 0
    _ = admin().delete("/absences/{trip}")
    expect open_calls() == 1
  })
}

// Ada is left 7 Stew a week, and it's now day 28.
fn serve_four_weeks() -> (Int, Int) {
  (stew, ada) = (add_dish("Stew", ["beef"], 100), enroll("Ada", capacity: 12, reserve: 3))
  for _ in 0..4 {
    leave(ada, [daily(stew, 7)])
    pass_days(7)
  }

  (stew, ada)
}

test "a check that finds a week's meals uneaten raises a call, even if the plan has just gone up" {
  is_raised = each(false, true)
  with_server(() => {
    (stew, ada) = serve_four_weeks()
    if is_raised { amend(ada, `{"meals_per_week":14}`) }
    check_freezer(ada, [daily(stew, 7)])
    expect open_calls() == 1
    listed = admin().get("/calls")
    expect listed.int_at("items.0.eaten") == 21 and listed.int_at("items.0.expected") == 28
  })
}

test "a check that finds over half a week's meals uneaten asks for another in a week" {
  (found, days) = each((4, 7), (3, 28))
  with_server(() => {
    (stew, ada) = serve_four_weeks()
    check_freezer(ada, [daily(stew, found)])
    expect open_calls() == 0
    pass_days(days - 1)
    expect freezer_of(ada).json_at("needs_check") == "false"
    pass_days(1)
    expect freezer_of(ada).json_at("needs_check") == "true"
  })
}

// Each of these comes out after a later check has found that all is well.
type LateNews = check | discard | trip_canceled | trip_moved

test "a week's uneaten meals raise one call, however late they come to light" {
  news = each(LateNews.all)
  with_server(() => {
    (stew, ada) = (add_dish("Stew", ["beef"], 100), enroll("Ada", capacity: 30))
    (first, second) = if news is :discard { (7, 0) } else { (14, 6) }
    leave(ada, [daily(stew, 28)])
    if news is :trip_canceled | :trip_moved { _ = note_away(ada, "2027-03-15", "2027-03-21") }
    pass_days(21)
    if news is not :check { check_freezer(ada, [daily(stew, first)]) }
    pass_days(7)
    check_freezer(ada, [daily(stew, second)])
    expect open_calls() == 0

    reply = match news {
      :check =>
        admin().post("/households/{ada}/checks", report_for("2027-03-22", [daily(stew, 14)]))
      :discard =>
        admin().post("/households/{ada}/discards", report_for("2027-03-08", [daily(stew, 7)]))
      :trip_canceled => admin().delete("/absences/1")
      :trip_moved => admin().put("/absences/1", `{"first_day":"2027-06-01"}`)
    }

    expect reply.status() < 300 and open_calls() == 1
    expect admin().get("/calls").text_at("items.0.until") == "2027-03-22"
    expect admin().post("/calls/1/close", `{"outcome":"She had a cold."}`).status() == 204
    _ = note_away(ada, "2027-02-01", "2027-02-02")
    expect open_calls() == 0
  })
}

test "excluded meals that were cleared out don't hide a poor appetite" {
  with_server(() => {
    (stew, satay) = (add_dish("Stew", ["beef"], 100), add_dish("Satay", ["peanut"], 100))
    ada = enroll("Ada", reserve: 3)
    leave(ada, [daily(stew, 7), daily(satay, 7)])
    amend(ada, `{"excludes":["peanut"]}`)
    expect dishes_to_call_about() == ["Ada [2]"]
    close_call(1)
    pass_days(7)
    check_freezer(ada, [daily(stew, 7)])
    expect open_calls() == 1
    listed = admin().get("/calls")
    expect listed.int_at("items.0.eaten") == 0 and listed.int_at("items.0.expected") == 7
  })
}

test "an exclusion that's noted just after a check doesn't change what the check found eaten" {
  is_excluded_first = each(false, true)
  with_server(() => {
    (stew, satay) = (add_dish("Stew", ["beef"], 100), add_dish("Satay", ["peanut"], 100))
    ada = enroll("Ada")
    leave(ada, [daily(stew, 7), daily(satay, 7)])
    pass_days(7)
    if is_excluded_first {
      amend(ada, `{"excludes":["peanut"]}`)
      expect dishes_to_call_about() == ["Ada [2]"]
      close_call(1)
    }

    check_freezer(ada, [daily(stew, 7)])
    amend(ada, `{"excludes":["peanut"]}`)
    leave(ada, [daily(stew, 1)])
    expect open_calls() == if is_excluded_first { 1 } else { 0 }
  })
}

test "leaving an excluded meal raises a call of its own" {
  with_server(() => {
    (stew, satay) = (add_dish("Stew", ["beef"], 100), add_dish("Satay", ["peanut"], 100))
    ada = enroll("Ada", capacity: 12, reserve: 3, excludes: ["peanut"])
    leave(ada, [daily(stew, 7), daily(satay, 2)])
    expect admin().get("/calls").json_at("items")
      == `[{"id":1,"household_id":1,"name":"Ada","phone":"555-0100","raised_on":"2027-03-01",`
        + `"reason":"excluded_meal","dish_ids":[2],"revision":1}]`

    pass_days(7)
    check_freezer(ada, [daily(stew, 7), daily(satay, 2)])
    expect open_calls() == 2
    expect admin().post("/calls/1/close", `{"outcome":"She knows."}`).status() == 204
    leave(ada, [daily(stew, 1)])
    expect open_calls() == 1 and admin().get("/calls").text_at("items.0.reason") == "eating_less"
    leave(ada, [daily(satay, 1)])
    expect open_calls() == 2 and admin().get("/calls").text_at("items.1.reason") == "excluded_meal"
  })
}

test "excluded meals that are left at once share a call, which outlasts their drops" {
  with_server(() => {
    dishes = [add_dish("Satay", ["peanut"], 9), add_dish("Curry", ["peanut"], 9)]
    (ada, drivers) =
      (enroll("Ada", excludes: ["peanut"]), [hire("dev", "driver"), hire("dot", "driver")])
    recorded = tasks.map_index(2, at => {
      drivers[at].with_header("idempotency-key", "a")
        .post("/households/{ada}/drops", report([reserve(dishes[1 - at], 1)]))
        .int_at("id")
    })

    for visit in recorded { expect admin().delete("/visits/{visit}").status() == 204 }
    expect open_calls() == 1 and admin().get("/calls").json_at("items.0.dish_ids") == "[1,2]"
  })
}

test "only a meal that's left raises that call, and it goes by today's exclusions" {
  with_server(() => {
    (stew, satay) = (add_dish("Stew", ["beef"], 9), add_dish("Satay", ["peanut"], 9))
    ada = enroll("Ada")
    pass_days(1)
    amend(ada, `{"excludes":["peanut"]}`)
    check_freezer(ada, [daily(satay, 2)])
    discard(ada, [daily(satay, 2)])
    leave(ada, [daily(stew, 1), daily(satay, 0)])
    expect open_calls() == 0

    late = report_for("2027-03-01", [daily(satay, 1)])
    _ = admin().with_header("idempotency-key", "a").post("/households/{ada}/drops", late)
    expect open_calls() == 1
  })
}

const saved_call: Sql = """
  insert into household (name, address, phone, delivery_day, freezer_capacity, meals_per_week,
    reserve_target, is_active, likes, dislikes)
  values ('Ada', '', '', 'monday', 9, 7, 0, true, array[]::bigint[], array[]::bigint[]);
  insert into call (household_id, raised_on, since, until, eaten, expected)
  values (1, '2027-02-08', '2027-02-01', '2027-02-08', 2, 7)
  """

test "a call that was saved without a reason is for eating less" {
  with_old_rows(saved_call, () => {
    listed = admin().get("/calls")
    expect listed.text_at("items.0.reason") == "eating_less" and listed.int_at("items.0.eaten") == 2
    expect not listed.contains("dish_ids")
  })
}

// ## Packing

fn run_packing() -> ignorable Reply {
  reply = admin().post("/packing-runs", "")
  expect reply.status() == 200
  reply
}

// The household's oldest box.
fn box_of(household: Int) -> Reply {
  admin().get("/boxes/{admin().get("/boxes?household_id={household}").int_at("items.0.id")}")
}

test "a run fills each box by its household's exclusions, tastes and space" {
  with_server(() => {
    for (name, ingredient) in [("Stew", "beef"), ("Fish", "cod"), ("Satay", "peanut")] {
      _ = add_dish(name, [ingredient], 50)
    }

    (ada, ben) = (enroll("Ada", excludes: ["peanut"]), enroll("Ben", capacity: 4, on: "friday"))
    amend(ada, `{"likes":[2]}`)
    amend(ben, `{"dislikes":[2]}`)
    expect hire("dev", "driver").post("/packing-runs", "").status() == 403
    expect run_packing().json_at("short")
      == `[{"household_id":2,"due_on":"2027-03-05","daily":3,"reserve":0,"cause":"space"}]`
    expect dishes_at(box_of(ada), "meals") == "2 Stew, 5 Fish"
    expect dishes_at(box_of(ben), "meals") == "2 Stew, 2 Satay"
    expect admin().get("/boxes?due_by=2027-03-04").int_at("items.size") == 1
  })
}

test "Monday's reserve gives way to Friday's daily meals" {
  with_server(() => {
    _ = add_dish("Stew", ["beef"], 15)
    ada = enroll("Ada", reserve: 3)
    expect run_packing().int_at("meals") == 10

    ben = enroll("Ben", on: "friday")
    expect run_packing().text_at("short.0.cause") == "stock"
    expect dishes_at(box_of(ada), "meals") == "7 Stew, 1 Stew"
    expect box_of(ada).text_at("meals.1.purpose") == "reserve"
    expect dishes_at(box_of(ben), "meals") == "7 Stew"
  })
}

test "a dish that's piling up isn't sent again" {
  with_server(() => {
    (_, fish, ada) = (add_dish("Stew", ["beef"], 50), add_dish("Fish", ["cod"], 50), enroll("Ada"))
    amend(ada, `{"meals_per_week":14}`)
    pass_days(7)
    check_freezer(ada, [daily(fish, 3)])
    run_packing()
    expect dishes_at(box_of(ada), "meals") == "11 Stew"
  })
}

test "a dish that's thrown out on two days isn't sent, until the first is four weeks old" {
  with_server(() => {
    (stew, satay) = (add_dish("Stew", ["beef"], 100), add_dish("Satay", ["peanut"], 100))
    ada = enroll("Ada", capacity: 12)
    for _ in 0..2 {
      leave(ada, [daily(stew, 4), daily(satay, 3)])
      expect dishes_at(freezer_of(ada), "piling_up") == ""
      pass_days(7)
      discard(ada, [daily(satay, 3)])
    }

    expect dishes_at(freezer_of(ada), "piling_up") == "6 Satay"
    run_packing()
    expect dishes_at(box_of(ada), "meals") == "7 Stew"
    pass_days(20)
    expect dishes_at(freezer_of(ada), "piling_up") == "6 Satay"
    pass_days(1)
    expect dishes_at(freezer_of(ada), "piling_up") == ""
  })
}

test "a discard counts toward a pile by what was excluded when it was made" {
  was_excluded = each(false, true)
  with_server(() => {
    (satay, ada) = (add_dish("Satay", ["peanut"], 100), enroll("Ada"))
    leave(ada, [daily(satay, 9)])
    discard(ada, [daily(satay, 1)])
    pass_days(1)
    if was_excluded { amend(ada, `{"excludes":["peanut"]}`) }
    discard(ada, [daily(satay, 1)])
    amend(ada, if was_excluded { `{"excludes":[]}` } else { `{"excludes":["peanut"]}` })
    expect dishes_at(freezer_of(ada), "piling_up") == if was_excluded { "" } else { "2 Satay" }
  })
}

test "a discard of what the slip says to take away removes those meals, even from the reserve" {
  with_server(() => {
    (stew, satay) = (add_dish("Stew", ["beef"], 50), add_dish("Satay", ["peanut"], 0))
    ada = enroll("Ada", reserve: 3)
    check_freezer(ada, [daily(stew, 5), reserve(satay, 3)])
    pass_days(1)
    amend(ada, `{"excludes":["peanut"]}`)
    run_packing()

    taken = json.decode<List<Meals>>(box_of(ada).json_at("take_away"))
    expect admin().post("/households/{ada}/discards", report(taken)).status() == 201
    expect dishes_at(freezer_of(ada), "excluded") == ""
    expect dishes_at(freezer_of(ada), "daily") == "4 Stew"
  })
}

test "a freezer that's full of excluded meals gets an empty box, so that a driver goes" {
  with_server(() => {
    (stew, satay) = (add_dish("Stew", ["beef"], 100), add_dish("Satay", ["peanut"], 100))
    ada = enroll("Ada", capacity: 12, reserve: 3)
    leave(ada, [daily(satay, 12)])
    amend(ada, `{"excludes":["peanut"]}`)
    expect open_calls() == 1 and dishes_to_call_about() == ["Ada [2]"]
    pass_days(1)
    summary = run_packing()
    expect summary.int_at("boxes") == 0
      and summary.json_at("short")
        == `[{"household_id":1,"due_on":"2027-03-02","daily":6,"reserve":3,"cause":"space"}]`

    expect admin().get("/boxes").int_at("items.size") == 1
    slip = box_of(ada)
    expect slip.text_at("due_on") == "2027-03-02" and dishes_at(slip, "meals") == ""
    expect dishes_at(slip, "take_away") == "12 Satay"
    box = slip.int_at("id")
    expect try_to_seal(box).text_at("code") == "empty_box"
    expect drop_box(admin(), box, []).status() == 400
    expect drop_box(admin(), box, [daily(stew, 1)]).text_at("code") == "not_in_box"

    discard(ada, [daily(satay, 12)])
    run_packing()
    expect box_of(ada).text_at("due_on") == "2027-03-02"
    expect dishes_at(box_of(ada), "meals") == "6 Stew, 3 Stew"
  })
}

test "the database itself refuses to have more packed than counted" {
  with_server(() => {
    _ = (add_dish("Stew", ["beef"], 7), enroll("Ada"))
    run_packing()
    with db.Pool = db.new_pool(), db.Db = test_db.of_scene() {
      expect db.execute(db.unchecked("update box_line set count = 8")) fails error.Error { .. }
      expect db.execute(db.unchecked("update dish set count = 6")) fails error.Error { .. }
      expect db.execute(db.unchecked("update box_line set count = 6")) == 1
    }
  })
}

test "the database itself refuses to plan or seal a box that's excluded or larger than the freezer" {
  patch = each(`{"excludes":["beef"]}`, `{"freezer_capacity":6}`)
  with_server(() => {
    (_, ada, ben) = (add_dish("Stew", ["beef"], 50), enroll("Ada"), enroll("Ben"))
    run_packing()
    amend(ada, patch)
    with db.Pool = db.new_pool(), db.Db = test_db.of_scene() {
      expect db.execute(
        db.unchecked("update box set is_sealed = true where household_id = {ada}")
      ) fails error.Error { .. }
      expect db.execute(db.unchecked("update box set is_sealed = true where household_id = {ben}"))
        == 1

      _ = db.execute(db.unchecked("delete from box"))
      expect db.execute(db.unchecked(plan_seven_stew(ada))) fails error.Error { .. }
      expect db.execute(db.unchecked(plan_seven_stew(ben))) == 1
    }
  })
}

fn plan_seven_stew(household: Int) -> Sql {
  """
    with added as (insert into box (household_id, due_on) values ({household}, '2027-03-01') returning id)
    insert into box_line select id, 1, 'daily', 7 from added
    """
}

// ## Sealing

fn seal_box_of(household: Int) -> ignorable Int {
  admin().post("/boxes/{box_of(household).int_at("id")}/seal", "").int_at("id")
}

test "a run leaves a sealed box alone, and adds a second when more stock comes" {
  with_server(() => {
    (stew, ada) = (add_dish("Stew", ["beef"], 4), enroll("Ada"))
    run_packing()
    box = seal_box_of(ada)
    expect run_packing().int_at("boxes") == 0

    _ = admin().put("/dishes/{stew}/count", `{"count":50}`)
    run_packing()
    listed = admin().get("/boxes")
    expect listed.int_at("items.0.id") == box and dishes_at(listed, "items.1.meals") == "3 Stew"
  })
}

test "a lower count shrinks the unsealed boxes, and can't go below the sealed ones" {
  with_server(() => {
    path = "/dishes/{add_dish("Stew", ["beef"], 20)}/count"
    (ada, ben) = (enroll("Ada"), enroll("Ben"))
    run_packing()
    box = seal_box_of(ada)
    expect admin().put(path, `{"count":9}`).int_at("packed") == 9
    expect dishes_at(box_of(ben), "meals") == "2 Stew"

    expect admin().put(path, `{"count":6}`).text_at("code") == "in_sealed_boxes"
    expect admin().delete("/boxes/{box}").status() == 204
    expect admin().put(path, `{"count":6}`).int_at("sealed") == 0
  })
}

fn try_to_seal(box: Int) -> Reply { admin().post("/boxes/{box}/seal", "") }

test "a reserve isn't sealed once it's needed for someone's daily meals" {
  on = each("monday", "friday")
  with_server(() => {
    (_, ada) = (add_dish("Stew", ["beef"], 10), enroll("Ada", reserve: 3))
    run_packing()
    ben = enroll("Ben", on: on)
    expect try_to_seal(box_of(ada).int_at("id")).text_at("code") == "out_of_date"
    expect box_of(ada).json_at("is_sealed") == "false"

    run_packing()
    seal_box_of(ada)
    expect dishes_at(box_of(ada), "meals") == "5 Stew"
    expect dishes_at(box_of(ben), "meals") == "5 Stew"
  })
}

test "a client who's away on their sealed box's day still comes before anyone's reserve" {
  with_server(() => {
    (stew, ada) = (add_dish("Stew", ["beef"], 2), enroll("Ada"))
    run_packing()
    seal_box_of(ada)
    _ = note_away(ada, "2027-03-01", "2027-03-01")
    ben = enroll("Ben", reserve: 3)
    _ = admin().put("/dishes/{stew}/count", `{"count":13}`)
    run_packing()
    expect dishes_at(box_of(ben), "meals") == "7 Stew"
    expect dishes_at(admin().get("/boxes?household_id={ada}"), "items.1.meals") == "4 Stew"
  })
}

// Each of these leaves Ben, who needed nothing, in need of 7 Stew.
type Hunger = empty_freezer | trip_canceled | resumed

test "a reserve is sealed after news of a need just if the stock covers that too" {
  (hunger, count) = (each(Hunger.all), each(16, 17))
  with_server(() => {
    (stew, ada, ben) = (add_dish("Stew", ["beef"], count), enroll("Ada", reserve: 3), enroll("Ben"))
    match hunger {
      :empty_freezer => _ = check_freezer(ben, [daily(stew, 7)])
      :trip_canceled => _ = note_away(ben, "2027-03-01", "2027-03-31")
      :resumed => amend(ben, `{"is_active":false}`)
    }

    expect run_packing().int_at("meals") == 10
    match hunger {
      :empty_freezer => _ = check_freezer(ben, [])
      :trip_canceled => _ = admin().delete("/absences/1")
      :resumed => amend(ben, `{"is_active":true}`)
    }

    expect try_to_seal(box_of(ada).int_at("id")).status() == if count == 17 { 200 } else { 409 }
  })
}

test "a reserve is sealed from the last of the stock if nobody else needs it" {
  with_server(() => {
    (stew, ada) = (add_dish("Stew", ["beef"], 13), enroll("Ada", reserve: 3))
    (ben, _) = (enroll("Ben"), enroll("Cy", excludes: ["beef"]))
    check_freezer(ben, [daily(stew, 4)])
    expect run_packing().int_at("meals") == 13
    expect try_to_seal(box_of(ada).int_at("id")).status() == 200
  })
}

test "of two reserves that are sealed at once, neither takes a newcomer's daily meals" {
  with_server(() => {
    _ = add_dish("Stew", ["beef"], 24)
    households = [enroll("Ada", reserve: 3), enroll("Ben", reserve: 3)]
    run_packing()
    boxes = households.map(household => box_of(household).int_at("id"))
    cy = enroll("Cy")
    expect tasks.map_index(2, at => try_to_seal(boxes[at]).status()) == [409, 409]

    run_packing()
    expect dishes_at(box_of(cy), "meals") == "7 Stew"
    replanned = households.map(household => box_of(household).int_at("id"))
    expect tasks.map_index(2, at => try_to_seal(replanned[at]).status()) == [200, 200]
  })
}

test "a run asks for a sealed reserve to be unpacked once it's needed for daily meals" {
  with_server(() => {
    (stew, ada, ben) = (add_dish("Stew", ["beef"], 17), enroll("Ada", reserve: 3), enroll("Ben"))
    run_packing()
    box = seal_box_of(ada)
    _ = admin().put("/dishes/{stew}/count", `{"count":14}`)
    expect run_packing().json_at("unpack") == "[{box}]"

    _ = admin().delete("/boxes/{box}")
    expect run_packing().json_at("unpack") == "[]"
    expect dishes_at(box_of(ben), "meals") == "7 Stew"
  })
}

// Each of these is news that Ada's box of 4 Stew and 3 Satay didn't allow for.
type News = new_exclusion | corrected_recipe | fuller_freezer | smaller_freezer

fn learn(news: News, ada: Int) {
  match news {
    :new_exclusion => amend(ada, `{"excludes":["peanut"]}`)
    :corrected_recipe =>
      _ = admin().put("/dishes/2/ingredients", `{"ingredients":["peanut","cod"]}`)
    :fuller_freezer => _ = check_freezer(ada, [daily(1, 16)])
    :smaller_freezer => amend(ada, `{"freezer_capacity":4}`)
  }
}

test "news after packing holds meals back, and stops a box from being sealed" {
  (news, is_sealed) = (each(News.all), each(false, true))
  with_server(() => {
    _ = (
      add_dish("Stew", ["beef"], 4),
      add_dish("Satay", ["peanut"], 3),
      add_dish("Fish", ["cod"], 0),
    )
    ada = enroll("Ada", excludes: ["cod"])
    run_packing()
    if is_sealed { seal_box_of(ada) }

    learn(news, ada)
    slip = box_of(ada)
    expect dishes_at(slip, "meals") == "4 Stew" and dishes_at(slip, "hold_back") == "3 Satay"
    expect admin().post("/boxes/{slip.int_at("id")}/seal", "").status()
      == if is_sealed { 200 } else { 409 }
  })
}

// ## Drops

fn drop_box(driver: TestClient, box: Int, left: List<Meals>) -> Reply {
  driver.post("/boxes/{box}/drop", report(left))
}

fn kitchen_count(dish: Int) -> Int { admin().get("/dishes/{dish}").int_at("count") }

test "a drop moves what the driver left, and the rest goes back to the kitchen" {
  with_server(() => {
    (dev, stew, ada) = (hire("dev", "driver"), add_dish("Stew", ["beef"], 20), enroll("Ada"))
    run_packing()
    box = seal_box_of(ada)
    expect drop_box(dev, box, [daily(stew, 4), daily(stew, 4)]).text_at("code") == "not_in_box"
    expect drop_box(dev, box, [daily(stew, 5)]).status() == 201
    expect kitchen_count(stew) == 15 and freezer_of(ada).int_at("total") == 5

    run_packing()
    expect box_of(ada).text_at("due_on") == "2027-03-08"
  })
}

test "a sealed box is brought forward if there's nothing left to eat, even if some is held back" {
  with_server(() => {
    (stew, ada) = (add_dish("Stew", ["beef"], 10), enroll("Ada"))
    run_packing()
    _ = drop_box(admin(), seal_box_of(ada), [daily(stew, 7)])
    _ = add_dish("Fish", ["cod"], 50)
    run_packing()
    seal_box_of(ada)

    pass_days(1)
    amend(ada, `{"excludes":["beef"]}`)
    run_packing()
    due = admin().get("/boxes?due_by=2027-03-02")
    expect due.int_at("items.size") == 2
    expect dishes_at(due, "items.0.meals") == "4 Fish"
      and dishes_at(due, "items.1.meals") == "2 Fish"
    expect dishes_at(due, "items.0.hold_back") == "3 Stew"
  })
}

test "a reserve that couldn't be sealed can't be dropped either, but the daily meals can" {
  with_server(() => {
    (stew, ada) = (add_dish("Stew", ["beef"], 10), enroll("Ada", reserve: 3))
    run_packing()
    (box, _) = (box_of(ada).int_at("id"), enroll("Ben"))
    expect try_to_seal(box).status() == 409
    expect drop_box(admin(), box, [daily(stew, 7), reserve(stew, 3)]).status() == 409
    expect drop_box(admin(), box, [daily(stew, 10)]).status() == 409
    expect drop_box(admin(), box, [daily(stew, 7)]).status() == 201
    expect kitchen_count(stew) == 3
  })
}

test "an unsealed reserve that can be spared is dropped, even from a box with meals held back" {
  with_server(() => {
    (stew, _) = (add_dish("Stew", ["beef"], 50), add_dish("Satay", ["peanut"], 1))
    ada = enroll("Ada", reserve: 3)
    run_packing()
    amend(ada, `{"excludes":["peanut"]}`)
    left: List<Meals> = [daily(stew, 6), reserve(stew, 3)]
    expect drop_box(admin(), box_of(ada).int_at("id"), left).status() == 201
  })
}

test "a drop with no box needs a key, counts once, and takes from unsealed boxes if it must" {
  with_server(() => {
    (dev, stew, ada) =
      (hire("dev", "driver"), add_dish("Stew", ["beef"], 7), enroll("Ada", on: "friday"))
    run_packing()
    (path, body) = ("/households/{ada}/drops", report([daily(stew, 4)]))
    expect dev.post(path, body).status() == 400
    for _ in 0..2 {
      expect dev.with_header("idempotency-key", "a").post(path, body).status() == 201
    }

    expect kitchen_count(stew) == 3 and dishes_at(box_of(ada), "meals") == "3 Stew"
    expect dev.with_header("idempotency-key", "b").post(path, body).text_at("code")
      == "not_in_stock"
    expect freezer_of(ada).int_at("total") == 4
  })
}

test "a drop with no box counts once, even if it's sent again days later" {
  is_removed = each(false, true)
  with_server(() => {
    (stew, path) = (add_dish("Stew", ["beef"], 20), "/households/{enroll("Ada")}/drops")
    (dev, dot) = (hire("dev", "driver"), hire("dot", "driver"))
    body = report([daily(stew, 4)])
    visit = dev.with_header("idempotency-key", "a").post(path, body).int_at("id")
    if is_removed { _ = admin().delete("/visits/{visit}") }

    pass_days(3)
    expect dev.with_header("idempotency-key", "a").post(path, body).status() == 409
    expect kitchen_count(stew) == 16

    // Each driver's keys are their own, and may be of any length.
    long_key = List.filled_by(2_000, n => "{n * n}").join("")
    expect dot.with_header("idempotency-key", "a").post(path, body).status() == 201
    expect dot.with_header("idempotency-key", long_key).post(path, body).status() == 201
    expect kitchen_count(stew) == 8
  })
}

test "a box's drop counts once, even if a reply is lost" {
  set_time_limit(120s)
  with_server(() => {
    (stew, ada) = (add_dish("Stew", ["beef"], 20), enroll("Ada"))
    run_packing()
    box = seal_box_of(ada)
    _ = simulate(only: [:lost_reply], () => drop_box(admin(), box, [daily(stew, 7)]))
    _ = drop_box(admin(), box, [daily(stew, 7)])
    expect kitchen_count(stew) == 13 and freezer_of(ada).int_at("total") == 7
  })
}

test "two drops and two runs at once neither count a meal twice nor pack one twice" {
  with_server(() => {
    (stew, ada) = (add_dish("Stew", ["beef"], 10), enroll("Ada"))
    run_packing()
    box = seal_box_of(ada)
    _ = enroll("Ben")
    statuses = tasks.map_index(4, at => {
      if at % 2 == 0 {
        run_packing().status()
      } else {
        drop_box(admin(), box, [daily(stew, 7)]).status()
      }
    })

    expect statuses.sorted() == [200, 200, 201, 404]
    expect kitchen_count(stew) == 3 and admin().get("/dishes/{stew}").int_at("packed") == 3
    expect freezer_of(ada).int_at("total") == 7
  })
}

test "over fifteen weeks a small freezer stays stocked, and its reserve is replaced once" {
  set_time_limit(120s)
  with_server(() => {
    (stew, ada) = (add_dish("Stew", ["beef"], 200), enroll("Ada", capacity: 10, reserve: 3))
    for week in 0..15 {
      run_packing()
      slip = box_of(ada)
      lines = json.decode<List<Meals>>(slip.json_at("meals"))
      expected: List<Meals> = match week {
        0 => [daily(stew, 7), reserve(stew, 3)]
        13 => [daily(stew, 4), reserve(stew, 3)]
        else => [daily(stew, 7)]
      }

      expect lines == expected
      expect dishes_at(slip, "move_to_daily") == if week == 13 { "3 Stew" } else { "" }

      _ = drop_box(admin(), seal_box_of(ada), lines)
      expect dishes_at(freezer_of(ada), "daily") == "7 Stew"
      pass_days(7)
    }

    expect kitchen_count(stew) == 200 - 15 * 7 - 3 and open_calls() == 0
  })
}

// ## Swaps
// Here Stew is dish 1 and Risotto is dish 2. Ada is household 1, and has box 1.

fn set_count(dish: Int, count: Int) {
  body = json.object().put("count", count).finish()
  expect admin().put("/dishes/{dish}/count", body).status() == 200
}

// Her box has 7 daily and 3 reserve Stew, and the Risotto comes in afterward.
fn pack_stew_for_ada(risottos: Int = 20, is_sealed: Bool = true) -> ignorable Int {
  _ = (add_dish("Stew", ["beef"], 100), add_dish("Risotto", ["rice"], 0))
  ada = enroll("Ada", capacity: 12, reserve: 3)
  run_packing()
  if is_sealed { seal_box_of(ada) }
  set_count(2, risottos)
  ada
}

fn swap_of(count: Int, purpose: meals.Purpose = :daily, from: Int = 1, to: Int = 2) -> Text {
  json.object()
    .put("from_dish_id", from)
    .put("to_dish_id", to)
    .put("count", count)
    .put("purpose", purpose)
    .finish()
}

fn try_to_swap(body: Str, box: Int = 1) -> Reply { admin().post("/boxes/{box}/swaps", body) }

// Returns the new slip's meals.
fn swapped(body: Str) -> ignorable List<Meals> {
  reply = try_to_swap(body)
  expect reply.status() == 200 and reply.body == admin().get("/boxes/1").body
  json.decode<List<Meals>>(reply.json_at("meals"))
}

fn boxes_and_dishes() -> Text { admin().get("/boxes").body + admin().get("/dishes").body }

fn expect_refused(body: Str, code: Str) {
  before = boxes_and_dishes()
  reply = try_to_swap(body)
  expect reply.status() == 409 and reply.text_at("code") == code
  expect boxes_and_dishes() == before
}

// A dish's `count`, `packed` and `sealed`.
fn stock_of(dish: Int) -> List<Int> {
  shown = admin().get("/dishes/{dish}")
  ["count", "packed", "sealed"].map(field => shown.int_at(field))
}

test "a swap moves meals between a box and the stock, whatever the client likes, and a run keeps it" {
  tastes = each(`{}`, `{"dislikes":[2]}`)
  with_server(() => {
    ada = pack_stew_for_ada()
    amend(ada, tastes)
    slip =
      hire("kim", "kitchen").post("/boxes/1/swaps", `{"from_dish_id":1,"to_dish_id":2,"count":2}`)
    expect slip.status() == 200 and slip.int_at("id") == 1
    expect slip.text_at("due_on") == "2027-03-01" and slip.json_at("is_sealed") == "true"
    expect json.decode<List<Meals>>(slip.json_at("meals"))
      == [daily(1, 5), daily(2, 2), reserve(1, 3)]
    expect stock_of(1) == [100, 8, 8] and stock_of(2) == [20, 2, 2]
    expect run_packing().int_at("boxes") == 0 and box_of(ada).body == slip.body
  })
}

test "neither a pile, a pause nor a trip stops a swap" {
  with_server(() => {
    ada = pack_stew_for_ada()
    pass_days(7)
    check_freezer(ada, [daily(2, 3)])
    amend(ada, `{"is_active":false}`)
    _ = note_away(ada, "2027-03-08", "2027-03-09")
    expect dishes_at(freezer_of(ada), "piling_up") == "3 Risotto"
    expect swapped(swap_of(2)).has(daily(2, 2))
  })
}

test "swaps leave a box with one line for each dish and purpose that it has" {
  with_server(() => {
    pack_stew_for_ada()
    expect swapped(swap_of(7)) == [daily(2, 7), reserve(1, 3)]
    swapped(swap_of(3, from: 2, to: 1))
    expect swapped(swap_of(1)) == [daily(1, 2), daily(2, 5), reserve(1, 3)]
  })
}

test "a swap only takes the meals that are for its purpose" {
  with_server(() => {
    pack_stew_for_ada()
    expect_refused(swap_of(4, :reserve), "not_in_box")
    expect swapped(swap_of(1, :reserve)) == [daily(1, 7), reserve(1, 2), reserve(2, 1)]
  })
}

test "a swapped box is dropped with its new meals, and is then gone" {
  with_server(() => {
    ada = pack_stew_for_ada()
    lines = swapped(swap_of(2))
    as_packed = drop_box(admin(), 1, [daily(1, 7), reserve(1, 3)])
    expect as_packed.status() == 409 and as_packed.text_at("code") == "not_in_box"
    expect drop_box(admin(), 1, lines).status() == 201
    expect shelves_of(ada) == "5 Stew, 2 Risotto; 3 Stew"
    expect kitchen_count(1) == 92 and kitchen_count(2) == 18
    expect try_to_swap(swap_of(2)).status() == 404
  })
}

test "a swap needs enough of the new dish" {
  with_server(() => {
    pack_stew_for_ada(risottos: 1)
    expect_refused(swap_of(2), "not_in_stock")
    swapped(swap_of(1))
  })
}

test "a swap takes nothing from another box, even an unsealed one" {
  with_server(() => {
    pack_stew_for_ada(risottos: 8)
    ben = enroll("Ben", excludes: ["beef"])
    run_packing()
    before = box_of(ben).body
    expect_refused(swap_of(2), "not_in_stock")
    swapped(swap_of(1))
    expect box_of(ben).body == before and stock_of(2) == [8, 8, 1]
  })
}

test "a swap that's sent twice with one key is made once" {
  with_server(() => {
    ada = pack_stew_for_ada()
    keyed = admin().with_header("idempotency-key", "a")
    for _ in 0..2 {
      expect keyed.post("/boxes/1/swaps", swap_of(2)).status() == 200
    }

    expect dishes_at(box_of(ada), "meals") == "5 Stew, 2 Risotto, 3 Stew"
  })
}

test "a swap needs a count and two real dishes, and isn't for a driver" {
  with_server(() => {
    pack_stew_for_ada()
    before = boxes_and_dishes()
    for body in [swap_of(0), swap_of(2, to: 1), swap_of(2, to: 99), swap_of(2, from: 99)] {
      expect try_to_swap(body).status() == 400
    }

    expect hire("dev", "driver").post("/boxes/1/swaps", swap_of(2)).status() == 403
    expect boxes_and_dishes() == before
    expect_refused(swap_of(Int.max_value()), "not_in_box")
  })
}

test "a swap needs a sealed box" {
  with_server(() => {
    pack_stew_for_ada(is_sealed: false)
    expect_refused(swap_of(2), "not_sealed")
  })
}

test "a swap never puts an excluded dish in a box" {
  with_server(() => {
    amend(pack_stew_for_ada(), `{"excludes":["rice"]}`)
    for purpose in meals.Purpose.all { expect_refused(swap_of(1, purpose), "excluded") }
  })
}

test "meals that are held back can be swapped out, and the new ones are only left if they fit" {
  (patch, left, held_back) = each(
    (`{"excludes":["beef"]}`, "6 Risotto", "1 Stew, 3 Stew"),
    (`{"freezer_capacity":4}`, "1 Stew, 3 Risotto", "3 Risotto, 3 Stew"),
  )
  with_server(() => {
    amend(pack_stew_for_ada(), patch)
    slip = try_to_swap(swap_of(6))
    expect dishes_at(slip, "meals") == left and dishes_at(slip, "hold_back") == held_back
  })
}

test "swapping out excluded meals doesn't overfill a freezer whose second box made up for them" {
  with_server(() => {
    amend(pack_stew_for_ada(), `{"excludes":["beef"]}`)
    expect run_packing().int_at("meals") == 10 and try_to_seal(2).status() == 200
    expect swapped(swap_of(4)) == [daily(2, 4)]
    second = admin().get("/boxes/2")
    expect dishes_at(second, "meals") == "7 Risotto, 1 Risotto"
    expect dishes_at(second, "hold_back") == "2 Risotto"
  })
}

test "a reserve can only be swapped for meals that nobody needs as daily ones" {
  on = each("monday", "friday")
  with_server(() => {
    pack_stew_for_ada(risottos: 8)
    ben = enroll("Ben", excludes: ["beef"], on: on)
    restock_on("2027-03-03")
    expect_refused(swap_of(2, :reserve), "reserve_needed")
    swapped(swap_of(1, :reserve))
    expect run_packing().json_at("unpack") == "[]"
      and dishes_at(box_of(ben), "meals") == "7 Risotto"
  })
}

test "a client's own daily meals come before their reserve, when both have been excluded" {
  with_server(() => {
    amend(pack_stew_for_ada(risottos: 8), `{"excludes":["beef"]}`)
    expect_refused(swap_of(3, :reserve), "reserve_needed")
    swapped(swap_of(7))
    expect swapped(swap_of(1, :reserve)) == [daily(2, 7), reserve(2, 1)]
  })
}

test "a reserve that's needed can be swapped out, though the shortage goes on" {
  with_server(() => {
    pack_stew_for_ada()
    set_count(1, 10)
    ben = enroll("Ben", excludes: ["rice"])
    swapped(swap_of(2, :reserve))
    run_packing()
    expect dishes_at(box_of(ben), "meals") == "2 Stew"
  })
}

test "a swap of daily meals may leave someone short, if no reserve could have fed them" {
  with_server(() => {
    pack_stew_for_ada(risottos: 7)
    _ = enroll("Ben", excludes: ["beef"])
    swapped(swap_of(2))
    summary = run_packing()
    expect summary.int_at("short.0.daily") == 2 and summary.json_at("unpack") == "[1]"
  })
}

test "a swap of daily meals can't add to the sealed reserve meals that are needed" {
  with_server(() => {
    pack_stew_for_ada(risottos: 18)
    cy = enroll("Cy", reserve: 3, excludes: ["beef"])
    run_packing()
    seal_box_of(cy)
    _ = enroll("Ben", excludes: ["beef"])
    expect_refused(swap_of(2), "reserve_needed")
    swapped(swap_of(1))

    // One of Cy's is now needed anyway, which only stops a swap that makes that worse.
    set_count(2, 17)
    expect_refused(swap_of(1), "reserve_needed")
    swapped(swap_of(1, to: add_dish("Pie", ["beef"], 1)))
  })
}

test "of two reserve swaps at once, only one gets the last meal that can be spared" {
  with_server(() => {
    pack_stew_for_ada(risottos: 0)
    cy = enroll("Cy", reserve: 3)
    run_packing()
    boxes = [1, seal_box_of(cy)]
    set_count(2, 8)
    _ = enroll("Ben", excludes: ["beef"])
    statuses = tasks.map_index(2, at => try_to_swap(swap_of(1, :reserve), boxes[at]).status())
    expect statuses.sorted() == [200, 409]
  })
}

test "swaps that are made at once share neither the box's meals nor the stock" {
  (risottos, count) = each((20, 3), (5, 2))
  with_server(() => {
    ada = pack_stew_for_ada(risottos)
    statuses = tasks.map_index(3, _ => try_to_swap(swap_of(count)).status())
    expect statuses.sorted() == [200, 200, 409]
    expect stock_of(2) == [risottos, 2 * count, 2 * count] and daily_and_reserve_for(ada) == [7, 3]
  })
}

test "of a swap and a run that want the same meals at once, just one gets them" {
  with_server(() => {
    pack_stew_for_ada(risottos: 7)
    ben = enroll("Ben", excludes: ["beef"])
    (reply, _) = tasks.all(() => try_to_swap(swap_of(2)), () => run_packing())
    expect (reply.status(), box_of(ben).int_at("meals.0.count")) is (200, 5) | (409, 7)
  })
}

test "of a swap and a drop of the old meals at once, just one is made" {
  with_server(() => {
    pack_stew_for_ada()
    (swap, drop) = tasks.all(
      () => try_to_swap(swap_of(2)),
      () => drop_box(admin(), 1, [daily(1, 7), reserve(1, 3)]),
    )
    expect (swap.status(), drop.status(), kitchen_count(1)) is (200, 409, 100) | (404, 201, 90)
  })
}

// ## Door reports

fn try_at_door(household: Int, body: Str) -> Reply {
  admin().post("/households/{household}/door-reports", body)
}

fn at_door(household: Int, body: Str) -> ignorable Int {
  reply = try_at_door(household, body)
  expect reply.status() == 201
  reply.int_at("id")
}

fn worry(note: Str) -> Text {
  json.object().put("kind", "worry").put("note", note).finish()
}

fn close_call(call: Int, revision: Int? = none) {
  expect try_to_close(call, revision).status() == 204
}

fn is_check_due(household: Int) -> Bool { freezer_of(household).json_at("needs_check") == "true" }

test "worries share a call, which is the only place for their notes" {
  with_server(() => {
    (dev, ada) = (hire("dev", "driver"), enroll("Ada"))
    first = dev.post("/households/{ada}/door-reports", worry("Seemed confused"))
    expect first.status() == 201
      and first.body
        == `{"id":1,"household_id":1,"kind":"worry","day":"2027-03-01","meals":[],"recorded_by":2}`
    pass_days(1)
    at_door(ada, worry("Smell of gas"))
    expect admin().get("/calls").json_at("items")
      == `[{"id":1,"household_id":1,"name":"Ada","phone":"555-0100","raised_on":"2027-03-01",`
        + `"reason":"worry","days":["2027-03-01","2027-03-02"],`
        + `"notes":["Seemed confused","Smell of gas"],"revision":2}]`

    listed = admin().get("/households/{ada}/visits")
    expect listed.int_at("items.size") == 2 and listed.json_at("items.1") == first.body
    expect listed.text_at("items.0.kind") == "worry" and not listed.contains("gas")
    expect not is_check_due(ada)
  })
}

test "notes stay in the order recorded, outlast their reports, and aren't added to a closed call" {
  with_server(() => {
    ada = enroll("Ada")
    pass_days(1)
    mistake = at_door(ada, worry("Pale"))
    at_door(ada, `{"kind":"worry","day":"2027-03-01","note":"A \"fall\", {maybe}"}`)
    at_door(ada, worry("Pale"))
    expect admin().delete("/visits/{mistake}").status() == 204
    close_call(1, revision: 3)
    at_door(ada, worry("NULL"))

    closed = admin().get("/calls?closed=true")
    expect closed.json_at("items.0.days") == `["2027-03-01","2027-03-02"]`
    expect closed.json_at("items.0.notes") == `["Pale","A \"fall\", {maybe}","Pale"]`
    expect admin().get("/calls").json_at("items.0.notes") == `["NULL"]`
  })
}

test "worries that are reported at once lose no note" {
  with_server(() => {
    ada = enroll("Ada")
    _ = tasks.map_index(3, at => at_door(ada, worry("{at}")))
    notes = json.decode<List<Text>>(admin().get("/calls").json_at("items.0.notes"))
    expect open_calls() == 1 and notes.sorted() == ["0", "1", "2"]
  })
}

const no_answer: Str = `{"kind":"no_answer"}`

// A client with room for 12, who's left 7 daily and 3 reserve Stew. Stew is dish 1, and Satay 2.
fn serve_the_usual(capacity: Int = 12) -> Int {
  ada = open_with_ada(capacity)
  leave(ada, [daily(1, 7), reserve(1, 3)])
  ada
}

fn open_with_ada(capacity: Int = 12) -> Int {
  _ = (add_dish("Stew", ["beef"], 100), add_dish("Satay", ["peanut"], 100))
  enroll("Ada", capacity: capacity, reserve: 3)
}

// The open calls' reasons and days, as in "no_answer 2027-03-02 2027-03-03".
fn days_to_call_about() -> List<Text> {
  listed = admin().get("/calls")
  List.filled_by(listed.int_at("items.size"), at => {
    days = json.decode<List<Text>>(listed.json_at("items.{at}.days"))
    "{listed.text_at("items.{at}.reason")} {days.join(" ")}"
  })
}

test "unanswered doors share a call and ask for a check, and a drop settles neither" {
  with_server(() => {
    ada = serve_the_usual()
    for days in [1, 1, 0] {
      pass_days(days)
      at_door(ada, no_answer)
    }

    expect freezer_of(ada).int_at("total") == 8 and is_check_due(ada)
    run_packing()
    expect box_of(ada).text_at("due_on") == "2027-03-08"
    leave(ada, [daily(1, 1)])
    expect days_to_call_about() == ["no_answer 2027-03-02 2027-03-03"] and is_check_due(ada)
    expect not admin().get("/calls").contains("notes")
  })
}

test "an unanswered door on a day away raises a call once that turns out to be a day at home" {
  with_server(() => {
    ben = enroll("Ben")
    _ = note_away(ben, "2027-03-01", "2027-03-04")
    pass_days(2)
    at_door(ben, no_answer)
    expect open_calls() == 0 and is_check_due(ben)

    _ = admin().put("/absences/1", `{"first_day":"2027-03-01","last_day":"2027-03-02"}`)
    expect days_to_call_about() == ["no_answer 2027-03-03"]
    close_call(1)
    expect admin().delete("/absences/1").status() == 204 and open_calls() == 0
    at_door(ben, no_answer)
    expect days_to_call_about() == ["no_answer 2027-03-03"]
  })
}

test "only the client's own no_answer calls stand for a day, and a removed report raises none" {
  with_server(() => {
    (ada, ben) = (enroll("Ada"), enroll("Ben"))
    _ = note_away(ben, "2027-03-01", "2027-03-03")
    mistake = at_door(ben, no_answer)
    for _ in 0..2 {
      pass_days(1)
      for household in [ada, ben, ben] { at_door(household, no_answer) }
      at_door(ben, worry("Curtains drawn"))
    }

    for _ in 0..2 {
      close_call(admin().get("/calls").int_at("items.0.id"), revision: 2)
    }

    expect admin().delete("/visits/{mistake}").status() == 204 and open_calls() == 0
    _ = admin().delete("/absences/1")
    expect days_to_call_about() == ["no_answer 2027-03-02 2027-03-03"]
  })
}

test "a door that goes unanswered just as the absence is deleted still raises a call" {
  with_server(() => {
    ben = enroll("Ben")
    _ = note_away(ben, "2027-03-01", "2027-03-04")
    _ = tasks.all(() => at_door(ben, no_answer), () => admin().delete("/absences/1").status())
    expect days_to_call_about() == ["no_answer 2027-03-01"]
  })
}

test "calls can be listed by reason, whether they're open or closed" {
  with_server(() => {
    ada = enroll("Ada")
    at_door(ada, worry("Seemed confused"))
    at_door(ada, no_answer)
    worries = admin().get("/calls?reason=worry")
    expect open_calls() == 2 and worries.int_at("items.size") == 1
    expect worries.text_at("items.0.reason") == "worry"
    expect admin().get("/calls?reason=sad").status() == 400

    close_call(1)
    expect admin().get("/calls?reason=worry").int_at("items.size") == 0
    expect admin().get("/calls?reason=worry&closed=true").int_at("items.size") == 1
    expect admin().get("/calls?reason=no_answer&closed=true").int_at("items.size") == 0
  })
}

test "a door report needs its own kind, a day up to today, and a note just if it's a worry" {
  with_server(() => {
    ada = enroll("Ada")
    for body in [
      `{"kind":"worry"}`,
      `{"kind":"full","note":"Pale"}`,
      `{"kind":"no_answer","note":""}`,
      `{"kind":"drop"}`,
      `{"kind":"worry","note":"Pale","day":"2027-03-02"}`,
      `{"kind":"worry","note":"Pale","day":"2027-02-28"}`,
    ] {
      expect try_at_door(ada, body).status() == 400
    }

    expect try_at_door(ada, worry(" \n")).status() == 400
    expect try_at_door(ada, worry("é".repeat(1_001))).status() == 400
    expect try_at_door(99, worry("Pale")).status() == 404
    expect hire("kim", "kitchen").post("/households/{ada}/door-reports", worry("Pale")).status()
      == 403
    expect open_calls() == 0 and admin().get("/households/{ada}/visits").int_at("items.size") == 0
    at_door(ada, worry("é".repeat(1_000)))
  })
}

// ## Full freezers

const full: Str = `{"kind":"full"}`

// As in "9 Stew; 3 Stew", where the reserve is second.
fn shelves_of(household: Int) -> Text {
  freezer = freezer_of(household)
  "{dishes_at(freezer, "daily")}; {dishes_at(freezer, "reserve")}"
}

fn daily_and_reserve_for(household: Int) -> List<Int> {
  lines = json.decode<List<Meals>>(box_of(household).json_at("meals"))
  meals.Purpose.all.map(purpose => meals.total(lines.filter(line => line.purpose == purpose)))
}

// What the first open call says was eaten, and expected.
fn appetite_to_call_about() -> (Int, Int) {
  listed = admin().get("/calls")
  (listed.int_at("items.0.eaten"), listed.int_at("items.0.expected"))
}

test "a full freezer brings meals back, raises a call and shrinks the next box, until it's removed" {
  with_server(() => {
    ada = serve_the_usual()
    for count in [7, 2] {
      pass_days(7)
      leave(ada, [daily(1, count)])
    }

    visit = at_door(ada, full)
    expect shelves_of(ada) == "9 Stew; 3 Stew" and freezer_of(ada).int_at("room") == 0
    expect not freezer_of(ada).contains("checked_on")
    expect open_calls() == 1 and appetite_to_call_about() == (7, 14)
    run_packing()
    expect box_of(ada).text_at("due_on") == "2027-03-22"
    expect daily_and_reserve_for(ada) == [5, 0]

    expect admin().delete("/visits/{visit}").status() == 204
    expect freezer_of(ada).int_at("total") == 5 and open_calls() == 1
    run_packing()
    expect daily_and_reserve_for(ada) == [7, 3]
  })
}

test "a full freezer stops at the capacity that it had then, and asks for a check" {
  with_server(() => {
    ada = serve_the_usual()
    pass_days(7)
    leave(ada, [daily(1, 6)])
    expect freezer_of(ada).int_at("total") == 9
    for _ in 0..2 {
      at_door(ada, full)
      expect freezer_of(ada).int_at("total") == 12 and open_calls() == 0 and is_check_due(ada)
    }

    amend(ada, `{"freezer_capacity":20}`)
    expect freezer_of(ada).int_at("total") == 12
    check_freezer(ada, [daily(1, 9), reserve(1, 3)])
    expect not is_check_due(ada)
  })
}

test "a full freezer that's reported late was full on its own day" {
  with_server(() => {
    ada = serve_the_usual()
    pass_days(7)
    leave(ada, [daily(1, 6)])
    pass_days(2)
    at_door(ada, `{"kind":"full","day":"2027-03-08"}`)
    expect freezer_of(ada).int_at("total") == 10
  })
}

test "a drop that follows a full freezer is added on top, even if it was recorded first" {
  with_server(() => {
    ada = serve_the_usual()
    pass_days(7)
    leave(ada, [daily(1, 6)])
    at_door(ada, `{"kind":"full","day":"2027-03-07"}`)
    expect freezer_of(ada).int_at("total") == 10 - 1 + 6
  })
}

test "the last meals eaten come back first, and no more than were eaten" {
  (capacity, shelves, room) = each((6, "3 Stew; 3 Satay", 0), (20, "5 Stew; 3 Satay", 12))
  with_server(() => {
    ada = open_with_ada(capacity)
    leave(ada, [daily(1, 3), reserve(2, 3)])
    pass_days(5)
    leave(ada, [daily(1, 2)])
    at_door(ada, full)
    expect shelves_of(ada) == shelves and freezer_of(ada).int_at("room") == room
    expect open_calls() == 0
  })
}

test "meals that were discarded don't come back" {
  with_server(() => {
    ada = open_with_ada()
    leave(ada, [daily(1, 7)])
    pass_days(7)
    discard(ada, [daily(1, 3)])
    at_door(ada, full)
    expect shelves_of(ada) == "4 Stew; " and appetite_to_call_about() == (0, 7)
  })
}

test "a full freezer holds back a sealed box, and leaves the kitchen's counts alone" {
  with_server(() => {
    ada = serve_the_usual(capacity: 10)
    expect run_packing().int_at("meals") == 7
    seal_box_of(ada)
    pass_days(7)
    counts = admin().get("/dishes").body
    at_door(ada, full)

    slip = box_of(ada)
    expect slip.json_at("is_sealed") == "true" and slip.json_at("needs_check") == "true"
    expect slip.json_at("meals") == "[]"
      and meals.total(json.decode<List<Meals>>(slip.json_at("hold_back"))) == 7
    expect admin().get("/dishes").body == counts
  })
}

// ## Running out

test "a check that finds nothing to eat raises a call, and asks for another in a week" {
  with_server(() => {
    ada = serve_the_usual()
    pass_days(7)
    check_freezer(ada, [])
    expect days_to_call_about() == ["ran_out 2027-03-08"]
    pass_days(6)
    expect not is_check_due(ada)
    pass_days(1)
    expect is_check_due(ada)

    // However fast the last meals went, the next go at the plan's rate.
    leave(ada, [daily(1, 7)])
    pass_days(2)
    expect freezer_of(ada).int_at("total") == 5
    check_freezer(ada, [daily(1, 0)])
    expect days_to_call_about() == ["ran_out 2027-03-08 2027-03-17"]
  })
}

test "running out takes an estimate with a meal that the client can eat, and a check with none" {
  with_server(() => {
    (ada, ben) = (serve_the_usual(), enroll("Ben"))
    (cy, di) = (enroll("Cy", capacity: 12, reserve: 3), enroll("Di"))
    leave(ben, [daily(1, 7)])
    leave(cy, [daily(1, 7), reserve(1, 3), daily(2, 2)])
    leave(di, [daily(1, 7), daily(2, 2)])
    for household in [cy, di] { amend(household, `{"excludes":["peanut"]}`) }
    expect dishes_to_call_about() == ["Cy [2]", "Di [2]"]
    for call in 1..=2 { close_call(call) }
    pass_days(7)
    check_freezer(ada, [reserve(1, 1)])
    for household in [ben, di] { check_freezer(household, []) }
    expect open_calls() == 0

    check_freezer(cy, [daily(2, 2)])
    expect days_to_call_about() == ["ran_out 2027-03-08"]
    expect admin().get("/calls").text_at("items.0.name") == "Cy"
    pass_days(7)
    expect [ada, ben, cy, di].map(is_check_due) == [false, false, true, false]
  })
}

test "a late check is judged for running out on its own day, with that day's exclusions" {
  with_server(() => {
    (ada, path) = (serve_the_usual(), "/households/1/checks")
    pass_days(14)
    check_freezer(ada, [])
    amend(ada, `{"excludes":["peanut"]}`)
    _ = admin().post(path, report_for("2027-03-05", [daily(2, 3)]))
    expect admin().get("/calls?reason=ran_out").int_at("items.size") == 0

    _ = admin().post(path, report_for("2027-03-03", []))
    expect days_to_call_about() == ["ran_out 2027-03-03"]
  })
}

test "what's learned after a check doesn't change whether it found that a client had run out" {
  with_server(() => {
    (ada, ben) = (open_with_ada(), enroll("Ben"))
    mistake = leave(ada, [daily(1, 9)])
    pass_days(7)
    for household in [ada, ben] { check_freezer(household, []) }
    close_call(1)

    _ = admin().delete("/visits/{mistake}")
    late = report_for("2027-03-01", [daily(1, 9)])
    _ = admin().with_header("idempotency-key", "a").post("/households/{ben}/drops", late)
    pass_days(7)
    expect open_calls() == 0 and is_check_due(ada) and not is_check_due(ben)
  })
}

const saved_empty_check: Sql = """
  insert into dish (name, count) values ('Stew', 0);
  insert into household (enrolled_at, name, address, phone, delivery_day, freezer_capacity,
    meals_per_week, reserve_target, is_active, likes, dislikes)
  values ('2027-02-08 12:00Z', 'Ada', '', '', 'monday', 12, 7, 0, true, array[]::bigint[],
    array[]::bigint[]);
  insert into visit (household_id, kind, day, meals, recorded_by)
  values (1, 'drop', '2027-02-08', '[\{"dish_id":1,"purpose":"daily","count":10}]', 1),
    (1, 'check', '2027-02-15', '[]', 1)
  """

test "an old check raises no call for running out" {
  with_old_rows(saved_empty_check, () => {
    _ = note_away(1, "2027-02-08", "2027-02-09")
    expect open_calls() == 0 and not is_check_due(1)
  })
}

// ## Meals in the home that become excluded

// The kitchen has 100 Stew, which is dish 1, and no Satay, which is dish 2.
fn open_with_stew(capacity: Int = 12, reserve_target: Int = 3, excludes: List<Text> = []) -> Int {
  _ = (add_dish("Stew", ["beef"], 100), add_dish("Satay", ["peanut"], 0))
  enroll("Ada", capacity, reserve_target, excludes)
}

// Runs the packing, seals the household's new box and drops it whole. Returns its meals.
fn serve(household: Int) -> ignorable List<Meals> {
  run_packing()
  listed = admin().get("/boxes?household_id={household}")
  box = listed.int_at("items.{listed.int_at("items.size") - 1}.id")
  lines = json.decode<List<Meals>>(try_to_seal(box).json_at("meals"))
  expect drop_box(admin(), box, lines).status() == 201
  lines
}

fn set_recipe(dish: Int, recipe: List<Text>) {
  body = json.object().put("ingredients", recipe).finish()
  expect admin().put("/dishes/{dish}/ingredients", body).status() == 200
}

// The open calls for an excluded meal, as in "Ada [1,2]".
fn dishes_to_call_about() -> List<Text> {
  listed = admin().get("/calls?reason=excluded_meal")
  List.filled_by(listed.int_at("items.size"), at => {
    "{listed.text_at("items.{at}.name")} {listed.json_at("items.{at}.dish_ids")}"
  })
}

test "a corrected recipe raises one call for each client who may have it and now can't eat it" {
  (is_paused, is_away) = each((false, false), (true, false), (false, true))
  with_server(() => {
    ada = open_with_stew(excludes: ["peanut"])
    serve(ada)
    _ = enroll("Ben", capacity: 12, reserve: 3, excludes: ["peanut"])
    if is_paused { amend(ada, `{"is_active":false}`) }
    if is_away { _ = note_away(ada, "2027-03-01", "2027-03-09") }
    set_recipe(1, ["beef", "peanut"])
    expect open_calls() == 1 and dishes_to_call_about() == ["Ada [1]"]

    close_call(1)
    set_recipe(1, ["beef", "peanut"])
    amend(ada, `{"excludes":["peanut","beef"]}`)
    expect open_calls() == 0
  })
}

test "a new exclusion raises a call for a dish that's thought eaten, unless a check found it gone" {
  is_checked = each(false, true)
  with_server(() => {
    ada = open_with_stew(reserve_target: 0)
    set_count(2, 100)
    leave(ada, [daily(2, 4), daily(1, 3)])
    pass_days(4)
    expect shelves_of(ada) == "3 Stew; "
    if is_checked { check_freezer(ada, [daily(1, 3)]) }
    amend(ada, `{"excludes":["peanut"]}`)
    expect dishes_to_call_about().join("") == if is_checked { "" } else { "Ada [2]" }
  })
}

test "what may be in a home goes by the days of its reports, and not by when they were recorded" {
  with_server(() => {
    (ada, path) = (open_with_ada(), "/households/1")
    pass_days(2)
    check_freezer(ada, [reserve(1, 1)])
    _ = admin().post("{path}/checks", report_for("2027-03-01", []))
    late = report_for("2027-03-02", [daily(2, 1)])
    expect admin().with_header("idempotency-key", "a").post("{path}/drops", late).status() == 201
    amend(ada, `{"excludes":["beef","peanut"]}`)
    expect dishes_to_call_about() == ["Ada [1]"]
  })
}

test "a drop, an exclusion and a corrected recipe that come at once still raise a call" {
  with_server(() => {
    ada = open_with_ada()
    _ = tasks.map_index(3, at => match at {
      0 => _ = leave(ada, [daily(1, 1)])
      1 => amend(ada, `{"excludes":["peanut"]}`)
      else => set_recipe(1, ["beef", "peanut"])
    })

    expect dishes_to_call_about() == ["Ada [1]"]
  })
}

// ## Uneaten meals after a gap

// Starts on day 0, and ends on day 28.
fn serve_for_a_month(household: Int, days: [Int]) {
  for at, day in days {
    serve(household)
    pass_days((days.get(at + 1) else 28) - day)
  }
}

test "a reserve that was eaten in a storm doesn't hide a later week of uneaten meals" {
  has_stopped = each(true, false)
  with_server(() => {
    ada = open_with_stew()
    serve_for_a_month(ada, [0, 10, 14, 21])
    check_freezer(ada, [daily(1, if has_stopped { 7 } else { 0 }), reserve(1, 3)])
    expect open_calls() == if has_stopped { 1 } else { 0 }
    if has_stopped { expect appetite_to_call_about() == (18, 25) }
  })
}

test "a whole week's reserve doesn't hide a later week, or put off the next check" {
  with_server(() => {
    ada = open_with_stew(capacity: 20, reserve_target: 7)
    serve_for_a_month(ada, [0, 14, 21])
    check_freezer(ada, [daily(1, 7), reserve(1, 7)])
    expect open_calls() == 1 and appetite_to_call_about() == (14, 21)
    pass_days(6)
    expect not is_check_due(ada)
    pass_days(1)
    expect is_check_due(ada)
  })
}

test "a reserve that was eaten after a short box doesn't hide a later week either" {
  with_server(() => {
    ada = open_with_stew()
    for count in [100, 4, 100, 100] {
      set_count(1, count)
      serve(ada)
      pass_days(7)
    }

    check_freezer(ada, [daily(1, 7), reserve(1, 3)])
    expect open_calls() == 1 and appetite_to_call_about() == (18, 25)
  })
}

test "throwing out a week's meals raises a call, even if they were excluded for a day of it" {
  is_by_recipe = each(false, true)
  with_server(() => {
    ada = open_with_stew(excludes: if is_by_recipe { ["peanut"] } else { [] })
    serve(ada)
    pass_days(1)
    if is_by_recipe {
      set_recipe(1, ["beef", "peanut"])
    } else {
      amend(ada, `{"excludes":["beef"]}`)
    }

    pass_days(1)
    if is_by_recipe { set_recipe(1, ["beef"]) } else { amend(ada, `{"excludes":[]}`) }
    pass_days(5)
    discard(ada, [daily(1, 7)])
    expect open_calls() == 2
    check_freezer(ada, [reserve(1, 3)])
    expect open_calls() == 2 and dishes_to_call_about() == ["Ada [1]"]
    close_call(1)
    expect appetite_to_call_about() == (0, 6)
  })
}

test "throwing out a dish that's still excluded raises no call for eating less" {
  with_server(() => {
    ada = open_with_stew()
    serve(ada)
    pass_days(1)
    amend(ada, `{"excludes":["beef"]}`)
    pass_days(6)
    discard(ada, [daily(1, 6), reserve(1, 3)])
    check_freezer(ada, [])
    expect open_calls() == 1 and dishes_to_call_about() == ["Ada [1]"]
  })
}

// ## Sealed boxes that are all held back

// Ada's box 1 has 10 Satay, which she now excludes. She has had 10 Stew instead, which leaves 14.
fn replace_adas_box() -> ignorable Int {
  ada = open_with_stew()
  set_count(1, 0)
  set_count(2, 10)
  run_packing()
  seal_box_of(ada)
  amend(ada, `{"excludes":["peanut"]}`)
  set_count(1, 24)
  expect serve(ada) == [daily(1, 7), reserve(1, 3)]
  ada
}

fn enroll_ben() -> Int {
  enroll("Ben", capacity: 12, reserve: 3, excludes: ["peanut"])
}

// Each slip's day and the meals to leave, as in "2027-03-08: 7 Stew".
fn slips_of(household: Int) -> List<Text> {
  listed = admin().get("/boxes?household_id={household}")
  List.filled_by(listed.int_at("items.size"), at => {
    "{listed.text_at("items.{at}.due_on")}: {dishes_at(listed, "items.{at}.meals")}"
  })
}

test "a box that's all held back doesn't keep a run from planning its client's next week" {
  with_server(() => {
    (ada, ben) = (replace_adas_box(), enroll_ben())
    summary = run_packing()
    expect slips_of(ben) == ["2027-03-01: 7 Stew"]
    expect slips_of(ada) == ["2027-03-01: ", "2027-03-08: 7 Stew"]
    expect summary.int_at("short.size") == 1
    expect shortfall_at(summary, 0) == "{ben} on 2027-03-01: 0 daily, 3 reserve, stock"
    expect stock_of(2) == [10, 10, 10]
  })
}

test "a box that's all held back doesn't let a reserve be sealed ahead of its client's next week" {
  with_server(() => {
    (ada, ben) = (replace_adas_box(), enroll_ben())
    amend(ada, `{"is_active":false}`)
    run_packing()
    amend(ada, `{"is_active":true}`)
    reply = try_to_seal(box_of(ben).int_at("id"))
    expect reply.status() == 409 and reply.text_at("code") == "out_of_date"
  })
}

test "a box that's all held back doesn't let that week's meals be swapped into any reserve" {
  is_her_own = each(false, true)
  with_server(() => {
    (ada, ben) = (replace_adas_box(), enroll("Ben", reserve: 3))
    set_count(1, 0)
    set_count(2, 20)
    run_packing()
    boxes = [seal_box_of(ben), box_of(ada).int_at("id")]
    box = boxes[if is_her_own { 1 } else { 0 }]
    set_count(1, 8)
    reply = try_to_swap(swap_of(2, :reserve, from: 2, to: 1), box)
    expect reply.status() == 409 and reply.text_at("code") == "reserve_needed"
    expect try_to_swap(swap_of(1, :reserve, from: 2, to: 1), box).status() == 200
  })
}

test "a box that's all held back for want of room counts toward the next week, when it will fit" {
  with_server(() => {
    ada = open_with_stew()
    set_count(1, 2)
    run_packing()
    seal_box_of(ada)
    set_count(1, 24)
    leave(ada, [daily(1, 9), reserve(1, 3)])
    ben = enroll_ben()
    run_packing()
    expect slips_of(ada) == ["2027-03-01: ", "2027-03-08: 3 Stew"]
    expect slips_of(ben) == ["2027-03-01: 7 Stew"]
  })
}

// ## Revisions

fn try_to_close(call: Int, revision: Int? = none) -> Reply {
  body = json.object().put("outcome", "All is well.")
  sent = if revision is some(number) { body.put("revision", number) } else { body }
  admin().post("/calls/{call}/close", sent.finish())
}

fn revision_of(reason: Str) -> Int {
  admin().get("/calls?reason={reason}").int_at("items.0.revision")
}

test "a call isn't closed with a worry that came after it was read" {
  with_server(() => {
    ada = open_with_stew()
    at_door(ada, worry("Seemed confused"))
    as_read = admin().get("/calls")
    at_door(ada, worry("Smell of gas"))
    for revision in [none, some(1), some(3), some(0)] {
      reply = try_to_close(1, revision)
      expect reply.status() == 409 and reply.text_at("code") == "out_of_date"
    }

    listed = admin().get("/calls")
    expect as_read.int_at("items.0.revision") == 1 and listed.int_at("items.0.revision") == 2
    expect listed.json_at("items.0.notes") == `["Seemed confused","Smell of gas"]`
    expect not listed.contains("outcome")

    expect try_to_close(1, 2).status() == 204
    again = try_to_close(1, 1)
    expect again.status() == 409 and again.text_at("code") == "already_closed"
    expect admin().get("/calls?closed=true").int_at("items.0.revision") == 2
  })
}

test "an unanswered door only changes a call's revision if it's on another day" {
  with_server(() => {
    ada = open_with_stew()
    for (days, revision) in [(0, 1), (0, 1), (1, 2)] {
      pass_days(days)
      at_door(ada, no_answer)
      expect revision_of("no_answer") == revision
    }
  })
}

test "a revision rises once for a request that adds dishes, and not for one that repeats them" {
  with_server(() => {
    ada = open_with_ada()
    fish = add_dish("Fish", ["cod"], 9)
    leave(ada, [daily(1, 1), daily(2, 1), daily(fish, 1)])
    amend(ada, `{"excludes":["cod"]}`)
    leave(ada, [daily(fish, 1)])
    expect revision_of("excluded_meal") == 1
    amend(ada, `{"excludes":["beef","cod","peanut"]}`)
    expect revision_of("excluded_meal") == 2 and dishes_to_call_about() == ["Ada [1,2,3]"]
  })
}

test "a revision rises when a call's figures change, and not when a report repeats them" {
  with_server(() => {
    ada = serve_the_usual()
    pass_days(7)
    for (found, revision) in [(7, 1), (7, 1), (6, 2)] {
      check_freezer(ada, [daily(1, found), reserve(1, 3)])
      expect revision_of("eating_less") == revision
    }

    _ = note_away(ada, "2027-06-01", "2027-06-01")
    expect revision_of("eating_less") == 2
    _ = note_away(ada, "2027-03-02", "2027-03-02")
    expect revision_of("eating_less") == 3 and appetite_to_call_about() == (1, 6)
  })
}

test "a worry that comes just as its call is closed is still on an open call" {
  closer = each(0, 1)
  with_server(() => {
    ada = enroll("Ada")
    at_door(ada, worry("Pale"))
    statuses = tasks.map_index(2, at => {
      if at == closer { try_to_close(1).status() } else { try_at_door(ada, worry("Gas")).status() }
    })

    notes = admin().get("/calls").json_at("items.0.notes")
    expect (statuses[closer], notes[..]) is (204, `["Gas"]`) | (409, `["Pale","Gas"]`)
  })
}

test "the database itself refuses news on a call without a new revision, and the reverse" {
  with_old_rows(saved_call, () => {
    expect revision_of("eating_less") == 1
    with db.Pool = db.new_pool(), db.Db = test_db.of_scene() {
      expect db.execute(db.unchecked("update call set eaten = 1")) fails error.Error { .. }
      expect db.execute(db.unchecked("update call set revision = 2")) fails error.Error { .. }
      expect db.execute(db.unchecked("update call set eaten = 1, revision = 2")) == 1
    }
  })
}

// ## The restock day

fn restock_on(day: Str) {
  expect admin().put("/restock", json.object().put("day", day).finish()).text_at("day") == day
}

test "the kitchen names a restock day after today, which anyone can read until it comes" {
  with_server(() => {
    (kim, dev) = (hire("kim", "kitchen"), hire("dev", "driver"))
    expect dev.get("/restock").body == `{}`
    expect dev.put("/restock", `{"day":"2027-03-08"}`).status() == 403
    expect kim.put("/restock", `{"day":"2027-03-08"}`).status() == 200
    restock_on("2027-03-03")
    for body in [`{"day":"2027-03-01"}`, `{"day":"2027-02-28"}`, `{}`] {
      expect kim.put("/restock", body).status() == 400
    }

    pass_days(1)
    expect dev.get("/restock").body == `{"day":"2027-03-03"}`
    pass_days(1)
    expect dev.get("/restock").body == `{}`
  })
}

fn shortfall_at(summary: Reply, at: Int) -> Text {
  path = "short.{at}"
  "{summary.int_at("{path}.household_id")} on {summary.text_at("{path}.due_on")}: "
    + "{summary.int_at("{path}.daily")} daily, {summary.int_at("{path}.reserve")} reserve, "
    + summary.text_at("{path}.cause")
}

test "today's box isn't cut for one that's due once stock has come" {
  (day, bens, adas) = each((some("2027-03-08"), 7, 3), (some("2027-03-09"), 5, 5), (none, 5, 5))
  with_server(() => {
    stew = add_dish("Stew", ["beef"], 20)
    (ada, ben) = (enroll("Ada", capacity: 12, reserve: 3), enroll("Ben", capacity: 12, reserve: 3))
    if day is some(date) { restock_on(date) }
    expect run_packing().int_at("meals") == 20
    expect drop_box(admin(), seal_box_of(ada), [daily(stew, 7), reserve(stew, 3)]).status() == 201
    expect try_to_seal(box_of(ben).int_at("id")).text_at("code") == "out_of_date"

    summary = run_packing()
    expect shortfall_at(summary, 0) == "{ben} on 2027-03-01: {7 - bens} daily, 3 reserve, stock"
    expect shortfall_at(summary, 1) == "{ada} on 2027-03-08: {7 - adas} daily, 0 reserve, stock"
    expect dishes_at(box_of(ben), "meals") == "{bens} Stew"
    expect dishes_at(box_of(ada), "meals") == "{adas} Stew"
  })
}

test "a box that's due before the restock still trades, and comes first after a lower count" {
  with_server(() => {
    (_, satay) = (add_dish("Stew", ["beef"], 7), add_dish("Satay", ["peanut"], 7))
    ada = enroll("Ada", capacity: 12, reserve: 3)
    ben = enroll("Ben", capacity: 12, reserve: 3, excludes: ["peanut"], on: "thursday")
    amend(ada, `{"likes":[1]}`)
    restock_on("2027-03-03")
    run_packing()
    expect dishes_at(box_of(ada), "meals") == "7 Satay"
    expect dishes_at(box_of(ben), "meals") == "7 Stew"

    _ = admin().put("/dishes/{satay}/count", `{"count":0}`)
    expect dishes_at(box_of(ada), "meals") == "7 Stew"
    expect admin().get("/boxes?household_id={ben}").int_at("items.size") == 0
  })
}

// ## Slow writes

// A thousand households, of which the first 100 have a sealed box of one Stew.
const busy_service: Sql = """
  insert into ingredient values ('beef');
  insert into dish (name, count) values ('Stew', 1000);
  insert into recipe (dish_id, ingredient) values (1, 'beef');
  insert into household (name, address, phone, delivery_day, freezer_capacity, meals_per_week,
    reserve_target, is_active, likes, dislikes)
  select 'Client ' || n, '', '', 'monday', 9, 1, 0, true, array[]::bigint[], array[]::bigint[]
  from generate_series(1, 1000) n;
  insert into box (household_id, due_on, is_sealed)
  select n, '2027-03-01', true from generate_series(1, 100) n;
  insert into box_line select id, 1, 'daily', 1 from box
  """

// Sends a write that takes some seconds, while a driver drops one box after another.
fn expect_done_during_deliveries(write: concurrent fn() -> Reply) {
  test_db.run(main, database.Migrations.steps, inserts: [busy_service], () => {
    run_packing()
    set_peer("sql", :slow(50ms))
    (_, status) = tasks.all(
      () => for box in 1..=100 { expect drop_box(admin(), box, [daily(1, 1)]).status() == 201 },
      () => write().status(),
    )
    expect status < 300
  })
}

test "every write that plans all of the boxes finishes while others are being dropped" {
  set_time_limit(120s)
  (method, path, body) = each(
    ("POST", "/packing-runs", ""),
    ("PUT", "/dishes/1/count", `{"count":500}`),
    ("POST", "/households/1000/drops", `{"meals":[{"dish_id":1,"count":5}]}`),
  )
  expect_done_during_deliveries(
    () => admin().with_header("idempotency-key", "a").call(method, path, body)
  )
}

// ## Against real homes

test "the server's freezers and boxes agree with three real homes" (
  counts: [plain_service.Many; 3],
  steps: [plain_service.Step; 20],
) {
  set_time_limit(120s)
  with_server(() => {
    var service = plain_service.open(admin(), counts)
    for step in steps { service.take_step(step) }
  })
}

data DietNews { excluded: plain_service.Id?, dish: plain_service.Id, ingredient: plain_service.Id }

// Long sequences seldom end an exclusion that has kept meals in a freezer.
test "however exclusions and recipes come and go, a freezer agrees with its real home" (
  news: [DietNews; 4],
) {
  set_time_limit(120s)
  with_server(() => {
    var service = plain_service.open(admin(), [21, 1, 1])
    service.take_step(:deliver(1))
    for latest in news {
      service.take_step(:replace_exclusions(1, latest.excluded))
      service.take_step(:replace_recipe(latest.dish, latest.ingredient))
      service.take_step(:days_pass(3))
    }
  })
}

// Long sequences seldom have a driver leave what's excluded.
test "a call lists just the dishes that were wrongly left or newly excluded since the last was closed" (
  rounds: [(DietNews, plain_service.Id, meals.Purpose, Bool); 3],
) {
  set_time_limit(120s)
  with_server(() => {
    var service = plain_service.open(admin(), [21, 21, 21])
    for (news, dish, purpose, is_closed) in rounds {
      service.take_step(:replace_exclusions(1, news.excluded))
      service.take_step(:add_to_recipe(news.dish, news.ingredient))
      service.take_step(:ignore_slip(1))
      if is_closed { service.take_step(:close_call(1)) }
      service.take_step(:leave_one(1, dish, purpose))
    }
  })
}

type Pantry = days_pass | check | eat_everything | discard | leave_one(meals.Purpose) | close_call

// Long sequences seldom exclude a dish that has been in a home, and may have gone.
test "a dish that becomes excluded raises a call just where it was last counted or since left" (
  rounds: [(DietNews, [Pantry; 2]); 3],
) {
  set_time_limit(120s)
  with_server(() => {
    var service = plain_service.open(admin(), [21, 21, 21])
    for id in 1..=2 { service.take_step(:deliver(id)) }
    service.take_step(:exclude(2, 1))
    for (news, changes) in rounds {
      for change in changes {
        service.take_step(match change {
          :days_pass => :days_pass(4)
          :check => :check(1)
          :eat_everything => :eat_everything(1)
          :discard => :discard(1, news.dish, 21)
          :leave_one(purpose) => :leave_one(1, news.dish, purpose)
          :close_call => :close_call(1)
        })
      }

      service.take_step(:replace_exclusions(1, news.excluded))
      service.take_step(:replace_recipe(news.dish, news.ingredient))
    }
  })
}

type Doorstep = knock | leave_town | come_home | close_call | next_day | groceries | eat_everything

// Long sequences seldom have several of these at one home.
test "whatever a driver finds at one door, its calls and checks agree with the real home" (
  news: [Doorstep; 8],
) {
  set_time_limit(120s)
  with_server(() => {
    var service = plain_service.open(admin(), [21, 21, 21])
    service.take_step(:deliver(1))
    for latest in news {
      service.take_step(match latest {
        :knock => :no_answer(1)
        :leave_town => :trip(1, 1, 2)
        :come_home => :cancel_trips(1)
        :close_call => :close_call(1)
        :next_day => :days_pass(1)
        :groceries => :fill_with_groceries(1)
        :eat_everything => :eat_everything(1)
      })
    }
  })
}

type Waits = Int where 0 <= it <= 7

// Long sequences seldom leave a household with no meals in its box, or last until a check is due.
test "a household that gets no meals still has a slip if a driver has a job there" (
  waits: Waits,
  news: [plain_service.Step; 3],
) {
  set_time_limit(120s)
  with_server(() => {
    var service = plain_service.open(admin(), [1, 1, 1])
    for id in 1..=2 { service.take_step(:deliver(id)) }
    for step in news { service.take_step(step) }
    service.take_step(:exclude(1, 1))
    for _ in 0..waits { service.take_step(:days_pass(4)) }
    service.take_step(:run)
    service.take_step(:seal(1))
  })
}

type Tight = Int where 4 <= it <= 8

test "whatever the restock day, the boxes before it come first, and every daily meal before a reserve" (
  counts: [Tight; 3],
  days: plain_service.Soon,
  news: [plain_service.Step; 3],
) {
  set_time_limit(120s)
  with_server(() => {
    var service = plain_service.open(admin(), [counts[0], counts[1], counts[2]])
    service.take_step(:restock_in(days))
    service.take_step(:pause_or_resume(3))
    for step in news { service.take_step(step) }
    service.take_step(:run)
    service.take_step(:seal_and_run(1))
  })
}

// Long sequences seldom have a reserve, a new need and a seal in that order, with so little stock.
test "whatever happens between a run and a seal, a sealed reserve isn't anyone's daily meal" (
  counts: [Tight; 3],
  news: [plain_service.Step; 2],
  has_newcomer: Bool,
  is_first: Bool,
) {
  set_time_limit(120s)
  with_server(() => {
    var service = plain_service.open(admin(), [counts[0], counts[1], counts[2]])
    for step in news { service.take_step(step) }
    if has_newcomer { service.take_step(:pause_or_resume(3)) }
    service.take_step(:seal_and_run(if is_first { 1 } else { 2 }))
  })
}

test "whatever happens after a seal, the next run leaves no reserve ahead of a daily meal" (
  counts: [Tight; 3],
  news: [plain_service.Step; 2],
) {
  set_time_limit(120s)
  with_server(() => {
    var service = plain_service.open(admin(), [counts[0], counts[1], counts[2]])
    service.take_step(:seal(1))
    service.take_step(:pause_or_resume(3))
    for step in news { service.take_step(step) }
    service.take_step(:run)
  })
}

// Long sequences seldom hold back all of a sealed box, and then feed its client some other way.
test "whatever holds back all of a sealed box, its client's next box comes before any reserve" (
  counts: [Tight; 3],
  is_for_room: Bool,
  restocked: plain_service.Many,
  news: [plain_service.Step; 2],
  pick: plain_service.Many,
) {
  set_time_limit(120s)
  with_server(() => {
    var service = plain_service.open(admin(), [counts[0], counts[1], counts[2]])
    setback: List<plain_service.Step> = if is_for_room {
      [:replace_exclusions(1, none), :resize(1, 1)]
    } else {
      [:replace_exclusions(1, 1), :exclude(1, 2)]
    }

    sealing: List<plain_service.Step> = [:exclude(1, 3), :run, :seal(1)]
    feeding: List<plain_service.Step> = [:leave_one(1, 3, :daily), :recount(3, restocked)]
    packing: List<plain_service.Step> = [:seal_and_run(2), :run, :swap(1, pick, 3, 1), :run]
    for step in sealing + setback + feeding { service.take_step(step) }
    for step in news { service.take_step(step) }
    for step in packing { service.take_step(step) }
  })
}

data SwapNews { is_first: Bool, pick: plain_service.Many, dish: plain_service.Id, is_pair: Bool }
type Modest = Int where 6 <= it <= 11

// Long sequences seldom swap in a sealed box, with a newcomer who needs some of the stock.
test "a swap is made just if it breaks no rule, and changes only its own meals" (
  counts: [Modest; 3],
  news: plain_service.Step,
  excluded: [plain_service.Id?; 2],
  swaps: [SwapNews; 5],
) {
  set_time_limit(120s)
  with_server(() => {
    var service = plain_service.open(admin(), [counts[0], counts[1], counts[2]])
    for id in 1..=2 { service.take_step(:seal(id)) }
    for id in 2..=3 { service.take_step(:replace_exclusions(id, excluded[id - 2])) }
    service.take_step(:pause_or_resume(3))
    service.take_step(news)
    for swap in swaps {
      (id, count) = (if swap.is_first { 1 } else { 2 }, if swap.is_pair { 2 } else { 1 })
      service.take_step(:swap(id, swap.pick, swap.dish, count))
    }

    service.take_step(:run)
  })
}

// ## Every route

// A call takes days to raise, so these servers start with clients who enrolled a month ago.
const longtime_clients: Sql = """
  insert into household (enrolled_at, name, address, phone, delivery_day, freezer_capacity,
    meals_per_week, reserve_target, is_active, likes, dislikes)
  select '2027-02-01 12:00Z', 'Longtime ' || n, '', '', 'tuesday', 9, 7, 0, false,
    array[]::bigint[], array[]::bigint[]
  from generate_series(1, 6) n
  """

fn with_longtime_clients(scene: fn()) {
  test_db.run(main, database.Migrations.steps, inserts: [longtime_clients], scene)
}

// Raises three calls, closes one, and reads both pages of the others.
fn set_up_calls(name: Str, coordinator: TestClient, dish: Int) {
  first = if name == access_test.names[0] { 1 } else { 4 }
  for household in first..first + 3 {
    for day in ["2027-02-08", "2027-02-15"] {
      body = json.object().put("day", day).put("meals", List.filled(1, daily(dish, 7))).finish()
      expect coordinator.post("/households/{household}/checks", body).status() == 201
    }
  }

  call = coordinator.get("/calls").int_at("items.0.id")
  expect coordinator.post("/calls/{call}/close", `{"outcome":"No answer."}`).status() == 204
  next = coordinator.get("/calls?limit=1").text_at("next")
  expect coordinator.get("/calls?limit=1&after={next}").int_at("items.size") == 1
}

// Sends each route a request that works, and leaves records for the generated requests to use.
fn set_up_service(name: Str) -> Customer {
  (coordinator, cook, driver) =
    (hire(name, "coordinator"), hire("{name} cook", "kitchen"), hire("{name} driver", "driver"))
  dish = add_dish("{name} stew", ["{name} beef"], 35)
  (ada, ben) = (enroll("{name} Ada", reserve: 2), enroll("{name} Ben", reserve: 1))
  _ = coordinator.put(
    "/dishes/{dish}/ingredients",
    json.object().put("ingredients", ["{name} beef"]).finish(),
  )
  restock_on("2027-03-05")
  amend(ben, `{"meals_per_week":5}`)
  _ = note_away(ben, "2027-03-03", "2027-03-04")
  check_freezer(ada, [daily(dish, 2)])
  _ = driver.post("/households/{ada}/discards", report([daily(dish, 1)]))
  _ = driver.with_header("idempotency-key", name)
    .post("/households/{ben}/drops", report([daily(dish, 1)]))
  run_packing()
  _ = drop_box(driver, seal_box_of(ada), [daily(dish, 1)])
  set_up_calls(name, coordinator, dish)
  for body in [
    worry("{name} seemed confused"),
    Text(`{"kind":"full","day":"2027-03-01"}`),
    no_answer,
  ] {
    expect driver.post("/households/{ben}/door-reports", body).status() == 201
  }

  _ = coordinator.get("/calls?reason=worry")

  // A run gives the unsealed boxes new ids, so a sealed one is left for the routes that take an id.
  _ = cook.delete("/boxes/{box_of(ben).int_at("id")}")
  _ = enroll("{name} Cy", capacity: 9, reserve: 2)
  run_packing()
  box = seal_box_of(ben)
  risotto = add_dish("{name} risotto", ["{name} rice"], 5)
  slip = box_of(ben)
  for purpose in meals.Purpose.all {
    at = if purpose is :daily { 0 } else { slip.int_at("meals.size") - 1 }
    swap = swap_of(1, purpose, from: slip.int_at("meals.{at}.dish_id"), to: risotto)
    expect cook.post("/boxes/{box}/swaps", swap).status() == 200
  }

  _ = coordinator.get("/boxes")

  Customer {
    people: [coordinator, cook, driver],
    refused: [
      (
        driver,
        "POST PUT PATCH DELETE /* except /boxes/:id/drop /households/:id/drops /households/:id/discards /households/:id/checks /households/:id/door-reports",
      ),
      (
        cook,
        "POST PUT PATCH DELETE /* except /ingredients /dishes/* /restock /packing-runs /boxes/:id /boxes/:id/seal /boxes/:id/swaps",
      ),
      (driver, "GET /accounts"),
      (driver, "GET /calls"),
      (driver, "GET /households/:id/absences"),
      (cook, "GET /accounts"),
      (cook, "GET /calls"),
      (cook, "GET /households/:id/absences"),
    ],
  }
}

// Everyone works for the one service and shares its records, so only the roles are kept apart.
test "each route refuses the roles that it isn't for" {
  set_time_limit(5m)
  access_test.run(with_longtime_clients, set_up_service, [:shared("/*")])
}

// The search itself only notices what the database refuses, so each of its runs ends with an audit.
fn with_audit(scene: fn()) {
  with_longtime_clients(() => {
    scene()
    audit.finish(admin())
  })
}

// Each seed takes about 7 seconds.
type SearchSeed = request_search.Seed where it < 48

test "no sequence of requests breaks a rule or gets a 500" (seed: SearchSeed) {
  set_time_limit(5m)
  request_search.run(with_audit, seed, set_up_service, requests: 250)
}
